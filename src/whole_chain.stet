// Settles an entry with several arrows.
part of entry

fn settle_chain(known: Table, tokens: [Token]) -> List<Chain> {
  resolve_steps(look_up_steps(known, tokens))
}

// Each kind of problem is looked for in both halves before the next kind is.
fn resolve_steps(halves: [NamedSteps]) -> List<Chain> {
  found = halves.map(named => outline.fill_signs(named.plain(), named.links()))
  if found.any(chains => chains.is_empty()) { fail imbalance_of(halves) }
  for chains in found {
    if chains is [first, second, ..] { fail Problem.ambiguous_signs(first, second) }
  }

  var chains = found.map(each => each[0])
  chains.dedup()
  chains
}

fn NamedSteps.links(self) -> Links {
  later_decays.link(@plain(), @brackets) else fail Problem.later_decay_misfits
}

fn NamedSteps.plain(self) -> List<outline.Step> { @steps.map(step => step.plain()) }

fn LookedUp.plain(self) -> outline.Step {
  outline.Step { parent: @parent.choices, products: choices_of(@products) }
}

// Blames the first step that can't balance alone, if there is one.
fn imbalance_of(halves: [NamedSteps]) -> Problem {
  for at in 0..halves[0].steps.size {
    for named in halves {
      step = named.steps[at].plain()
      if balance.fill_signs(step.parent, step.products) == :unbalanced {
        return :unbalanced(step.parent, step.products)
      }
    }
  }

  :steps_disagree
}

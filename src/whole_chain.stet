// Settles an entry with several arrows.
part of entry

fn settle_chain(known: Table, tokens: [Token]) -> List<Chain> {
  claim if succeeds {
    1 <= result.size <= 2 and (result.size == 1 or result[0] != result[1])
  }

  // A second reading never settles a chain, or changes its groups or its problem.
  claim if look_up_steps(known, tokens) fails problem { fails problem }
  claim if look_up_steps(known, tokens) returns first {
    (if resolve_steps(first) fails problem { fails problem })
      and if succeeds { resolve_steps(first) == result }
  }

  chains = resolve_steps(look_up_steps(known, tokens))
  if is_chain_in_doubt(known, tokens, chains) { fail Problem.doubtful_mark }
  chains
}

// Each kind of problem is looked for in both halves before the next kind is.
fn resolve_steps(halves: [NamedSteps]) -> List<Chain> {
  claim if succeeds {
    (every named in halves {
      any whole in result { named.means(whole) }
    })
      and every whole in result {
        any named in halves { named.means(whole) }
      }
  }

  found = halves.map(named => outline.fill_signs(named.plain(), named.links()))
  if found.any(chains => chains.is_empty()) { fail imbalance_of(halves) }
  for chains in found {
    if chains is [first, second, ..] { fail Problem.ambiguous_signs(first, second) }
  }

  var chains = found.map(each => each[0])
  if chain_and_rival(halves, chains) is some(both) {
    fail Problem.ambiguous_signs(both[0], both[1])
  }

  prove every at in 0..halves.size { halves[at].means(chains[at]) }
  chains.dedup()
  chains
}

fn NamedSteps.links(self) -> Links {
  later_decays.link(@plain(), @brackets) else fail Problem.later_decay_misfits
}

fn NamedSteps.plain(self) -> List<outline.Step> { @steps.map(step => step.plain()) }

fn NamedSteps.widened(self) -> List<outline.Step> {
  @steps.map(step => outline.Step {
    parent: step.parent.widened(),
    products: step.products.map(name => name.widened()),
  })
}

fn LookedUp.plain(self) -> outline.Step {
  outline.Step { parent: @parent.choices, products: choices_of(@products) }
}

// Blames the first step that can't balance alone, if there is one.
fn imbalance_of(halves: [NamedSteps]) -> Problem {
  for at in 0..halves[0].steps.size {
    for named in halves {
      step = named.steps[at].plain()
      if balance.fill_signs(step.parent, step.products) == :unbalanced {
        return :unbalanced(step.parent, step.products)
      }
    }
  }

  :steps_disagree
}

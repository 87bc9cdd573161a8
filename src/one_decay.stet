// Settles an entry with one arrow.
part of entry

fn settle_decay(known: Table, tokens: [Token]) -> List<Decay> {
  // A second reading never settles an entry, or changes its decays or its problem.
  claim if succeeds and Written.of(tokens) returns written { written.is_settled_as(known, result) }

  claim if Written.of(tokens) returns written and written.settle(known) fails problem {
    fails problem
  }

  // The harm to rule out: an entry joins its groups though a second reading would join others.
  claim if succeeds and second_readings(known, tokens) returns seconds {
    every second in seconds {
      if second.has_meaning(known) { second.has_just(known, result) }
    }
  }

  // An entry that has a meaning is only refused for a second reading that doesn't have the same.
  claim if fails and Written.of(tokens) returns written and written.settle(known) returns decays {
    second_readings(known, tokens) returns seconds and any second in seconds {
      not (second.has_meaning(known) and second.has_just(known, decays))
    }
  }

  claim if Written.of(tokens) fails _ { fails }

  decays = Written.of(tokens).settle(known)
  if any_casts_doubt(known, second_readings(known, tokens), decays) { fail Problem.doubtful_mark }
  decays
}

// Problems go by kind, with the upper half's first in each: names, commas, charges and then rivals.
// The exception is that the upper half's charges come before the lower half's names.
fn Written.settle(self, known: Table) -> List<Decay> {
  claim if succeeds { @is_settled_as(known, result) }
  claim if fails { not @has_meaning(known) }

  upper = @look_up(known, :upper)
  if not @has_double_sign() { return [upper.resolve().unrivaled()] }

  lower = @look_up(known, :lower) catch problem { fail upper.charge_problem() else problem }
  if upper.may_be_list or lower.may_be_list { fail Problem.list_of_decays }
  halves = (upper.resolve(), lower.resolve())
  first = halves.0.unrivaled()
  second = halves.1.unrivaled()
  if first == second { [first] } else { [first, second] }
}

// The one decay that balances, and any other that does if an open name is read as its negative row.
data Resolved { decay: Decay, rival: Decay? }

fn Resolved.unrivaled(self) -> Decay {
  if @rival is some(rival) { fail ambiguous_decays(@decay, rival) }
  @decay
}

fn LookedUp.resolve(self) -> Resolved {
  claim if succeeds and result.rival is none {
    not @may_be_list and is_sole_decay(result.decay, @parent, @products)
  }

  claim if not @may_be_list and (fails or result.rival is not none) {
    every decay: Decay { not is_sole_decay(decay, @parent, @products) }
  }

  proof widening_loses_nothing(@parent, @products)
  if @may_be_list { fail Problem.list_of_decays }

  match @fill_signs() {
    :balanced(decay) => Resolved { decay, rival: rival_of(decay, @parent, @products) }
    :refused(problem) => fail problem
  }
}

// What may be a list of decays isn't expected to balance.
fn LookedUp.charge_problem(self) -> Problem? {
  if not @may_be_list and @fill_signs() is :refused(problem) { problem } else { none }
}

type Charges = balanced(Decay) | refused(Problem)

fn LookedUp.fill_signs(self) -> Charges {
  match balance.fill_signs(@parent.choices, choices_of(@products)) {
    :only(decay) => :balanced(decay)
    :unbalanced => :refused(:unbalanced(@parent.choices, choices_of(@products)))
    :several(first, second) => :refused(ambiguous_decays(first, second))
  }
}

fn ambiguous_decays(first: Decay, second: Decay) -> Problem {
  :ambiguous_signs(Chain.of_decay(first), Chain.of_decay(second))
}

// A rival is another decay or chain that balances if open names are read as their negative rows.
// An entry that has one is unsettled.
part of entry

fn rival_of(decay: Decay, parent: Named, products: [Named]) -> Decay? {
  claim if every other: Decay { is_plain_decay(other, parent, products) == (other == decay) } {
    (result is none) == is_sole_decay(decay, parent, products)
  }

  claim if result is some(rival) {
    rival != decay and is_possible_decay(rival, parent, products)
  }

  proof widening_loses_nothing(parent, products)
  if not parent.is_open() and products.all(name => not name.is_open()) { return none }

  widened = products.map(name => name.widened())
  prove widened == products.map(name => name.choices + name.negatives)
  outcome = balance.fill_signs(parent.widened(), widened)
  :several(first, second) = outcome else return none
  if first == decay { second } else { first }
}

// How many of a chain's later decays a search may move to other products.
//
// If one can move, `any_number` decides whether the chain has a rival, as it finds one whenever
// `at_most_one` does. That goes first only to pick a simpler rival to show. If none can move,
// `at_most_one` is the whole search.
type Moves = at_most_one | any_number

// Returns one half's chain and its rival, in the table's order, or none if neither half has one.
fn chain_and_rival(halves: [NamedSteps], chains: [Chain]) -> List<Chain>? {
  search_halves(halves, chains, :at_most_one) else search_halves(halves, chains, :any_number)
}

fn search_halves(halves: [NamedSteps], chains: [Chain], moves: Moves) -> List<Chain>? {
  claim if succeeds and result is none and moves == :at_most_one {
    every at in 0..halves.size { halves[at].has_no_rival_in_place(chains[at]) }
  }

  for at, named in halves {
    found = match moves {
      :at_most_one => named.rival_moving_at_most_one(chains[at])
      :any_number => named.rival_moving_any_number(chains[at])
    }

    if found is some(rival) { return chain.in_order([chains[at], rival]) }
  }

  none
}

// Tries the later decays where they are, and then moves each one whose parent is open.
fn NamedSteps.rival_moving_at_most_one(self, settled: Chain) -> Chain? {
  claim if succeeds and result is none and @widened() != @plain() {
    @links() returns links and gives_only(@widened(), links, settled)
  }

  widened = @widened()
  if widened == @plain() { return none }
  links = @links()
  with_open_parents =
    @steps.map(step => outline.Step { ..step.plain(), parent: step.parent.widened() })
  ([links] + placings.with_one_moved(with_open_parents, @brackets, links))
    .flat_map(each => outline.fill_signs(widened, each))
    .first_where(other => other != settled)
}

// Read as its negative row, an open product may also be the one that a later decay is about.
fn NamedSteps.rival_moving_any_number(self, settled: Chain) -> Chain? {
  if not @may_have_movable_step() { return none }
  placings.other_chain(@widened(), @brackets, [settled])
}

// A step can only move if its parent may be the negative row of an open name.
fn NamedSteps.may_have_movable_step(self) -> Bool {
  names = @steps.flat_map(step => [step.parent] + step.products)
  negatives = Set.of(names.flat_map(name => name.negatives))
  @steps.any(step => step.parent.widened().any(row => negatives.has(row)))
}

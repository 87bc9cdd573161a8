// Tries later decays on other products than the ones that they're linked to. That never settles an
// entry, but it shows whether a paper could have meant another chain.
import ./chain { Chain }
import ./later_decays { fitting_products, is_free_for }
import ./outline { Links, Place, Step }
import ./particles { Choices }

// Returns each way to move one later decay to another product that it fits.
pub fn with_one_moved(steps: [Step], brackets: Links, links: Links) -> List<Links> {
  var found = List<Links>()
  for at in later_decays.positions(steps, brackets) {
    for place in fitting_products(steps, brackets, at) {
      if not is_free_for(at, place, links) { continue }
      var moved = links.filter((_, step) => step != at)
      moved[place] = at
      found.push(moved)
    }
  }

  found
}

// Returns a chain that balances and isn't among `settled`, if each later decay may be about any
// earlier product that it fits. Several may have to move at once.
pub fn other_chain(steps: [Step], brackets: Links, settled: [Chain]) -> Chain? {
  var links = brackets, unplaced = List<Unplaced>()
  for at in later_decays.positions(steps, brackets) {
    places = fitting_products(steps, brackets, at).filter(place => is_free_for(at, place, links))
    if places is [only] { links[only] = at } else { unplaced.push(Unplaced { at, places }) }
  }

  // Those that only balance in one place go first, since each narrows the search for the rest.
  var placing = Placing.of(steps, links), movable = List<Unplaced>()
  for later in unplaced {
    ways = placing.with_later_decay(steps, later)
    if ways is [only] { placing = only } else { movable.push(later) }
  }

  placing.other_chain(steps, movable, settled)
}

// A later decay, and the products that it may be about.
data Unplaced { at: Size, places: List<Place> }

// Links for some of the later decays, and chains that balance if the rest are left out.
data Placing { links: Links, chains: List<Chain> }

fn Placing.of(steps: [Step], take links: Links) -> Placing {
  chains = outline.fill_signs(steps, links)
  Placing { links, chains }
}

// One more step can only rule chains out, so a placing that has none is taken no further.
fn Placing.other_chain(self, steps: [Step], unplaced: [Unplaced], settled: [Chain]) -> Chain? {
  next = unplaced.first() else return @chains.first_where(each => not settled.has(each))
  for placing in @with_later_decay(steps, next) {
    if placing.other_chain(steps, unplaced[1..], settled) is some(other) { return other }
  }

  none
}

// Returns the ways to place one more that still balance, in the order of their first chains.
fn Placing.with_later_decay(self, steps: [Step], later: Unplaced) -> List<Placing> {
  var found = List<Placing>(), tried = Set<(Size, Choices)>()
  for place in later.places {
    // A step's products give the same chains if they stand for the same rows.
    kind = (place.step, steps[place.step].products[place.product])
    if @links.has(place) or tried.has(kind) { continue }
    tried.add(kind)

    var links = @links
    links[place] = later.at
    placing = Placing.of(steps, links)
    if not placing.chains.is_empty() { found.push(placing) }
  }

  found.sort_with((a, b) => chain.compare(a.chains[0], b.chains[0]) < 0)
  found
}

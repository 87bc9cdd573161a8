// Finds the product that each later decay is about. Charge plays no part in that, but it does show
// whether a paper could have meant another.
import ./chain { Chain }
import ./outline { Links, Place, Step }
import ./particles { Choices }

pub spec fn is_later(steps: [Step], brackets: Links, at: Int) -> Bool {
  0 < at < steps.size and every _, step in brackets { step != at }
}

// Whether a product has no step in brackets, and shares a row with the parent of step `at`.
pub spec fn fits(steps: [Step], brackets: Links, at: Size, place: Place) -> Bool {
  at < steps.size
    and place.step < steps.size
    and place.product < steps[place.step].products.size
    and not brackets.has(place)
    and any row in steps[place.step].products[place.product] { steps[at].parent.has(row) }
}

// Whether just one product fits step `at`, and that one comes before it and decays in it.
pub spec fn is_linked(steps: [Step], brackets: Links, at: Size, links: Links) -> Bool {
  any place, step in links {
    step == at
      and place.step < at
      and every other: Place { fits(steps, brackets, at, other) == (other == place) }
  }
}

// Adds a link for each later decay. Returns none unless each fits just one product, which comes
// before it and fits no other.
pub fn link(steps: [Step], brackets: Links) -> Links? {
  claim if result is some(found) {
    (every at in 0..steps.size {
      not is_later(steps, brackets, at) or is_linked(steps, brackets, at, found)
    })
      and (every place, step in brackets { found.get(place) == step })
      and every place, step in found {
        brackets.has(place)
          or (is_later(steps, brackets, step) and fits(steps, brackets, step, place))
      }
  }

  var links = brackets
  later = positions(steps, brackets)
  for done, at in later {
    invariant every each in later[..done] { is_linked(steps, brackets, each, links) }

    [place] = fitting_products(steps, brackets, at) else return none
    if not is_free_for(at, place, links) { return none }
    links[place] = at
  }

  links
}

// Returns each way to move one later decay to another product that it fits.
pub fn moves(steps: [Step], brackets: Links, links: Links) -> List<Links> {
  var found = List<Links>()
  for at in positions(steps, brackets) {
    for place in fitting_products(steps, brackets, at) {
      if not is_free_for(at, place, links) { continue }
      var moved = links.filter((_, step) => step != at)
      moved[place] = at
      found.push(moved)
    }
  }

  found
}

// Returns a chain that balances and isn't among `settled`, if each later decay may be about any
// earlier product that it fits. Several may have to move at once.
pub fn other_chain(steps: [Step], brackets: Links, settled: [Chain]) -> Chain? {
  var links = brackets, unplaced = List<Unplaced>()
  for at in positions(steps, brackets) {
    places = fitting_products(steps, brackets, at).filter(place => is_free_for(at, place, links))
    if places is [only] { links[only] = at } else { unplaced.push(Unplaced { at, places }) }
  }

  // Those that only balance in one place go first, since each narrows the search for the rest.
  var placing = Placing.of(steps, links), movable = List<Unplaced>()
  for later in unplaced {
    ways = placing.with_later_decay(steps, later)
    if ways is [only] { placing = only } else { movable.push(later) }
  }

  placing.other_chain(steps, movable, settled)
}

// A later decay, and the products that it may be about.
data Unplaced { at: Size, places: List<Place> }

// Links for some of the later decays, and chains that balance if the rest are left out.
data Placing { links: Links, chains: List<Chain> }

fn Placing.of(steps: [Step], take links: Links) -> Placing {
  chains = outline.fill_signs(steps, links)
  Placing { links, chains }
}

// One more step can only rule chains out, so a placing that has none is taken no further.
fn Placing.other_chain(self, steps: [Step], unplaced: [Unplaced], settled: [Chain]) -> Chain? {
  next = unplaced.first() else return @chains.first_where(each => not settled.has(each))
  for placing in @with_later_decay(steps, next) {
    if placing.other_chain(steps, unplaced[1..], settled) is some(other) { return other }
  }

  none
}

// Returns the ways to place one more that still balance, in the order of their first chains.
fn Placing.with_later_decay(self, steps: [Step], later: Unplaced) -> List<Placing> {
  var found = List<Placing>(), tried = Set<(Size, Choices)>()
  for place in later.places {
    // A step's products give the same chains if they stand for the same rows.
    kind = (place.step, steps[place.step].products[place.product])
    if @links.has(place) or tried.has(kind) { continue }
    tried.add(kind)

    var links = @links
    links[place] = later.at
    placing = Placing.of(steps, links)
    if not placing.chains.is_empty() { found.push(placing) }
  }

  found.sort_with((a, b) => chain.compare(a.chains[0], b.chains[0]) < 0)
  found
}

// Each step but the first is either in brackets or a later decay.
fn positions(steps: [Step], brackets: Links) -> List<Size> {
  claim every at: Size { result.has(at) == is_later(steps, brackets, at) }

  in_brackets = Set.of(brackets.values())
  var later = List<Size>()
  for at in 1..steps.size {
    if not in_brackets.has(at) { later.push(at) }
  }

  later
}

fn fitting_products(steps: [Step], brackets: Links, at: Size) -> List<Place> {
  proved require at < steps.size
  claim every place: Place { result.has(place) == fits(steps, brackets, at, place) }

  var places = List<Place>()
  for step, each in steps {
    for product, choices in each.products {
      invariant every done: Place {
        places.has(done)
          == ((done.step, done.product) < (step, product) and fits(steps, brackets, at, done))
      }

      place = Place { step, product }
      if choices.any(row => steps[at].parent.has(row)) and not brackets.has(place) {
        places.push(place)
      }
    }
  }

  places
}

fn is_free_for(at: Size, place: Place, links: Links) -> Bool {
  place.step < at and not links.has(place)
}

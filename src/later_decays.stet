// Finds the product that each later decay is about. Charge plays no part in that.
import ./outline { Links, Place, Step }

// Adds a link for each later decay. Returns none unless each fits just one product, which comes
// before it and fits no other.
pub fn link(steps: [Step], brackets: Links) -> Links? {
  var links = brackets
  for at in positions(steps, brackets) {
    [place] = fitting_products(steps, brackets, at) else return none
    if not is_free_for(at, place, links) { return none }
    links[place] = at
  }

  links
}

// Returns each way to move one later decay to another product that it fits.
pub fn moves(steps: [Step], brackets: Links, links: Links) -> List<Links> {
  var found = List<Links>()
  for at in positions(steps, brackets) {
    for place in fitting_products(steps, brackets, at) {
      if not is_free_for(at, place, links) { continue }
      var moved = links.filter((_, step) => step != at)
      moved[place] = at
      found.push(moved)
    }
  }

  found
}

// Each step but the first is either in brackets or a later decay.
fn positions(steps: [Step], brackets: Links) -> List<Size> {
  in_brackets = Set.of(brackets.values())
  var later = List<Size>()
  for at in 1..steps.size {
    if not in_brackets.has(at) { later.push(at) }
  }

  later
}

// The products with no step in brackets that share a row with the parent of step `at`.
fn fitting_products(steps: [Step], brackets: Links, at: Size) -> List<Place> {
  var places = List<Place>()
  for step, each in steps {
    for product, choices in each.products {
      place = Place { step, product }
      if choices.any(row => steps[at].parent.has(row)) and not brackets.has(place) {
        places.push(place)
      }
    }
  }

  places
}

fn is_free_for(at: Size, place: Place, links: Links) -> Bool {
  place.step < at and not links.has(place)
}

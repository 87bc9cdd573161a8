// Finds the product that each later decay is about. Charge plays no part in that.
import ./outline { Links, Place, Step }

pub spec fn is_later(steps: [Step], brackets: Links, at: Int) -> Bool {
  0 < at < steps.size and every _, step in brackets { step != at }
}

// Whether a product has no step in brackets, and shares a row with the parent of step `at`.
pub spec fn fits(steps: [Step], brackets: Links, at: Size, place: Place) -> Bool {
  at < steps.size
    and place.step < steps.size
    and place.product < steps[place.step].products.size
    and not brackets.has(place)
    and any row in steps[place.step].products[place.product] { steps[at].parent.has(row) }
}

// Whether just one product fits step `at`, and that one comes before it and decays in it.
pub spec fn is_linked(steps: [Step], brackets: Links, at: Size, links: Links) -> Bool {
  any place, step in links {
    step == at
      and place.step < at
      and every other: Place { fits(steps, brackets, at, other) == (other == place) }
  }
}

// Adds a link for each later decay. Returns none unless each fits just one product, which comes
// before it and fits no other.
pub fn link(steps: [Step], brackets: Links) -> Links? {
  claim if result is some(found) {
    (every at in 0..steps.size {
      not is_later(steps, brackets, at) or is_linked(steps, brackets, at, found)
    })
      and (every place, step in brackets { found.get(place) == step })
      and every place, step in found {
        brackets.has(place)
          or (is_later(steps, brackets, step) and fits(steps, brackets, step, place))
      }
  }

  var links = brackets
  later = positions(steps, brackets)
  for done, at in later {
    invariant every each in later[..done] { is_linked(steps, brackets, each, links) }

    [place] = fitting_products(steps, brackets, at) else return none
    if not is_free_for(at, place, links) { return none }
    links[place] = at
  }

  links
}

// Each step but the first is either in brackets or a later decay.
pub fn positions(steps: [Step], brackets: Links) -> List<Size> {
  claim every at: Size { result.has(at) == is_later(steps, brackets, at) }

  in_brackets = Set.of(brackets.values())
  var later = List<Size>()
  for at in 1..steps.size {
    if not in_brackets.has(at) { later.push(at) }
  }

  later
}

pub fn fitting_products(steps: [Step], brackets: Links, at: Size) -> List<Place> {
  proved require at < steps.size
  claim every place: Place { result.has(place) == fits(steps, brackets, at, place) }

  var places = List<Place>()
  for step, each in steps {
    for product, choices in each.products {
      invariant every done: Place {
        places.has(done)
          == ((done.step, done.product) < (step, product) and fits(steps, brackets, at, done))
      }

      place = Place { step, product }
      if choices.any(row => steps[at].parent.has(row)) and not brackets.has(place) {
        places.push(place)
      }
    }
  }

  places
}

pub fn is_free_for(at: Size, place: Place, links: Links) -> Bool {
  place.step < at and not links.has(place)
}

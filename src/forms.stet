// The forms that a name from the table can take in a paper, and which typed names fit them.
import ./characters
import ./scripts { Glyph }

// A typed glyph on the baseline may be a script that was flattened. One that was typed raised or
// lowered has to be so in the form too.
pub spec fn is_typed_as(typed: [Glyph], form: [Glyph]) -> Bool {
  typed.size == form.size and every i in 0..typed.size {
    typed[i] == form[i] or typed[i] == Glyph { char: form[i].char, level: :baseline }
  }
}

pub proof fn flattening_loses_no_fit(typed: [Glyph], form: [Glyph]) {
  require is_typed_as(typed, form)

  claim scripts.characters(typed) == scripts.characters(form)
}

pub fn fits(typed: [Glyph], form: [Glyph]) -> Bool {
  claim result == is_typed_as(typed, form)

  if typed.size != form.size { return false }
  for i, glyph in typed {
    if glyph.char != form[i].char { return false }
    if glyph.level != :baseline and glyph.level != form[i].level { return false }
  }

  true
}

// Whether two names have the same glyphs at the same levels, in any order, but for a raised sign.
pub spec fn agree_but_for_sign(a: [Glyph], b: [Glyph]) -> Bool {
  every glyph: Glyph {
    may_be_in_sign(glyph) or a.count_of(glyph) == b.count_of(glyph)
  }
}

pub spec fn may_be_in_sign(glyph: Glyph) -> Bool {
  glyph.level == :raised and glyph.char is not '*' | '\''
}

// A name without its charge sign, and the charge that the sign showed if it had one.
pub data Name { stem: List<Glyph>, sign: Int? }

// The sign is in a superscript that ends the name, or comes before a subscript or a mass. So
// neither ⁴He nor K-short has one.
pub fn Name.of(glyphs: [Glyph]) -> Name {
  claim agree_but_for_sign(result.stem, glyphs)

  var end = glyphs.size
  runs = glyphs.chunks_by(glyph => glyph.level)
  for at, run in reverse runs {
    invariant 0 <= end <= glyphs.size and glyphs[..end] == runs[..at].flat_map(each => each)

    prove glyphs[..end] == runs[..at].flat_map(each => each) + run
    start = end - run.size
    is_in_place = start > 0 and (end == glyphs.size or may_follow_sign(glyphs[end]))
    sign = charge_shown(scripts.flattened(run.filter(glyph => not is_star_or_prime(glyph))))
    if run[0].level == :raised and is_in_place and sign is not none {
      marks = run.filter(glyph => is_star_or_prime(glyph))
      prove glyphs == glyphs[..start] + run + glyphs[end..]
      prove every glyph in run { glyph.level == :raised }
      prove agree_but_for_sign(marks, run)
      return Name { stem: glyphs[..start] + marks + glyphs[end..], sign }
    }

    end = start
  }

  Name { stem: glyphs, sign: none }
}

fn may_follow_sign(glyph: Glyph) -> Bool { glyph.level != :baseline or glyph.char == '(' }

fn is_star_or_prime(glyph: Glyph) -> Bool { glyph.char is '*' | '\'' }

// Reads 0, +, --, 2+ and the like.
fn charge_shown(sign: Str) -> Int? {
  if sign == "0" { return 0 }
  for (mark, unit) in [("+", 1), ("-", -1)] {
    before = sign.strip_suffix(mark) else continue
    if before.count(mark) == before.size { return unit * sign.size }
    return unit * try Int.of(try before.parse_digits(10))
  }

  none
}

fn signs_for(charge: i32) -> List<Text> {
  mark = if charge > 0 { "+" } else { "-" }
  match Int(charge).abs() {
    0 => ["0"]
    1 => [mark]
    2 => [mark.repeat(2), "2{mark}"]
    3 => [mark.repeat(3), "3{mark}"]
    size => ["{size}{mark}"]
  }
}

// The same for all the charge states of a particle, such as π⁺, π⁰ and π⁻.
pub fn Name.family(self) -> List<Glyph> {
  claim is_permutation(result, @stem)

  with_first(@stem, :lowered)
}

pub fn has_bar(glyphs: [Glyph]) -> Bool { glyphs.any(glyph => glyph.char == characters.bar) }

// The same for K̄⁰ as for K⁺, K⁰ and K⁻.
pub fn Name.unbarred_family(self) -> List<Glyph> {
  with_first(@stem.filter(glyph => glyph.char != characters.bar), :lowered)
}

// An alias may have a sign that Name.of leaves in its stem, as Kbar0 and K⁰bar do. A subscript
// isn't a sign, and nor is a longer number, as in X3940.
pub fn Name.has_zero_in_stem(self) -> Bool {
  @sign is none
    and @stem
      .chunks_by(glyph => glyph.level != :lowered and glyph.char.is_digit())
      .any(run => run is [only] and only.char == '0' and only.level != :lowered)
}

// Print stacks a subscript under a superscript, so either may be typed first.
pub fn Name.unsigned_forms(self) -> List<List<Glyph>> {
  claim every form in result { is_permutation(form, @stem) }

  var found: List<List<Glyph>> = [@stem]
  found.push_unique(with_first(@stem, :lowered))
  found.push_unique(with_first(@stem, :raised))
  found
}

fn with_first(stem: [Glyph], first: scripts.Level) -> List<Glyph> {
  claim is_permutation(result, stem)

  runs = stem.chunks_by(glyph => glyph.level == :baseline)
  sorted = runs.map(run => run.sorted_by(glyph => glyph.level != first))
  proof {
    copies = runs.map(run => copy run)
    prove copies.flat_map(run => run) == stem
    permutation_flat_map(sorted, copies, run => run)
  }

  sorted.flat_map(run => run)
}

// The sign may come at the end, beside a script, or before a mass, as in K*⁰(892).
pub fn Name.signed_forms(self, charge: i32) -> List<List<Glyph>> {
  claim every form in result {
    every glyph: Glyph {
      glyph.level == :raised or form.count_of(glyph) == @stem.count_of(glyph)
    }
  }

  var found = List<List<Glyph>>()
  for sign in signs_for(charge) {
    raised = sign.char_list().map(char => Glyph { char, level: :raised })
    for stem in @unsigned_forms() {
      for at in 1..=stem.size {
        if at == stem.size or stem[at].level != stem[at - 1].level or stem[at].char == '(' {
          found.push_unique(stem[..at] + raised + stem[at..])
        }
      }
    }
  }

  found
}

// Moves a bar from the first letter to the end, as in D0bar.
pub fn with_bar_last(form: [Glyph]) -> List<Glyph>? {
  claim if result is some(moved) { is_permutation(moved, form) }

  bar = try form.get(1)
  if bar.char != characters.bar { return none }
  form[..1] + form[2..] + [bar]
}

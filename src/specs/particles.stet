// What a Table's index should hold, worked out from the rows with no maps. Each `returns _` only
// rules out a name that's too long for memory, so that the claims in forms.stet apply.
part of particles

// The table has each row's spellings and forms, and nothing else.
pub spec fn Table.is_made_of(self, rows: [Row]) -> Bool {
  @names == rows.map(row => row.name) and @has_first_rows(rows, rows.size)
}

spec fn Table.has_first_rows(self, rows: [Row], count: Int) -> Bool {
  has_spellings = every spelling: List<Glyph> {
    every particle: Particle {
      (@listed.get(spelling) == particle)
        == (particle.index < count and is_spelling_of(spelling, particle, rows))
    }
  }

  has_spellings and every form: Form {
    @has_form(form) == any particle: Particle {
      particle.index < count and is_form_of_row(form, particle, rows)
    }
  }
}

// Whether a particle is one of the rows, with that row's charge.
pub spec fn is_row(particle: Particle, rows: [Row]) -> Bool {
  particle.index < rows.size and rows[particle.index].charge == particle.charge
}

spec fn spellings(row: Row) -> [List<Glyph>] { [row.glyphs] + row.aliases }

pub spec fn is_spelling_of(spelling: [Glyph], particle: Particle, rows: [Row]) -> Bool {
  is_row(particle, rows) and any each in spellings(rows[particle.index]) { each == spelling }
}

spec fn has_shared_spelling(rows: [Row]) -> Bool {
  any spelling: List<Glyph> {
    any a: Particle {
      any b: Particle {
        a != b and is_spelling_of(spelling, a, rows) and is_spelling_of(spelling, b, rows)
      }
    }
  }
}

spec fn is_form_of_row(form: Form, particle: Particle, rows: [Row]) -> Bool {
  is_row(particle, rows) and any spelling in spellings(rows[particle.index]) {
    is_form_of_spelling(form, spelling, particle, rows)
  }
}

spec fn is_form_of_spelling(
  form: Form,
  spelling: [Glyph],
  particle: Particle,
  rows: [Row],
) -> Bool {
  claim if result {
    form.choices.has(particle)
      and every glyph in form.glyphs { glyph.level != :lowered or spelling.has(glyph) }
  }

  if not (is_row(particle, rows) and Name.of(spelling) returns _) { return false }
  row = rows[particle.index]
  name = Name.of(spelling)
  family = family_named(rows, Name.of(row.glyphs).family())
  family.has(particle)
    and is_form_of_name(form, name, particle, family, negatives_for(name, row, family, rows))
}

// With its sign, a name means its own row. With a sign left out, it means the row's whole family.
spec fn is_form_of_name(
  form: Form,
  name: Name,
  particle: Particle,
  family: [Particle],
  negatives: [Particle],
) -> Bool {
  claim if result {
    every glyph: Glyph {
      glyph.level == :raised or form.glyphs.count_of(glyph) == name.stem.count_of(glyph)
    }
  }

  if not (name.signed_forms(particle.charge) returns _ and name.unsigned_forms() returns _) {
    return false
  }

  is_signed = any glyphs in name.signed_forms(particle.charge) {
    is_variant(form.glyphs, glyphs, particle)
  }

  is_unsigned = any glyphs in name.unsigned_forms() { is_variant(form.glyphs, glyphs, particle) }
  unsigned = if name.sign is none { [particle] } else { family }
  (is_signed and form.choices == [particle] and form.has_sign and form.negatives.is_empty())
    or (is_unsigned
      and form.choices == unsigned
      and form.has_sign == name.has_zero_in_stem()
      and form.negatives == negatives)
}

spec fn is_variant(variant: [Glyph], glyphs: [Glyph], particle: Particle) -> Bool {
  variant == glyphs
    or (particle.charge == 0 and forms.with_bar_last(glyphs) is some(moved) and moved == variant)
}

spec fn negatives_for(name: Name, row: Row, family: [Particle], rows: [Row]) -> [Particle] {
  is_open = family.size == 1
    and row.charge == 0
    and forms.has_bar(name.stem)
    and not name.has_zero_in_stem()
  if not is_open { return [] }
  negatives_named(rows, name.unbarred_family())
    + negatives_named(rows, Name.of(row.glyphs).unbarred_family())
}

spec fn family_named(rows: [Row], family: [Glyph]) -> [Particle] {
  rows_where(rows, row => is_in_family(row, family))
}

spec fn is_in_family(row: Row, family: [Glyph]) -> Bool {
  claim if result { forms.agree_but_for_sign(row.glyphs, family) }

  Name.of(row.glyphs) returns _
    and Name.of(row.glyphs).family() returns _
    and Name.of(row.glyphs).family() == family
}

spec fn negatives_named(rows: [Row], family: [Glyph]) -> [Particle] {
  rows_where(
    rows,
    row => row.charge == -1
      and not forms.has_bar(row.glyphs)
      and any spelling in spellings(row) { Name.of(spelling).family() == family },
  )
}

// The rows that pass a test, in order.
spec fn rows_where(rows: [Row], passes: fn(Row) -> Bool) -> [Particle] {
  claim every particle: Particle {
    result.has(particle) == (is_row(particle, rows) and passes(rows[particle.index]))
  }

  last = rows.last() else return []
  before = rows_where(rows[..rows.size - 1], passes)
  if passes(last) {
    before + [Particle { index: rows.size - 1, charge: last.charge }]
  } else {
    before
  }
}

// The harms to rule out. A name never stands for a particle with a charge that isn't in the table.
pub proof fn names_mean_rows(known: Table, rows: [Row], typed: [Glyph], choices: [Particle]) {
  require known.is_made_of(rows)

  claim if known.means(typed, choices) {
    every particle in choices { is_row(particle, rows) }
  }

  claim every particle: Particle {
    if known.may_also_mean(typed, particle) { is_row(particle, rows) and particle.charge == -1 }
  }
}

// Rows such as K*⁰ and K*₀ are never taken for charge states of one particle.
pub proof fn scripts_keep_rows_apart(
  known: Table,
  rows: [Row],
  typed: [Glyph],
  choices: [Particle],
  a: Particle,
  b: Particle,
) {
  require known.is_made_of(rows), known.means(typed, choices)
  require choices.has(a), choices.has(b), is_row(a, rows), is_row(b, rows)

  claim forms.agree_but_for_sign(rows[a.index].glyphs, rows[b.index].glyphs)
}

// D₀ is never taken for D⁰.
pub proof fn subscripts_stay_lowered(
  known: Table,
  rows: [Row],
  typed: [Glyph],
  choices: [Particle],
) {
  require known.is_made_of(rows), known.means(typed, choices)

  claim any particle in choices { has_subscripts_of(typed, particle, rows) }

  if known.listed.has(typed) { return }

  prove every form: Form {
    every particle: Particle {
      if is_form_of_row(form, particle, rows) and forms.is_typed_as(typed, form.glyphs) {
        form.choices.has(particle) and has_subscripts_of(typed, particle, rows)
      }
    }
  }
}

pub spec fn has_subscripts_of(typed: [Glyph], particle: Particle, rows: [Row]) -> Bool {
  is_row(particle, rows) and any spelling in spellings(rows[particle.index]) {
    every glyph in typed { glyph.level != :lowered or spelling.has(glyph) }
  }
}

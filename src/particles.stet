// The group's particle table, indexed by every form of each name.
part specs/particles

import ./decay { Particle }
import ./forms { Name }
import ./scripts { Glyph }

// What a name stands for: one particle, or each charge state if its sign was left out.
pub type Choices = List<Particle>

pub data Row { name: Text, charge: i32, glyphs: List<Glyph>, aliases: List<List<Glyph>> }

// Two rows, by index, have a name or an alias that reads the same.
pub data SharedName { name: List<Glyph>, first: Size, second: Size }

// `negatives` is empty unless the form is an open name (see Table.negatives).
data Form { glyphs: List<Glyph>, choices: Choices, has_sign: Bool, negatives: List<Particle> = [] }

// Rows, by the family of a name.
type Families = Map<List<Glyph>, List<Particle>>

pub type Table {
  names: List<Text>,
  listed: Map<List<Glyph>, Particle> = Map(),
  // Flattened text only narrows the search. `forms.fits` decides.
  forms_by_flattened: Map<Text, List<Form>> = Map(),
  pub readonly longest_form: Size = 0,
}
  claim every spelling, _ in @listed { spelling.size <= @longest_form }
  claim every key, filed in @forms_by_flattened {
    every form in filed {
      key == scripts.characters(form.glyphs) and form.glyphs.size <= @longest_form
    }
  }

spec fn Table.has_form(self, form: Form) -> Bool {
  any _, filed in @forms_by_flattened { filed.has(form) }
}

// A spelling that the table lists means just its row. Any other means what each form that it fits
// does.
pub spec fn Table.means(self, typed: [Glyph], choices: [Particle]) -> Bool {
  if @listed.get(typed) is some(particle) { return choices == [particle] }
  any form: Form {
    @has_form(form) and forms.is_typed_as(typed, form.glyphs) and form.choices == choices
  }
}

pub spec fn Table.may_also_mean(self, typed: [Glyph], negative: Particle) -> Bool {
  forms.has_bar(typed) and not @listed.has(typed) and any form: Form {
    @has_form(form) and forms.is_typed_as(typed, form.glyphs) and form.negatives.has(negative)
  }
}

pub fn Table.of(rows: [Row]) -> Table {
  claim if succeeds { result.is_made_of(rows) } else { has_shared_spelling(rows) }

  families = families_of(rows)
  negative_rows = negative_families_of(rows)
  var known = Table { names: rows.map(row => row.name) }
  for index, row in rows {
    invariant known.names == rows.map(each => each.name) and known.has_first_rows(rows, index)

    known.add_row(rows, Particle { index, charge: row.charge }, families, negative_rows)
  }

  known
}

fn families_of(rows: [Row]) -> Families {
  claim every family: List<Glyph> { (result.get(family) else []) == family_named(rows, family) }

  var families = Families()
  for index, row in rows {
    invariant every family: List<Glyph> {
      (families.get(family) else []) == family_named(rows[..index], family)
    }

    prove rows[..index + 1][..index] == rows[..index]
    particle = Particle { index, charge: row.charge }
    families.get_or_insert(Name.of(row.glyphs).family(), []).push(particle)
  }

  families
}

fn negative_families_of(rows: [Row]) -> Families {
  claim every family: List<Glyph> {
    (result.get(family) else []) == negatives_named(rows, family)
  }

  var families = Families()
  for index, row in rows {
    invariant every family: List<Glyph> {
      (families.get(family) else []) == negatives_named(rows[..index], family)
    }

    prove rows[..index + 1][..index] == rows[..index]
    if row.charge != -1 or forms.has_bar(row.glyphs) { continue }
    particle = Particle { index, charge: row.charge }
    named = Set.of(([row.glyphs] + row.aliases).map(spelling => Name.of(spelling).family()))
    for family in named {
      invariant every other: List<Glyph> {
        (families.get(other) else [])
          == negatives_named(rows[..index], other)
            + if named.has(other) and not _rest.has(other) { [particle] } else { [] }
      }

      families.get_or_insert(family, []).push(particle)
    }
  }

  families
}

fn Table.add_row(
  edit self,
  rows: [Row],
  particle: Particle,
  families: Families,
  negative_rows: Families,
) {
  proved require is_row(particle, rows)
  proved require every family: List<Glyph> {
    (families.get(family) else []) == family_named(rows, family)
  }

  proved require every family: List<Glyph> {
    (negative_rows.get(family) else []) == negatives_named(rows, family)
  }

  claim @names == old @names
  claim if succeeds {
    every spelling: List<Glyph> {
      @listed.get(spelling)
        == if is_spelling_of(spelling, particle, rows) {
          particle
        } else {
          (old @listed).get(spelling)
        }
    }
  }

  claim every spelling, owner in old @listed { @listed.get(spelling) == owner }
  claim if fails {
    any spelling, owner in old @listed {
      owner != particle and is_spelling_of(spelling, particle, rows)
    }
  }

  claim if succeeds {
    every form: Form {
      @has_form(form) == ((old self).has_form(form) or is_form_of_row(form, particle, rows))
    }
  }

  row = rows[particle.index]
  family = families[Name.of(row.glyphs).family()]
  all = [row.glyphs] + row.aliases
  for at, spelling in all {
    invariant every each: List<Glyph> {
      @listed.get(each) == if all[..at].has(each) { particle } else { (old @listed).get(each) }
    }

    invariant every each, owner in old @listed { @listed.get(each) == owner }
    invariant every form: Form {
      @has_form(form)
        == ((old self).has_form(form)
          or any each in all[..at] { is_form_of_spelling(form, each, particle, rows) })
    }

    @list(spelling, particle)
    name = Name.of(spelling)
    negatives = negatives_of(name, row, family, negative_rows)
    prove negatives == negatives_for(name, row, family, rows)
    @add_forms(name, particle, family, negatives)
  }
}

// What else a paper may mean by one of a row's names, if it leaves the sign out.
fn negatives_of(name: Name, row: Row, family: Choices, negative_rows: Families) -> List<Particle> {
  is_only_neutral = family.size == 1 and row.charge == 0
  if not is_only_neutral or not forms.has_bar(name.stem) or name.has_zero_in_stem() { return [] }
  (negative_rows.get(name.unbarred_family()) else [])
    + (negative_rows.get(Name.of(row.glyphs).unbarred_family()) else [])
}

fn Table.list(edit self, spelling: [Glyph], particle: Particle) {
  // A name is never taken over by a second particle.
  claim fails == ((old @listed).get(spelling) is some(owner) and owner != particle)
  claim if succeeds { @listed.get(spelling) == particle }
  claim every name, owner in old @listed { @listed.get(name) == owner }
  claim every name: List<Glyph> {
    name == spelling or @listed.get(name) == (old @listed).get(name)
  }

  claim identical(@forms_by_flattened, old @forms_by_flattened) and @names == old @names

  if @listed.get(spelling) is some(owner) and owner != particle {
    fail SharedName { name: spelling, first: owner.index, second: particle.index }
  }

  @listed[spelling] = particle
  @longest_form = max(@longest_form, spelling.size)
}

fn Table.add_forms(
  edit self,
  name: Name,
  particle: Particle,
  family: Choices,
  negatives: [Particle],
) {
  claim every form: Form {
    @has_form(form)
      == ((old self).has_form(form) or is_form_of_name(form, name, particle, family, negatives))
  }

  claim identical(@listed, old @listed) and @names == old @names

  // A name such as "electron" has no sign to leave out, so it means just its own particle.
  unsigned: Choices = if name.sign is none { [particle] } else { family }
  has_sign = name.has_zero_in_stem()
  all = name.signed_forms(particle.charge)
      .map(glyphs => Form { glyphs, choices: [particle], has_sign: true })
    + name.unsigned_forms().map(glyphs => Form { glyphs, choices: unsigned, has_sign, negatives })

  for at, form in all {
    invariant every each: Form {
      @has_form(each)
        == ((old self).has_form(each) or any done in all[..at] {
          is_variant(each.glyphs, done.glyphs, particle)
            and each.choices == done.choices
            and each.has_sign == done.has_sign
            and each.negatives == done.negatives
        })
    }

    @add_form(form)

    // A charged name can't end in its bar, since "Sigma+bar" has the opposite charge to Σ̄⁺.
    if particle.charge == 0 and forms.with_bar_last(form.glyphs) is some(glyphs) {
      @add_form(Form { ..form, glyphs })
    }
  }
}

fn Table.add_form(edit self, form: Form) {
  claim every each: Form {
    @has_form(each) == ((old self).has_form(each) or each == form)
  }

  claim identical(@listed, old @listed) and @names == old @names

  @forms_by_flattened.get_or_insert(scripts.flattened(form.glyphs), []).push(form)
  @longest_form = max(@longest_form, form.glyphs.size)
}

pub fn Table.name(self, particle: Particle) -> Str { @names[particle.index] }

// Returns the particle that has exactly this name or alias.
pub fn Table.listed_as(self, typed: [Glyph]) -> Particle? { @listed.get(typed) }

// Returns everything that one typed name can stand for. More than one means that it's ambiguous.
pub fn Table.meanings(self, typed: [Glyph]) -> List<Choices> {
  claim every choices in result { @means(typed, choices) }
  claim result.all_distinct(choices => choices)

  // No meaning is left out, which would make an ambiguous name look settled.
  claim every choices: Choices {
    if @means(typed, choices) { result.has(choices) }
  }

  if @listed_as(typed) is some(particle) { return [[particle]] }
  var found = List<Choices>()
  candidates = @forms_like(typed)
  for at, form in candidates {
    invariant every each in candidates[..at] {
      if forms.is_typed_as(typed, each.glyphs) { found.has(each.choices) }
    }

    if forms.fits(typed, form.glyphs) { found.push_unique(form.choices) }
  }

  found
}

// Papers write K̄ for K̄⁰ or K⁻. Such a name is open: it means the neutral row, and this returns the
// negative one. For any other name it returns nothing.
pub fn Table.negatives(self, typed: [Glyph]) -> List<Particle> {
  claim every particle: Particle { result.has(particle) == @may_also_mean(typed, particle) }

  if not forms.has_bar(typed) or @listed.has(typed) { return [] }
  fitting = @forms_like(typed).filter(form => forms.fits(typed, form.glyphs))
  Set.of(fitting.flat_map(form => form.negatives)).keys()
}

// Whether a name is typed with no sign. As for an open name, a 0 is a sign unless it's read as a
// subscript or as part of a number.
pub fn Table.is_unsigned(self, typed: [Glyph]) -> Bool {
  if @listed.has(typed) {
    name = Name.of(typed)
    return name.sign is none and not name.has_zero_in_stem()
  }

  @forms_like(typed).any(form => not form.has_sign and forms.fits(typed, form.glyphs))
}

// Returns a particle whose name differs from this one at most in its levels, for use as a hint.
pub fn Table.lookalike(self, typed: [Glyph]) -> Particle? {
  form = try @forms_like(typed).first()
  form.choices[0]
}

fn Table.forms_like(self, typed: [Glyph]) -> [Form] {
  claim every form in result { @has_form(form) }
  claim every form: Form {
    if @has_form(form) and forms.is_typed_as(typed, form.glyphs) { result.has(form) }
  } by {
    if forms.is_typed_as(typed, form.glyphs) { forms.flattening_loses_no_fit(typed, form.glyphs) }
  }

  @forms_by_flattened.get(scripts.flattened(typed)) else []
}

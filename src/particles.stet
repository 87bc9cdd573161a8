// The group's particle table, indexed by every form of each name.
import ./decay { Particle }
import ./forms { Name }
import ./scripts { Glyph }

// What a name stands for: one particle, or each charge state if its sign was left out.
pub type Choices = List<Particle>

pub data Row { name: Text, charge: i32, glyphs: List<Glyph>, aliases: List<List<Glyph>> }

// Two rows, by index, have a name or an alias that reads the same.
pub data SharedName { name: List<Glyph>, first: Size, second: Size }

// `negatives` is empty unless the form is an open name (see Table.negatives).
data Form { glyphs: List<Glyph>, choices: Choices, negatives: List<Particle> = [] }

// Rows, by the family of a name.
type Families = Map<List<Glyph>, List<Particle>>

pub type Table {
  names: List<Text>,
  listed: Map<List<Glyph>, Particle> = Map(),
  // Flattened text only narrows the search. `forms.fits` decides.
  forms_by_flattened: Map<Text, List<Form>> = Map(),
  pub readonly longest_form: Size = 0,
}
  claim every spelling, _ in @listed { spelling.size <= @longest_form }
  claim every key, filed in @forms_by_flattened {
    every form in filed {
      key == scripts.characters(form.glyphs) and form.glyphs.size <= @longest_form
    }
  }

spec fn Table.has_form(self, form: Form) -> Bool {
  any _, filed in @forms_by_flattened { filed.has(form) }
}

// A spelling that the table lists means just its row. Any other means what each form that it fits
// does.
pub spec fn Table.means(self, typed: [Glyph], choices: [Particle]) -> Bool {
  if @listed.get(typed) is some(particle) { return choices == [particle] }
  any form: Form {
    @has_form(form) and forms.is_typed_as(typed, form.glyphs) and form.choices == choices
  }
}

pub spec fn Table.may_also_mean(self, typed: [Glyph], negative: Particle) -> Bool {
  forms.has_bar(typed) and not @listed.has(typed) and any form: Form {
    @has_form(form) and forms.is_typed_as(typed, form.glyphs) and form.negatives.has(negative)
  }
}

pub proof fn no_name_is_longer(known: Table, typed: [Glyph], choices: [Particle]) {
  claim if known.means(typed, choices) { typed.size <= known.longest_form }
}

pub fn Table.of(rows: [Row]) -> Table {
  var families = Families(), negative_rows = Families()
  for index, row in rows {
    particle = Particle { index, charge: row.charge }
    families.get_or_insert(Name.of(row.glyphs).family(), []).push(particle)
    if row.charge != -1 or forms.has_bar(row.glyphs) { continue }
    for spelling in [row.glyphs] + row.aliases {
      negative_rows.get_or_insert(Name.of(spelling).family(), []).push(particle)
    }
  }

  var known = Table { names: rows.map(row => row.name) }
  for index, row in rows {
    particle = Particle { index, charge: row.charge }
    family = families[Name.of(row.glyphs).family()]
    for spelling in [row.glyphs] + row.aliases {
      known.list(spelling, particle)
      name = Name.of(spelling)
      negatives = negatives_of(name, row, family, negative_rows)
      known.add_forms(name, particle, family, negatives)
    }
  }

  known
}

// What else a paper may mean by one of a row's names, if it leaves the sign out.
fn negatives_of(name: Name, row: Row, family: Choices, negative_rows: Families) -> List<Particle> {
  is_only_neutral = family.size == 1 and row.charge == 0
  if not is_only_neutral or not forms.has_bar(name.stem) or name.has_zero_in_stem() { return [] }
  [name, Name.of(row.glyphs)].flat_map(each => negative_rows.get(each.unbarred_family()) else [])
}

fn Table.list(edit self, spelling: [Glyph], particle: Particle) {
  // A name is never taken over by a second particle.
  claim fails == ((old @listed).get(spelling) is some(owner) and owner != particle)
  claim if succeeds { @listed.get(spelling) == particle }
  claim every name, owner in old @listed { @listed.get(name) == owner }

  if @listed.get(spelling) is some(owner) and owner != particle {
    fail SharedName { name: spelling, first: owner.index, second: particle.index }
  }

  @listed[spelling] = particle
  @longest_form = max(@longest_form, spelling.size)
}

fn Table.add_forms(
  edit self,
  name: Name,
  particle: Particle,
  family: Choices,
  negatives: [Particle],
) {
  // A name such as "electron" has no sign to leave out, so it means just its own particle.
  unsigned: Choices = if name.sign is none { [particle] } else { family }
  all = name.signed_forms(particle.charge).map(glyphs => Form { glyphs, choices: [particle] })
    + name.unsigned_forms().map(glyphs => Form { glyphs, choices: unsigned, negatives })

  for form in all {
    @add_form(form)

    // A charged name can't end in its bar, since "Sigma+bar" has the opposite charge to Σ̄⁺.
    if particle.charge == 0 and forms.with_bar_last(form.glyphs) is some(glyphs) {
      @add_form(Form { ..form, glyphs })
    }
  }
}

fn Table.add_form(edit self, form: Form) {
  @forms_by_flattened.get_or_insert(scripts.flattened(form.glyphs), []).push(form)
  @longest_form = max(@longest_form, form.glyphs.size)
}

pub fn Table.name(self, particle: Particle) -> Str { @names[particle.index] }

// Returns the particle that has exactly this name or alias.
pub fn Table.listed_as(self, typed: [Glyph]) -> Particle? { @listed.get(typed) }

// Returns everything that one typed name can stand for. More than one means that it's ambiguous.
pub fn Table.meanings(self, typed: [Glyph]) -> List<Choices> {
  claim every choices in result { @means(typed, choices) }
  claim result.all_distinct(choices => choices)

  // No meaning is left out, which would make an ambiguous name look settled.
  claim every choices: Choices {
    if @means(typed, choices) { result.has(choices) }
  }

  if @listed_as(typed) is some(particle) { return [[particle]] }
  var found = List<Choices>()
  candidates = @forms_like(typed)
  for at, form in candidates {
    invariant every each in candidates[..at] {
      if forms.is_typed_as(typed, each.glyphs) { found.has(each.choices) }
    }

    if forms.fits(typed, form.glyphs) { found.push_unique(form.choices) }
  }

  found
}

// Papers write K̄ for K̄⁰ or K⁻. Such a name is open: it means the neutral row, and this returns the
// negative one. For any other name it returns nothing.
pub fn Table.negatives(self, typed: [Glyph]) -> List<Particle> {
  claim every particle: Particle { result.has(particle) == @may_also_mean(typed, particle) }

  if not forms.has_bar(typed) or @listed.has(typed) { return [] }
  fitting = @forms_like(typed).filter(form => forms.fits(typed, form.glyphs))
  Set.of(fitting.flat_map(form => form.negatives)).keys()
}

// Returns a particle whose name differs from this one at most in its levels, for use as a hint.
pub fn Table.lookalike(self, typed: [Glyph]) -> Particle? {
  form = try @forms_like(typed).first()
  form.choices[0]
}

fn Table.forms_like(self, typed: [Glyph]) -> [Form] {
  claim every form in result { @has_form(form) }
  claim every form: Form {
    if @has_form(form) and forms.is_typed_as(typed, form.glyphs) { result.has(form) }
  } by {
    if forms.is_typed_as(typed, form.glyphs) { forms.flattening_loses_no_fit(typed, form.glyphs) }
  }

  @forms_by_flattened.get(scripts.flattened(typed)) else []
}

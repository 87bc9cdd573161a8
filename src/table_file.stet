// Reads the particle table from CSV, and refuses one that could give a wrong answer.
import csv
import unicode
import ./forms { Name }
import ./notation { Word }
import ./particles { Row, Table }
import ./scripts { Glyph }

pub data BadTable { line: Size, message: Text }

type BadRow { message: Text }

pub fn read(text: Str) -> Table {
  (rows, lines) = read_rows(text) catch csv.ParseError(e) {
    fail BadTable { line: e.line, message: "{e.kind.message()}" }
  }

  check_neutral_rows(rows, lines)
  Table.of(rows) catch shared {
    name = scripts.marked_up(shared.name)
    fail BadTable {
      line: lines[shared.second],
      message: "{name} already names the particle on line {lines[shared.first]}",
    }
  }
}

// Also returns each row's line number.
fn read_rows(text: Str) -> (List<Row>, List<Size>) {
  var reader = csv.named_reader(text, ',')
  reader.rename_columns(name => name.trim().lower_ascii())
  if not reader.names.has("name") or not reader.names.has("charge") {
    fail BadTable { line: 1, message: "the header needs the columns name and charge" }
  }

  var rows = List<Row>(), lines = List<Size>()
  while reader.next() {
    name = reader.get("name") else panic("the header has a name column")
    charge = reader.get("charge") else panic("the header has a charge column")
    row = read_row(
      unicode.trim(name),
      unicode.trim(charge),
      reader.get("aliases") else "",
    ) catch e {
      fail BadTable { line: reader.line, message: e.message }
    }

    rows.push(row)
    lines.push(reader.line)
  }

  (rows, lines)
}

fn read_row(name: Str, charge_text: Str, alias_text: Str) -> Row {
  charge = read_charge(charge_text)
  [glyphs] = read_names(name) else fail BadRow { message: "the name has to be one word" }
  aliases = read_names(alias_text)
  for spelling in [glyphs] + aliases {
    if Name.of(spelling).sign is some(sign) and sign != charge {
      fail BadRow {
        message: "the sign of {scripts.marked_up(spelling)} isn't its charge, {charge}",
      }
    }
  }

  // Otherwise "pi0" wouldn't be a charge state of π, and "π π" would be settled as π⁺ π⁻.
  if charge == 0 and Name.of(glyphs).sign is none and ends_in_plain_zero(glyphs) {
    fail BadRow { message: "write the last 0 of {name} as ^0 for a charge, or _0 for a subscript" }
  }

  Row { name, charge, glyphs, aliases }
}

fn read_charge(text: Str) -> i32 {
  number = text.replace("−", "-").to_int()
    else fail BadRow { message: "the charge has to be a whole number" }
  i32.of(number) else fail BadRow { message: "the charge is too large" }
}

fn read_names(cell: Str) -> List<List<Glyph>> {
  tokens = notation.tokens(cell) catch e { fail BadRow { message: e.message } }
  tokens.filter(token => token != :comma).map(token => {
    :word(Word { glyphs, .. }) = token
      else fail BadRow { message: "an arrow or a lone + isn't a name" }
    if glyphs.any(glyph => glyph.char is '±' | '∓') {
      fail BadRow { message: "give each charge of {scripts.marked_up(glyphs)} its own row" }
    }

    glyphs
  })
}

// A longer number, as in X3940, is part of the name.
fn ends_in_plain_zero(glyphs: [Glyph]) -> Bool {
  [.., before, last] = glyphs else return false
  is_in_number = before.level == :baseline and before.char.is_digit()
  last == Glyph { char: '0', level: :baseline } and not is_in_number
}

// A row such as "rho0(770)" shows no sign, so it isn't a charge state of ρ(770). If the other
// states were accepted without it, "ρ(770) ρ(770)" would be settled as the charged pair.
fn check_neutral_rows(rows: [Row], lines: [Size]) {
  missing = missing_neutral_forms(rows).group_by(each => scripts.flattened(each.form))
  for index, row in rows {
    if row.charge != 0 or Name.of(row.glyphs).sign is not none { continue }
    alike = missing.get(scripts.flattened(row.glyphs)) else continue
    found = alike.first_where(each => forms.fits(row.glyphs, each.form)) else continue
    name = "{scripts.marked_up(found.family)}^0"
    fail BadTable {
      line: lines[index],
      message: "write {row.name} as {name} if its 0 is a charge, or with _0 for a subscript",
    }
  }
}

data NeutralForm { form: List<Glyph>, family: List<Glyph> }

// How a neutral state would be typed, for each particle that has only charged ones.
fn missing_neutral_forms(rows: [Row]) -> List<NeutralForm> {
  neutral = Set.of(rows.filter(row => row.charge == 0).map(row => Name.of(row.glyphs).family()))
  var missing = List<NeutralForm>()
  for row in rows {
    name = Name.of(row.glyphs)
    family = name.family()
    if name.sign is none or neutral.has(family) { continue }
    for form in name.signed_forms(0) {
      missing.push(NeutralForm { form, family })
      if forms.with_bar_last(form) is some(moved) {
        missing.push(NeutralForm { form: moved, family })
      }
    }
  }

  missing
}

// Turns typed text into words whose glyphs are at the level that the author meant.
part plain_marks, punctuation

import unicode
import ./characters
import ./scripts { Glyph, Level, Run, Scripts }
import ./symbols

// `open` and `close` are a step's brackets. `later` is the comma or semicolon that begins a later
// decay.
pub type Token = word(Word) | arrow | plus | comma | open | close | later

// One particle's name, or several that were run together.
pub data Word { glyphs: List<Glyph> = [], marks: List<PlainMark> = [] }

pub type TokenKind = word | arrow | plus | comma | open | close | later

pub fn Token.kind(self) -> TokenKind {
  match self {
    :word(_) => :word
    :arrow => :arrow
    :plus => :plus
    :comma => :comma
    :open => :open
    :close => :close
    :later => :later
  }
}

pub table BadMarkup | message: Str {
  unmatched_brace   | "the braces don't match"
  dangling_mark     | "a ^, a _ or a bar has nothing after it"
  nested_script     | "a superscript or a subscript is inside another"
  wide_bar          | "a bar covers more than one letter"
  barred_sign       | "a bar covers a sign, which may or may not reverse the charge"
  lost_backslash    | "a bar before braces may have lost its backslash"
}

pub fn tokens(text: Str) -> List<Token> {
  var markup = Markup {}
  for run in Scripts.split(without_wide_signs(text)) { markup.add_run(run) }
  (typed, marks) = markup.finish()
  var glyphs = with_zeros(typed)
  punctuation = take_punctuation(edit glyphs)

  var found = List<Token>(), word = Word {}
  for at, glyph in glyphs {
    if glyph.level != :baseline
        or not (glyph.char.is_space() or glyph.char is characters.arrow | ',') {
      word.add(glyph, marks.get(at))
      continue
    }

    add_word(edit found, replace(edit word, Word {}))
    if punctuation.get(at) is some(token) { found.push(token) }
    if glyph.char == characters.arrow { found.push(:arrow) }
    if glyph.char == ',' { found.push(:comma) }
  }

  add_word(edit found, word)
  found
}

fn Word.add(edit self, glyph: Glyph, mark: Mark?) {
  if mark is some(typed) {
    level = with_usual_level(glyph).level
    rest = typed.rest.map(char => Glyph { char, level })
    @marks.push(PlainMark { char: typed.char, at: @glyphs.size, rest })
  }

  @glyphs.push(glyph)
}

fn add_word(edit found: List<Token>, take word: Word) {
  if word.glyphs == [on_baseline('+')] {
    found.push(:plus)
  } else if not word.glyphs.is_empty() {
    for edit glyph in word.glyphs { glyph = with_usual_level(glyph) }
    found.push(:word(word))
  }
}

// A raised o, as in πº, is a typist's zero unless it's part of a raised word.
fn with_zeros(take glyphs: List<Glyph>) -> List<Glyph> {
  for at in 0..glyphs.size {
    if glyphs[at] != (Glyph { char: 'o', level: :raised }) { continue }
    if is_raised_letter(glyphs.get(at - 1)) or is_raised_letter(glyphs.get(at + 1)) { continue }
    glyphs[at].char = '0'
  }

  glyphs
}

fn is_raised_letter(glyph: Glyph?) -> Bool {
  glyph is some(found) and found.level == :raised and unicode.is_letter(found.char)
}

fn on_baseline(char: Char) -> Glyph { Glyph { char, level: :baseline } }

fn is_sign(glyph: Glyph) -> Bool {
  glyph.level != :lowered and glyph.char is '+' | '-' | '±' | '∓'
}

// These marks mean the same raised or not. A 0 isn't among them, since it may be a subscript.
fn with_usual_level(glyph: Glyph) -> Glyph {
  is_mark = is_sign(glyph) or glyph.char is '*' | '\''
  if is_mark and glyph.level == :baseline { Glyph { ..glyph, level: :raised } } else { glyph }
}

// If a bar covers the group, `bar_at` is the position of the glyph that takes it.
data Group { level: Level, bar_at: Size? }

// Carries out TeX's marks. A ^ or a _ applies to the next glyph, or to a group in braces, and a bar
// goes on the next glyph.
type Markup {
  glyphs: List<Glyph> = [],
  plain_marks: Map<Size, Mark> = Map(),  // by the position of each one's glyph
  open_groups: List<Group> = [],
  next_level: Level? = none,
  is_next_barred: Bool = false,
}

fn Markup.level(self) -> Level { @next_level else @open_groups.last()?.level else :baseline }

fn Markup.is_mark_waiting(self) -> Bool { @next_level is not none or @is_next_barred }

// Of several bars, this is about the outermost.
fn Markup.bar_at(self) -> Size? {
  @open_groups.last()?.bar_at else if @is_next_barred { @glyphs.size } else { none }
}

fn Markup.add_run(edit self, run: Run) {
  text = characters.without_ignored(run.text).char_list()
  symbols.for_each(text, found => {
    @note_plain_mark(text, found, run.level)
    @add_symbol(found.symbol, run.level)
  })
}

fn Markup.add_symbol(edit self, symbol: symbols.Symbol, level: Level) {
  match symbol {
    :char(char) => @add(Glyph { char, level })
    :bar_on_next => {
      if @is_next_barred { fail BadMarkup.dangling_mark }
      @is_next_barred = true
    }
    :bar_before_braces => fail BadMarkup.lost_backslash
    :dash_before_suffix => if @level() == :raised { @place(Glyph { char: '-', level }) }
  }
}

fn Markup.add(edit self, glyph: Glyph) {
  match glyph.char {
    '^' | '_' => {
      if @level() != :baseline { fail BadMarkup.nested_script }
      @next_level = if glyph.char == '^' { Level.raised } else { Level.lowered }
    }
    '{' => {
      @open_groups.push(Group { level: @level(), bar_at: @bar_at() })
      @next_level = none
    }
    '}' => {
      if @is_mark_waiting() { fail BadMarkup.dangling_mark }
      if @open_groups.pop() is none { fail BadMarkup.unmatched_brace }
    }
    else => @place(glyph)
  }
}

fn Markup.place(edit self, glyph: Glyph) {
  marked = @level()
  if glyph.char.is_space() and (@is_mark_waiting() or marked != :baseline) { return }

  level = if glyph.level == :baseline { marked } else { glyph.level }
  if marked != :baseline and marked != level { fail BadMarkup.nested_script }

  placed = Glyph { ..glyph, level }
  if @bar_at() is some(at) and at < @glyphs.size {
    if level == :baseline and unicode.is_letter(glyph.char) { fail BadMarkup.wide_bar }

    // The antiparticle of Σ⁺ is Σ̄⁻, but people also type Σ̄⁺ this way.
    if is_sign(placed) { fail BadMarkup.barred_sign }
  }

  @glyphs.push(placed)
  if @is_next_barred { @glyphs.push(Glyph { char: characters.bar, level }) }
  @next_level = none
  @is_next_barred = false
}

fn Markup.finish(take self) -> (List<Glyph>, Map<Size, Mark>) {
  if @is_mark_waiting() { fail BadMarkup.dangling_mark }
  if not @open_groups.is_empty() { fail BadMarkup.unmatched_brace }
  (take @glyphs, take @plain_marks)
}

// Gathers entries into groups of equal chains, and prints them.
part proofs/report

import printf
import unicode
import ./chain { Chain }
import ./characters
import ./entry
import ./particles { Table }
import ./problems { Problem }
import ./reasons

// A line of the input. `place` is its file and line number.
pub data Entry { place: Text, text: Text }

data Unsettled { entry: Entry, problem: Problem }

pub type Grouping = whole_chain | first_step

// The groups that an entry joins. The two chains of a ± may have the same first step.
fn Grouping.groups_of(self, take chains: List<Chain>) -> List<Chain> {
  claim if self == :whole_chain { result == old chains }
  claim if self == :first_step {
    result.all_distinct(group => group)
      and (every each in old chains {
        any group in result { group.is_first_step_of(each) }
      })
      and every group in result {
        any each in old chains { group.is_first_step_of(each) }
      }
  }

  match self {
    :whole_chain => chains
    :first_step => Set.of(chains.map(chain => chain.first_step())).keys()
  }
}

// Groups, and the entries in each, are in the order in which they were first met.
pub type Report {
  pub readonly grouping: Grouping,
  groups: Map<Chain, List<Entry>>,
  unsettled: List<Unsettled>,
}
  claim every pub method { @grouping == old @grouping }
  claim every pub method {
    every each: Entry {
      if (old self).has(each) { @has(each) }
    }
  }

pub spec fn Report.has(self, wanted: Entry) -> Bool {
  (any _, members in @groups { members.has(wanted) })
    or any each in @unsettled { each.entry == wanted }
}

spec fn Report.members(self, chain: Chain) -> [Entry] { @groups.get(chain) else [] }

pub fn Report.new(grouping: Grouping) -> Report {
  Report { grouping, groups: Map(), unsettled: [] }
}

// Returns none for a line that's blank or a comment.
pub fn Entry.of(place: Str, line: [u8]) -> Entry? {
  spec trimmed = unicode.trim(line.utf8_lossy())
  claim if result is some(found) { found.place == place and found.text == trimmed }
  claim (result is none)
    == (first_visible(trimmed) is none
      or (first_visible(trimmed) == '#' and not entry.may_be_several_lines(trimmed)))

  typed = line.utf8_lossy()
  text = unicode.trim(typed)
  first = try first_visible(text)
  if first == '#' and not entry.may_be_several_lines(text) { return none }
  Entry { place, text }
}

spec fn can_be_seen(char: Char) -> Bool {
  not char.is_space() and char is not '\u{ad}' | '\u{200b}' | '\u{2060}' | '\u{feff}'
}

fn first_visible(text: Str) -> Char? {
  spec chars = text.char_list()
  claim if result is none {
    every char in chars { not can_be_seen(char) }
  }

  claim if result is some(first) {
    can_be_seen(first) and any at in 0..chars.size {
      chars[at] == first and every i in 0..at { not can_be_seen(chars[i]) }
    }
  }

  text.char_list().first_where(char => not char.is_space() and not characters.is_invisible(char))
}

pub fn Report.add_line(edit self, known: Table, place: Str, line: [u8]) {
  claim if Entry.of(place, line) returns some(added) { @has(added) }
  claim @is_settled() == ((old self).is_settled() and entry.settle never failed)
  claim before entry.settle(table, typed) { identical(table, known) and typed == line }

  // The entry joins the groups of its own chains, or else is listed with its own problem.
  claim if Entry.of(place, line) returns some(added) {
    (last entry.settle returned chains and @unsettled == old @unsettled and every chain: Chain {
      @members(chain)
        == (old self).members(chain)
          + if @grouping.groups_of(chains).has(chain) { [added] } else { [] }
    })
      or any entry.settle(_, _) failed problem {
        identical(@groups, old @groups)
          and @unsettled == old @unsettled + [Unsettled { entry: added, problem }]
      }
  }

  current = Entry.of(place, line) else return
  chains = entry.settle(known, line) catch problem {
    @unsettled.push(Unsettled { entry: current, problem })
    return
  }

  groups = @grouping.groups_of(chains)
  for at, chain in groups {
    invariant @unsettled == old @unsettled
    invariant every each: Chain {
      @members(each)
        == (old self).members(each) + if groups[..at].has(each) { [current] } else { [] }
    }

    @add_to_group(chain, current)
  }

  prove @members(groups[0]).has(current)
}

fn Report.add_to_group(edit self, chain: Chain, member: Entry) {
  // The entry joins this chain's group and no other, and no entry leaves a group.
  claim @groups.get(chain) == ((old @groups).get(chain) else []) + [member]
  claim every other: Chain {
    if other != chain { @groups.get(other) == (old @groups).get(other) }
  }

  @groups.get_or_insert(chain, []).push(member)
}

pub fn Report.is_settled(self) -> Bool { @unsettled.is_empty() }

// Whether the text has a chain's heading, followed by each of its entries.
spec fn shows_group(text: [u8], known: Table, chain: Chain, members: [Entry]) -> Bool {
  text.contains(
    heading(reasons.chain_text(known, chain), members.size).bytes
      + members.flat_map(member => member.line().bytes)
  )
}

spec fn with_reasons(known: Table, unsettled: [Unsettled]) -> [u8] {
  unsettled.flat_map(each => each.entry.line().bytes + each.reason_line(known).bytes)
}

pub fn Report.text(self, known: Table) -> Text {
  claim every chain, members in @groups { shows_group(result, known, chain, members) }
  claim @is_settled()
    or result.ends_with(
      heading("Unsettled", @unsettled.size).bytes + with_reasons(known, @unsettled)
    )

  claim every each: Entry {
    if @has(each) { result.contains(each.line()) }
  } by {
    shows_every_entry(self, known, result)
  }

  var text = ""
  for chain, members in @groups {
    invariant every done, its in @groups { _rest.has(done) or shows_group(text, known, done, its) }

    if not text.is_empty() { text.add("\n") }
    spec before = text.bytes
    title = heading(reasons.chain_text(known, chain), members.size)
    text.add(title)
    for at, member in members {
      invariant text == before + title.bytes + members[..at].flat_map(each => each.line().bytes)

      text.add(member.line())
    }
  }

  if @is_settled() { return text }
  if not text.is_empty() { text.add("\n") }
  text.add(heading("Unsettled", @unsettled.size))
  spec before = text.bytes
  for at, each in @unsettled {
    invariant text == before + with_reasons(known, @unsettled[..at])

    text.add(each.entry.line())
    text.add(each.reason_line(known))
  }

  text
}

fn heading(title: Str, entry_count: Int) -> Text {
  printable("{title}  ({entry_count.with_noun("entry", "entries")})")
}

pub fn Entry.line(self) -> Text { printable("  {@place}: {@text}") }

fn Unsettled.reason_line(self, known: Table) -> Text {
  printable("    {reasons.explain(known, @problem)}")
}

// Pasted text may have control characters, which a terminal would obey.
fn printable(line: Str) -> Text { printf.replace_control_chars(line.replace("\t", " ")) + "\n" }

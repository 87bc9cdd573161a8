// Gathers entries into groups of equal decays, and prints them.
import printf
import unicode
import ./decay { Decay }
import ./entry { Problem }
import ./particles { Table }
import ./reasons

// A line of the input. `place` is its file and line number.
pub data Entry { place: Text, text: Text }

data Unsettled { entry: Entry, problem: Problem }

// Groups, and the entries in each, are in the order in which they were first met.
pub type Report { groups: Map<Decay, List<Entry>>, unsettled: List<Unsettled> }

pub fn Report.new() -> Report { Report { groups: Map(), unsettled: [] } }

// Skips a line that's blank or a comment.
pub fn Report.add_line(edit self, known: Table, place: Str, line: [u8]) {
  typed = line.utf8_lossy()
  text = unicode.trim(typed)
  if text.is_empty() or (text.starts_with("#") and not entry.may_be_several_lines(text)) { return }

  current = Entry { place, text }
  decays = entry.settle(known, line) catch problem {
    @unsettled.push(Unsettled { entry: current, problem })
    return
  }

  for decay in decays { @add_to_group(decay, current) }
}

fn Report.add_to_group(edit self, decay: Decay, member: Entry) {
  // The entry joins this decay's group and no other, and no entry leaves a group.
  claim @groups.get(decay) == ((old @groups).get(decay) else []) + [member]
  claim every other: Decay {
    if other != decay { @groups.get(other) == (old @groups).get(other) }
  }

  @groups.get_or_insert(decay, []).push(member)
}

pub fn Report.is_settled(self) -> Bool { @unsettled.is_empty() }

pub fn Report.text(self, known: Table) -> Text {
  var text = ""
  for decay, members in @groups {
    add_heading(edit text, reasons.decay_text(known, decay), members.size)
    for member in members { add_printable(edit text, "  {member.place}: {member.text}") }
  }

  if not @is_settled() { add_heading(edit text, "Unsettled", @unsettled.size) }
  for each in @unsettled {
    add_printable(edit text, "  {each.entry.place}: {each.entry.text}")
    add_printable(edit text, "    {reasons.explain(known, each.problem)}")
  }

  text
}

fn add_heading(edit text: Text, title: Str, entry_count: Int) {
  if not text.is_empty() { text.add("\n") }
  add_printable(edit text, "{title}  ({entry_count.with_noun("entry", "entries")})")
}

// Pasted text may have control characters, which a terminal would obey.
fn add_printable(edit text: Text, line: Str) {
  text.add(printf.replace_control_chars(line.replace("\t", " ")))
  text.add("\n")
}

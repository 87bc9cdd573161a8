// Why a text that has every section has every entry.
part of report

proof fn has_each_part<T: Exact>(text: [u8], before: [u8], items: [T], part: fn(T) -> List<u8>) {
  require text.contains(before + items.flat_map(part))

  claim every i in 0..items.size { text.contains(part(items[i])) } by {
    prove items == items[..i] + [items[i]] + items[i + 1..]
    prove items.flat_map(part)
      == items[..i].flat_map(part) + part(items[i]) + items[i + 1..].flat_map(part)
    has_middle(
      text,
      before + items[..i].flat_map(part),
      part(items[i]),
      items[i + 1..].flat_map(part),
    )
  }
}

proof fn has_middle(text: [u8], before: [u8], middle: [u8], after: [u8]) {
  require text.contains(before + middle + after)

  claim text.contains(middle)

  prove every at in 0..text.size + 1 {
    if appears_at(text, before + middle + after, at) { appears_at(text, middle, at + before.size) }
  }
}

proof fn shows_every_entry(report: Report, known: Table, text: [u8]) {
  require every decay, members in report.groups { shows_group(text, known, decay, members) }
  require report.is_settled()
    or text.ends_with(
      heading("Unsettled", report.unsettled.size).bytes + with_reasons(known, report.unsettled)
    )

  claim every each: Entry {
    if report.has(each) { text.contains(each.line()) }
  }

  prove every decay, members in report.groups {
    every member in members { text.contains(member.line()) }
  } by {
    has_each_part(
      text,
      heading(reasons.decay_text(known, decay), members.size),
      members,
      each => each.line().bytes,
    )
  }

  if not report.is_settled() {
    has_each_part(
      text,
      heading("Unsettled", report.unsettled.size),
      report.unsettled,
      each => each.entry.line().bytes + each.reason_line(known).bytes,
    )
    prove every each in report.unsettled { text.contains(each.entry.line()) } by {
      has_middle(text, [], each.entry.line(), each.reason_line(known))
    }
  }
}

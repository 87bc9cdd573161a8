// Why a text that has every section has every entry.
part of report

proof fn has_each_part<T: Exact>(text: [u8], before: [u8], items: [T], part: fn(T) -> List<u8>) {
  require text.contains(before + items.flat_map(part))

  claim every i in 0..items.size { text.contains(part(items[i])) }
}

proof fn shows_every_entry(report: Report, known: Table, text: [u8]) {
  require every chain, members in report.groups { shows_group(text, known, chain, members) }
  require report.is_settled()
    or text.ends_with(
      heading("Unsettled", report.unsettled.size).bytes + with_reasons(known, report.unsettled)
    )

  claim every each: Entry {
    if report.has(each) { text.contains(each.line()) }
  }

  prove every chain, members in report.groups {
    every member in members { text.contains(member.line()) }
  } by {
    has_each_part(
      text,
      heading(reasons.chain_text(known, chain), members.size),
      members,
      each => each.line().bytes,
    )
  }

  if not report.is_settled() {
    has_each_part(
      text,
      heading("Unsettled", report.unsettled.size),
      report.unsettled,
      each => each.entry.line().bytes + each.reason_line(known).bytes,
    )
  }
}

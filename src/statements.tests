test "each form is read" {
  (text, quantity, action) = each(
    ("fix exchange_rate", "exchange_rate", Action.fix),
    ("free\tjobs(Urban poor)", "jobs(Urban poor)", Action.free),
    ("change exchange_rate by +2.5%", "exchange_rate", Action.change_by_percent(2.5)),
    ("change tax_rate(*)  by -1 point", "tax_rate(*)", Action.change_by_points(-1.0)),
    ("set demand(Travel (by sea)) to 150", "demand(Travel (by sea))", Action.set_to(150.0)),
    ("set tax_rate(Hôtels) to 12%", "tax_rate(Hôtels)", Action.set_to_percent(12.0)),
  )

  expect read("\u{feff}# A comment\r\n\r\n  {text} \r\n")
    == [Statement { line: 3, quantity, action }]
}

test "anything else is refused with the forms" {
  text = each(
    "fix",
    "fix a b",
    "raise a by 5%",
    "change a by 5",
    "change a to 5%",
    "change a by nan%",
    "change a by 5% points",
    "set a to 1e999",
    "set a to 1,000",
  )

  expect read("fix a\n{text}") fails Refusal { line: some(2), message: forms }
}

test "no text makes it panic" (verb: Bool, text: Text) {
  _ = read(if verb { "change {text}" } else { text }) catch _ { return }
}

test "a comment doesn't swallow the shock in a file whose lines end with CR alone" {
  expect read("# A fifth fewer\rchange demand(Tourism) by -20%\r") fails Refusal {
    line: some(1),
    ..,
  }
}

test "whatever an editor shows as a line break, no line is lost without a refusal" (
  are_comments: List<Bool>,
) {
  ending =
    each("\n", "\r\n", "\r\r\n", "\n\r", "\r", "\u{b}", "\u{c}", "\u{85}", "\u{2028}", "\u{2029}")
  lines: List<Str> = are_comments.map(is_comment => if is_comment { "# why" } else { "fix a(b)" })
  found = read(lines.join(ending)) catch _ {
    expect not ending.has('\n')
    return
  }

  expect found.size == are_comments.count(is_comment => not is_comment)
  expect found.all(statement => statement.quantity == "a(b)")
}

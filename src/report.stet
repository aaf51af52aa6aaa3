// Lays out figures from before and after a shock.
import csv
import unicode { Align }

pub type Unit = money | people | index | rate

pub data Figure { before: F64, after: F64, unit: Unit }

// A row has a figure for each of its section's measures.
pub data Row { name: Text, figures: List<Figure> }

// The first measure is shown in full, and the rest only as changes.
pub data Section { title: Text, measures: List<Text>, rows: List<Row> }

// There's none for a figure that starts at zero or less, since it would mislead.
pub fn Figure.percent_change(self) -> F64? {
  if @before > 0.0 { (@after / @before - 1.0) * 100.0 } else { none }
}

pub fn as_text(sections: [Section]) -> Text {
  sections.map(section => section_text(section)).join("\n")
}

fn section_text(section: Section) -> Text {
  var header: List<Text> = [section.title, "before", "after", "change"]
  header.extend(section.measures[1..])

  var lines: List<List<Text>> = [header]
  for row in section.rows {
    first = row.figures[0]
    var cells: List<Text> = [
      "  {row.name}",
      first.unit.format(first.before),
      first.unit.format(first.after),
    ]
    for figure in row.figures { cells.push(change_text(figure)) }
    lines.push(cells)
  }

  unicode.format_table(lines, List.filled_by(header.size, at => if at == 0 {
    Align.left
  } else {
    Align.right
  }))
}

pub fn Unit.format(self, level: F64) -> Text {
  match self {
    :money => rounded(level, 1)
    :people => rounded(level, 0)
    :index => rounded(level, 3)
    :rate => "{rounded(level * 100.0, 2)}%"
  }
}

fn change_text(figure: Figure) -> Text {
  difference = figure.after - figure.before
  if figure.unit == :rate { return "{with_sign(rounded(difference * 100.0, 2))} points" }
  if figure.percent_change() is some(percent) { return "{with_sign(rounded(percent, 2))}%" }
  with_sign(figure.unit.format(difference))
}

// A number that rounds to zero has no sign.
fn rounded(number: F64, places: u8) -> Text {
  text = number.to_fixed(places).with_commas()
  if is_zero(text) { text.trim_prefix("-") } else { text }
}

fn with_sign(number: Str) -> Text {
  if number.starts_with("-") or is_zero(number) { number } else { "+{number}" }
}

fn is_zero(number: Str) -> Bool { number.bytes.all(byte => byte is '-' | '0' | '.') }

// Has a line for each figure, unrounded. A rate is a fraction.
pub fn as_csv(sections: [Section]) -> Text {
  var out = csv.Writer.for_people(',', line_ending: :lf)
  out.write_row(["section", "item", "measure", "before", "after", "percent change"])
  for section in sections {
    for row in section.rows {
      for at, figure in row.figures {
        change = figure.percent_change().map(percent => "{percent}") else ""
        out.write_row([
          section.title,
          row.name,
          section.measures[at],
          "{figure.before}",
          "{figure.after}",
          change,
        ])
      }
    }
  }

  out.take_text()
}

// A table of payments, laid out like the one that was read.
pub fn payments_as_csv(names: [Text], cells: [List<F64>]) -> Text {
  table_as_csv(names, cells, amount => "{amount}")
}

// The same for a table of whole numbers, which are in plain digits however large they are.
pub fn rounded_as_csv(names: [Text], wholes: [List<F64>]) -> Text {
  table_as_csv(names, wholes, whole => whole.without_exponent())
}

fn table_as_csv(names: [Text], cells: [List<F64>], text_of: fn(F64) -> Text) -> Text {
  var out = csv.Writer.for_people(',', line_ending: :lf)
  out.write_cell("")
  for name in names { out.write_cell(name) }
  out.end_row()

  for payee, row in cells {
    out.write_cell(names[payee])
    for amount in row {
      out.write_cell(if amount == 0.0 { "" } else { text_of(amount) })
    }

    out.end_row()
  }

  out.take_text()
}

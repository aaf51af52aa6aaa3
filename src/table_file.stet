// Reads the table of payments from CSV. The first row names the payers, and the first column the
// payees.
import ./payments { Table }
import ./refusal { Refusal }
import ./sheet { Row }

pub fn read(text: Str) -> Table {
  file = sheet.read(text)
  headings = read_headings(file.header)
  cells = read_cells(file.rows, headings)
  Table.new(headings, cells) catch unbalanced {
    lines = unbalanced.accounts.map(gap => "\n  {gap.describe(headings)}").join("")
    fail Refusal { message: "the table doesn't balance{lines}" }
  }
}

fn read_headings(header: Row) -> List<Text> {
  headings = header.cells[1..]
  if headings.is_empty() {
    fail header.refusal("the first row has to name the accounts")
  }

  for at, name in headings {
    if name.is_empty() { fail header.refusal("column {at + 2} has no name") }
    if name.chars.any(c => c.is_unsafe_to_print()) {
      fail header.refusal("the name of column {at + 2} has a line break or a control character")
    }

    if name == "*" {
      fail header.refusal("column {at + 2} is called *, which in a scenario means every account")
    }

    if headings[..at].has(name) { fail header.refusal("{name} has two columns") }
  }

  copy headings
}

// The rows may come in any order, and are returned in the order of the columns.
fn read_cells(rows: [Row], headings: [Text]) -> List<List<Int>> {
  var cells = List.filled(headings.size, List<Int>())
  for row in rows {
    name = row.cells[0]
    if name.is_empty() { fail row.refusal("this row has no name") }
    payee = headings.find(name) else fail row.refusal("{name} has a row but no column")
    if not cells[payee].is_empty() { fail row.refusal("{name} has two rows") }

    for payer, cell in row.cells[1..] {
      amount = read_amount(cell) else fail row.refusal(
        "the payment from {headings[payer]} to {name} is \"{cell}\", which {fault_of(cell)}"
      )

      cells[payee].push(amount)
    }
  }

  if cells.find_where(row => row.is_empty()) is some(missing) {
    fail Refusal { message: "{headings[missing]} has a column but no row" }
  }

  cells
}

fn read_amount(cell: Str) -> Int? {
  if cell.is_empty() { 0 } else { cell.to_int() }
}

fn fault_of(cell: Str) -> Str {
  is_digits = cell.size > 1 and cell.trim_prefix("-").bytes.all(byte => byte.is_digit())
  if is_digits { "is too large. Use a larger unit of money" } else { "isn't a whole number" }
}

// Reads CSV as a spreadsheet saves it.
import csv
import ./refusal { Refusal }

pub data Row { line: Int, cells: List<Text> }

// Every row has as many cells as the header. Cells are trimmed, and empty rows are left out.
pub data Sheet { header: Row, rows: List<Row> }

pub fn read(text: Str) -> Sheet {
  var rows = read_rows(text) catch e {
    fail Refusal { line: e.line, message: "{e.kind.message()}" }
  }

  if rows.is_empty() { fail Refusal { message: "the file is empty" } }

  header = rows.remove(0)
  for row in rows {
    if row.cells.size != header.cells.size {
      found = row.cells.size.with_noun("cell", "cells")
      fail row.refusal("this row has {found}, but the first row has {header.cells.size}")
    }
  }

  Sheet { header, rows }
}

fn read_rows(text: Str) -> List<Row> {
  var reader = csv.reader(text, separator_of(text)), rows = List<Row>()
  while reader.next() {
    cells: List<Text> = reader.row.map(cell => copy cell.trim())
    if cells.any(cell => not cell.is_empty()) { rows.push(Row { line: reader.line, cells }) }
  }

  rows
}

// A table that the program printed has commas and a blank corner. A guess could be misled by the
// bars or semicolons in its names.
fn separator_of(text: Str) -> csv.Separator {
  if text.starts_with(",") and is_square_with_commas(text) {
    ','
  } else {
    csv.guess_separator(text)
  }
}

fn is_square_with_commas(text: Str) -> Bool {
  rows = csv.rows(text, ',') catch _ { return false }
  rows.all(row => row.size == rows.size)
}

pub fn Row.refusal(self, message: Str) -> Refusal { Refusal { line: @line, message } }

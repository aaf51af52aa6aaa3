// Reads CSV as a spreadsheet saves it.
import csv
import ./refusal { Refusal }

pub data Row { line: Int, cells: List<Text> }

// Every row has as many cells as the header. Cells are trimmed, and empty rows are left out.
pub data Sheet { header: Row, rows: List<Row> }

pub fn read(text: Str) -> Sheet {
  var rows = read_rows(text) catch e {
    fail Refusal { line: e.line, message: "{e.kind.message()}" }
  }

  if rows.is_empty() { fail Refusal { message: "the file is empty" } }

  header = rows.remove(0)
  for row in rows {
    if row.cells.size != header.cells.size {
      found = row.cells.size.with_noun("cell", "cells")
      fail row.refusal("this row has {found}, but the first row has {header.cells.size}")
    }
  }

  Sheet { header, rows }
}

fn read_rows(text: Str) -> List<Row> {
  var reader = csv.reader(text, csv.guess_separator(text)), rows = List<Row>()
  while reader.next() {
    cells: List<Text> = reader.row.map(cell => copy cell.trim())
    if cells.any(cell => not cell.is_empty()) { rows.push(Row { line: reader.line, cells }) }
  }

  rows
}

pub fn Row.refusal(self, message: Str) -> Refusal { Refusal { line: @line, message } }

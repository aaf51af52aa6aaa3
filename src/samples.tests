// Economies for the tests of several modules.
import csv
import ./accounts
import ./economy { Economy }
import ./table_file

pub const fiji_table: [u8] = embed "../example/table.csv"
pub const fiji_accounts: [u8] = embed "../example/accounts.csv"

pub fn economy_of(table_text: Str, accounts_text: Str) -> Economy {
  payments = table_file.read(table_text)
  Economy.new(payments, accounts.read(accounts_text, payments.names))
}

pub fn fiji() -> Economy {
  economy_of(fiji_table.utf8_lossy(), fiji_accounts.utf8_lossy())
}

// The example's accounts, with every export_demand at 0.5 and every local_or_imported at 0.
pub fn short_run_accounts() -> Text {
  var rows = csv.rows(fiji_accounts.utf8_lossy(), ',')
  for edit row in rows[1..] { (row[4], row[5]) = ("0", "0.5") }
  rows.map(row => row.join(",")).join("\n")
}

pub fn short_run_fiji() -> Economy { economy_of(fiji_table.utf8_lossy(), short_run_accounts()) }

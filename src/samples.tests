// Economies for the tests of several modules.
import ./accounts
import ./economy { Economy }
import ./table_file

pub const fiji_table: [u8] = embed "../example/table.csv"
pub const fiji_accounts: [u8] = embed "../example/accounts.csv"

pub fn economy_of(table_text: Str, accounts_text: Str) -> Economy {
  payments = table_file.read(table_text)
  Economy.new(payments, accounts.read(accounts_text, payments.names))
}

pub fn fiji() -> Economy {
  economy_of(fiji_table.utf8_lossy(), fiji_accounts.utf8_lossy())
}

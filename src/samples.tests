// Economies for the tests of several modules.
import csv
import ./accounts { Choice }
import ./economy { Economy }
import ./table_file

// The Fijian example in example/, without duty and VAT and then with them.
pub const fiji_table: Str = embed "../example/table.csv"
pub const fiji_accounts: Str = embed "../example/accounts.csv"
pub const taxed_fiji_table: Str = embed "../example/taxed-table.csv"
pub const taxed_fiji_accounts: Str = embed "../example/taxed-accounts.csv"

pub fn economy_of(table_text: Str, accounts_text: Str) -> Economy {
  payments = table_file.read(table_text)
  Economy.new(payments, accounts.read(accounts_text, payments.headings))
}

pub fn fiji() -> Economy { economy_of(fiji_table, fiji_accounts) }
pub fn taxed_fiji() -> Economy { economy_of(taxed_fiji_table, taxed_fiji_accounts) }

// With these elasticities, the Fijian example is unstable.
pub fn short_run_accounts() -> Text {
  with_elasticity(with_elasticity(fiji_accounts, [:local_or_imported], 0.0), [:export_demand], 0.5)
}

pub fn short_run_fiji() -> Economy { economy_of(fiji_table, short_run_accounts()) }

// These accounts, with each of those columns set to `elasticity` for one account, or else for all.
pub fn with_elasticity(
  accounts_text: Str,
  choices: [Choice],
  elasticity: F64,
  account: Str? = none,
) -> Text {
  var rows = csv.rows(accounts_text, ',')
  for choice in choices {
    column = rows[0].find(choice.name) else panic("the accounts have that column")
    for edit row in rows[1..] {
      if account is none or account == row[0] { row[column] = "{elasticity}" }
    }
  }

  rows.map(row => row.join(",")).join("\n")
}

// An island with duty and VAT that's small enough to write its reports out.
pub const small_taxed_table = """
  ,Farm,Hotel,Work,Homes,Gov,Saving,World,Duty,VAT
  Farm,,100,,500,60,140,200,,
  Hotel,,,,100,,,700,,
  Work,800,465,,,135,,,,
  Homes,,,1400,,50,,100,,
  Gov,24,20,,130,,,,166,141
  Saving,,,,100,230,,20,,
  World,160,160,,500,,200,,,
  Duty,16,40,,100,,10,,,
  VAT,,15,,120,6,,,,
  """

pub const small_taxed_accounts = """
  account,kind,between_goods,local_or_imported,export_demand,workers
  Farm,industry,,,4,
  Hotel,industry,,1.5,2,
  Work,labour,,,,7000
  Homes,household,0.7,2,,
  Gov,government,,,,
  Saving,savings,,0.5,,
  World,world,,,,
  Duty,duty,,,,
  VAT,vat,,,,
  """

pub fn small_taxed() -> Economy { economy_of(small_taxed_table, small_taxed_accounts) }

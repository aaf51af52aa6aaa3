// What each account in the table is, and how readily it substitutes when it buys.
import csv
import ./refusal { Refusal }
import ./sheet { Row }

// The table can have at most one account of a kind that `is_single`.
pub table Kind | is_single: Bool {
  industry     | false
  labour       | false
  capital      | false
  household    | false
  government   | true
  savings      | true
  world        | true
  duty         | true
  vat          | true
}

pub fn Kind.is_tax(self) -> Bool { @tax() is not none }

pub fn Kind.tax(self) -> Tax? {
  match self {
    :duty => Tax.duty
    :vat => Tax.vat
    else => none
  }
}

pub table Tax | kind: Kind | title: Str {
  duty        | :duty      | "duty"
  vat         | :vat       | "VAT"
}

// Each of these is a column of the file, which holds an elasticity.
pub table Choice    | meaning: Str {
  between_factors   | "how readily it substitutes among the labour and capital that it hires"
  between_goods     | "how readily it substitutes among the local goods that it buys"
  local_or_imported | "how readily it substitutes between local goods and imports"
  export_demand     | "how readily foreign buyers turn away when its price rises"
}

pub data Account {
  name: Text,
  kind: Kind,
  line: Int,
  elasticities: Map<Choice, F64>,
  workers: Int?,
}

// There are no defaults, since the answers depend so much on these numbers.
pub fn Account.elasticity(self, choice: Choice) -> F64 {
  @elasticities.get(choice) else fail @refusal("needs {choice.name}, which is {choice.meaning}")
}

pub fn Account.refusal(self, predicate: Str) -> Refusal {
  Refusal { line: @line, message: "{@name} {predicate}" }
}

// Returns an Account for each of the table's `headings`, in that order.
pub fn read(text: Str, headings: [Text]) -> List<Account> {
  file = sheet.read(text)
  check_header(file.header)
  names = without_marks(headings, file.rows.filter_map(row => cell(file.header, row, "account")))

  var found = List<Account>()
  for row in file.rows {
    account = read_account(file.header, row)
    if not names.has(account.name) { fail account.refusal("isn't in the table") }
    check_against_earlier(account, found)
    found.push(account)
  }

  names.map(name => {
    copy found.first_where(account => account.name == name)
      else fail Refusal { message: "{name} is in the table, but has no row here" }
  })
}

// A table that the program printed may have apostrophes in its names, to protect a spreadsheet. But
// an account's own name may have them too, so only the `listed` names can tell which are marks.
// Shorter headings choose first: beside +a, '+a is itself, but beside ''+a alone it stands for +a.
fn without_marks(headings: [Text], listed: [Str]) -> List<Text> {
  var names = copy headings
  for at in List.filled_by(names.size, at => at).sorted_by(at => headings[at].size) {
    plain = csv.unescape_formula(headings[at])
    if listed.has(plain) and not names.has(plain) { names[at] = plain }
  }

  names
}

fn check_header(header: Row) {
  var known: List<Str> = ["account", "kind"]
  for choice in Choice.all { known.push(choice.name) }
  known.push("workers")

  for at, title in header.cells {
    if not known.has(title) {
      fail header.refusal("\"{title}\" isn't a column. The columns are {known.join(", ")}")
    }

    if header.cells[..at].has(title) { fail header.refusal("there are two {title} columns") }
  }

  for title in ["account", "kind"] {
    if not header.cells.has(title) { fail header.refusal("there is no {title} column") }
  }
}

// A blank cell and a column that's left out both give none.
fn cell(header: Row, row: Row, title: Str) -> Str? {
  text = row.cells[try header.cells.find(title)]
  if text.is_empty() { none } else { text }
}

fn read_account(header: Row, row: Row) -> Account {
  name = cell(header, row, "account") else fail row.refusal("this row has no account")
  kind = Kind.from_name(cell(header, row, "kind") else "") else {
    kinds = Kind.all.map(each => each.name).join(", ")
    fail row.refusal("the kind of {name} has to be one of {kinds}")
  }

  var account = Account { name, kind, line: row.line, elasticities: Map(), workers: none }
  for choice in Choice.all {
    text = cell(header, row, choice.name) else continue
    account.elasticities[choice] = read_elasticity(text)
      else fail account.refusal("has \"{text}\" for {choice.name}, which takes a number from 0 up")
  }

  if cell(header, row, "workers") is some(text) {
    if kind is not :labour | :household {
      fail account.refusal("has workers, but isn't a labour or household account")
    }

    account.workers = read_workers(text)
      else fail account.refusal("has \"{text}\" for workers, which takes a whole number from 1 up")
  }

  account
}

fn read_elasticity(text: Str) -> F64? {
  if text.to_float() is some(number) and number.is_finite() and number >= 0.0 {
    number
  } else {
    none
  }
}

fn read_workers(text: Str) -> Int? {
  if text.to_int() is some(count) and count >= 1 { count } else { none }
}

fn check_against_earlier(account: Account, earlier: [Account]) {
  for other in earlier {
    if other.name == account.name { fail account.refusal("has two rows") }
    if other.kind == account.kind and account.kind.is_single {
      fail account.refusal("is a second {account.kind.name} account. Merge it with {other.name}")
    }
  }
}

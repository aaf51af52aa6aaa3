// The table of who pays whom, which economists call a social accounting matrix.

// cells[payee][payer] is a payment, so an account's row is its receipts and its column is what it
// pays.
//
// The headings are as the file spells them, so they may have a spreadsheet's marks. They're only
// for finding each account's row in the accounts file, and for mistakes in the table. To print an
// account's name, use `Economy.names`.
pub type Table { pub readonly headings: List<Text>, pub readonly cells: List<List<Int>> }
  claim is_square(@cells, @headings.size)
  claim every account in 0..@headings.size { is_balanced(@cells, account) }

pub data Imbalance { account: Size, receipts: i128, payments: i128 }
pub data Unbalanced { accounts: List<Imbalance> }

spec fn is_square(cells: [List<Int>], size: Int) -> Bool {
  cells.size == size and every row in cells { row.size == size }
}

spec fn row_sum(cells: [List<Int>], account: Int) -> Int {
  if 0 <= account < cells.size { cells[account].sum() } else { 0 }
}

spec fn column_sum(cells: [List<Int>], account: Int) -> Int {
  cells.sum(row => row.get(account) else 0)
}

spec fn is_balanced(cells: [List<Int>], account: Int) -> Bool {
  row_sum(cells, account) == column_sum(cells, account)
}

// Totals are i128s, since a total of Ints may not fit in one.
fn total_receipts(cells: [List<Int>], account: Size) -> i128 {
  claim result == row_sum(cells, account)

  var total: i128 = 0
  for amount in cells[account] { total += amount }

  total
}

fn total_payments(cells: [List<Int>], account: Size) -> i128 {
  claim result == column_sum(cells, account)

  var total: i128 = 0
  for row in cells { total += row[account] }

  total
}

fn imbalances(cells: [List<Int>]) -> List<Imbalance> {
  claim result.is_empty() == every account in 0..cells.size { is_balanced(cells, account) }
  claim every gap in result { is_true_imbalance(cells, gap) }

  var found = List<Imbalance>()
  for account in 0..cells.size {
    receipts = total_receipts(cells, account)
    payments = total_payments(cells, account)
    if receipts != payments { found.push(Imbalance { account, receipts, payments }) }
  }

  found
}

spec fn is_true_imbalance(cells: [List<Int>], gap: Imbalance) -> Bool {
  gap.receipts == row_sum(cells, gap.account)
    and gap.payments == column_sum(cells, gap.account)
    and gap.receipts != gap.payments
}

pub fn Table.new(headings: [Text], cells: [List<Int>]) -> Table {
  require cells.size == headings.size, every row in cells { row.size == headings.size }

  claim succeeds == every account in 0..headings.size { is_balanced(cells, account) }
  claim if succeeds { result.headings == headings and result.cells == cells }

  accounts = imbalances(cells)
  if not accounts.is_empty() { fail Unbalanced { accounts } }
  Table { headings: copy headings, cells: copy cells }
}

pub fn Table.size(self) -> Size { @headings.size }

// What the account receives, which is also what it pays.
pub fn Table.total(self, account: Size) -> i128 { total_receipts(@cells, account) }

// The larger of an account's receipts and its payments, with their signs ignored.
pub fn Table.gross(self, account: Size) -> F64 {
  max(@cells[account].sum(cell => F64(cell).abs()), @cells.sum(row => F64(row[account]).abs()))
}

pub fn Imbalance.describe(self, headings: [Text]) -> Text {
  receipts = "{@receipts}".with_commas()
  payments = "{@payments}".with_commas()
  gap = "{(@receipts - @payments).abs()}".with_commas()
  "{headings[@account]} receives {receipts} but pays {payments}, a gap of {gap}"
}

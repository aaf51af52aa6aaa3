import random

fn rounded(cells: List<List<F64>>) -> List<List<F64>> {
  round_table(cells) else panic("the table should have been rounded")
}

test "each payment goes to its nearest, if the table then balances" {
  expect rounded([[0.7, 2.4, -1.6], [2.4, 0.0, 0.2], [-1.6, 0.2, 9.0]])
    == [[1.0, 2.0, -2.0], [2.0, 0.0, 0.0], [-2.0, 0.0, 9.0]]
}

// The first account pays the second, which pays it back through each of the others.
fn split(parts: [F64]) -> List<List<F64>> {
  var cells = List.filled(parts.size + 2, List.filled(parts.size + 2, 0.0))
  cells[1][0] = parts.sum()
  for at, part in parts { (cells[at + 2][1], cells[0][at + 2]) = (part, part) }

  cells
}

test "otherwise the payments that lose least by it go the far way" {
  sign = each(1.0, -1.0)
  expect rounded(split([10.45 * sign, 20.3 * sign])) == split([11.0 * sign, 20.0 * sign])
  expect rounded(split([10.25 * sign, 20.3 * sign])) == split([10.0 * sign, 20.0 * sign])
}

test "a payment that's all but whole stays put, even where moving it would be the least change" {
  var cells = split([10.2, 20.2, 30.2, 40.2, 50.2])
  cells[1][0] = 151.0 + each(0.0, 1e-12, -1e-12)
  expect rounded(cells)[1][0] == 151.0
}

test "the solver's noise doesn't settle a tie" {
  noisy = [10.3 + each(0.0, 1e-12), 10.3 + each(0.0, 1e-12), 10.3 + each(0.0, 1e-12), 0.1]
  expect rounded(split(noisy)) == rounded(split([10.3, 10.3, 10.3, 0.1]))
}

test "a table that no rounding balances has none" {
  expect round_table([[0.0, 3.5], [5.5, 0.0]]) is none
}

test "a large table balances exactly if it can, though it's allowed not to" {
  expect rounded(split([1e12 + 0.45, 2e12 + 0.3])) == split([1e12 + 1.0, 2e12])
}

// The same table with one more account, which trades with the first and is left `gap` short.
fn with_giant(take cells: List<List<F64>>, amount: F64, gap: F64) -> List<List<F64>> {
  last = cells.size
  var found = with_empty_account(cells, last)
  (found[0][last], found[last][0]) = (amount + gap, amount)
  found
}

test "where giant accounts can't balance exactly, small ones still do" {
  amount = each(1e12, 1e19, 1e300)
  gap = (amount * each(1e-10, -1e-10)).round()
  expect rounded(with_giant(split([10.45, 20.3]), amount, gap))
    == with_giant(split([11.0, 20.0]), amount, gap)
}

test "an account may be out by one part in a billion, and no more" {
  expect round_table([[0.0, 3e9], [3e9 - 3.0, 0.0]]) is not none
  expect round_table([[0.0, 3e9], [3e9 - 4.0, 0.0]]) is none
  expect rounded([[0.0, 3e9], [3e9 - 3.9, 0.0]]) == [[0.0, 3e9], [3e9 - 3.0, 0.0]]
}

fn passes_check(wholes: List<List<F64>>) -> Bool { is_in_balance(table_as_printed(wholes)) }

test "the last check refuses an account that's out, however small it is beside the rest" {
  expect passes_check([[0.0, 3e9], [3e9 - 3.0, 0.0]])
  expect not passes_check([[0.0, 3e9], [3e9 - each(4.0, -4.0), 0.0]])

  var cells = with_giant(split([11.0, 20.0]), 1e19, 0.0)
  expect passes_check(cells)
  cells[0][3] += each(1.0, -1.0)
  expect not passes_check(cells)
}

test "payments are added up as they're printed" {
  // As floats these are out by millions. As printed they balance, so the fractions have to.
  var cells = with_empty_account(with_empty_account(split([10.45, 20.3]), 4), 4)
  (cells[4][0], cells[0][4], cells[5][4], cells[0][5]) = (3e23, 1e23, 2e23, 2e23)
  expect surpluses(rounded(cells)).all(units => units.is_zero())
  expect rounded(cells)[2][1] == 11.0
}

// Money goes round a few circles, in eighths, so the table balances exactly and has many ties.
fn in_eighths(seed: u32, size: Size) -> List<List<F64>> {
  var rng = random.new(seed), cells = List.filled(size, List.filled(size, 0.0))
  for _ in 0..size + 2 {
    var stops = List.filled_by(size, at => at)
    rng.shuffle(edit stops)
    stops.truncate(1 + rng.below(size))
    amount = F64(rng.below(60) - 20) / 8.0
    for at, payer in stops { cells[stops[(at + 1) % stops.size]][payer] += amount }
  }

  cells
}

fn is_exact(cells: [List<F64>]) -> Bool {
  List.filled_by(cells.size, at => cells[at].sum() - cells.sum(row => row[at])).all(x => x == 0.0)
}

fn distance(cells: [List<F64>], wholes: [List<F64>]) -> F64 {
  var total = 0.0
  for payee, row in cells {
    for payer, amount in row { total += (wholes[payee][payer] - amount).abs() }
  }

  total
}

// Tries both ways for each payment from the `next`th on.
fn least_distance(cells: [List<F64>], edit tried: List<List<F64>>, next: Int = 0) -> F64 {
  if next == cells.size * cells.size {
    return if is_exact(tried) { distance(cells, tried) } else { F64.infinity() }
  }

  (payee, payer) = (next / cells.size, next % cells.size)
  var least = F64.infinity(), whole = cells[payee][payer].floor()
  while whole < cells[payee][payer] + 1.0 {
    tried[payee][payer] = whole
    least = min(least, least_distance(cells, edit tried, next + 1))
    whole += 1.0
  }

  least
}

test "no balanced rounding is nearer" (seed: u32) {
  cells = in_eighths(seed, 4)
  var tried = copy cells
  expect distance(cells, rounded(cells)) == least_distance(cells, edit tried)
}

test "every payment moves by less than a unit, and every account balances" (seed: u32) {
  cells = in_eighths(seed, 1 + Int(seed) % 30)
  wholes = rounded(cells)
  expect is_exact(wholes)
  for payee, row in wholes {
    for payer, whole in row {
      expect whole == whole.round() and (whole - cells[payee][payer]).abs() < 1.0
    }
  }
}

fn with_empty_account(take cells: List<List<F64>>, at: Int) -> List<List<F64>> {
  for edit row in cells { row.insert(at, 0.0) }
  cells.insert(at, List.filled(cells.size + 1, 0.0))
  cells
}

test "an account with no payments doesn't settle a tie" (seed: u32) {
  (cells, at) = (in_eighths(seed, 12), Int(seed) % 13)
  expect rounded(with_empty_account(cells, at)) == with_empty_account(rounded(cells), at)
}

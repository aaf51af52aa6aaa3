// Rounds a table of payments to whole numbers, so that its accounts still balance. Statisticians
// call this controlled rounding.
//
// With every payment at its nearest, some accounts have a surplus and others a shortfall. Rounding
// a payment the far way instead carries one unit between its two accounts. So the payments to round
// that way are the cheapest flow from the surpluses to the shortfalls.
import big { Integer }
import graph { Network }

// Distances are counted in millionths of a unit, so that the solver's noise doesn't settle a tie.
const millionths = 1e6

// cells[payee][payer] is a payment. Every account balances exactly if it can. But from 14 digits
// on, the payments themselves may be out by whole units, and an account is then allowed the one
// part in a billion that it has in any answer. Returns none if even that can't be done.
pub fn round_table(cells: [List<F64>]) -> List<List<F64>>? {
  claim if result is some(found) {
    is_rounding_of(cells, found) and is_in_balance(table_as_printed(found))
  }

  surplus = surpluses(cells.map(row => row.map(amount => amount.round())))
  is_far = try (payments_to_round_far(cells, surplus, List.filled(cells.size, Integer.from_int(0)))
    else payments_to_round_far(cells, surplus, allowances(cells)))

  wholes = List.filled_by(cells.size, payee => List.filled_by(cells[payee].size, payer => {
    round_payment(cells[payee][payer], is_far[payee][payer])
  }))

  if is_in_balance(table_as_printed(wholes)) { wholes } else { none }
}

// Each cell is the whole number at or just below its payment, or the one at or just above.
spec fn is_rounding_of(cells: [List<F64>], wholes: [List<F64>]) -> Bool {
  wholes.size == cells.size and every payee, row in cells {
    wholes[payee].size == row.size and every payer, amount in row {
      identical(wholes[payee][payer], amount.floor())
        or identical(wholes[payee][payer], amount.ceil())
    }
  }
}

// An account's receipts and payments differ by at most a billionth of the larger, with signs
// ignored.
spec fn balances(numbers: [List<Integer>], account: Int) -> Bool {
  if not 0 <= account < numbers.size { return false }

  receipts = numbers[account]
  received = receipts.sum(number => number.value())
  paid = numbers.sum(row => value_at(row, account))
  gross_received = receipts.sum(number => number.value().abs())
  gross_paid = numbers.sum(row => value_at(row, account).abs())
  (received - paid).abs() * 1_000_000_000 <= max(gross_received, gross_paid)
}

spec fn value_at(row: [Integer], at: Int) -> Int {
  if 0 <= at < row.size { row[at].value() } else { 0 }
}

// This adds the table up afresh, so that a slip in the search can't get past it too.
fn is_in_balance(numbers: [List<Integer>]) -> Bool {
  claim result == every account in 0..numbers.size { balances(numbers, account) }

  for account in 0..numbers.size {
    if not is_account_in_balance(numbers, account) { return false }
  }

  true
}

fn is_account_in_balance(numbers: [List<Integer>], account: Size) -> Bool {
  claim result == balances(numbers, account)

  var received = Integer.from_int(0), gross_received = Integer.from_int(0)
  for at, number in numbers[account] {
    invariant received.value() == numbers[account][..at].sum(each => each.value())
    invariant gross_received.value() == numbers[account][..at].sum(each => each.value().abs())

    (received, gross_received) = (received.add(number), gross_received.add(number.abs()))
  }

  var paid = Integer.from_int(0), gross_paid = Integer.from_int(0)
  for at, row in numbers {
    invariant paid.value() == numbers[..at].sum(each => value_at(each, account))
    invariant gross_paid.value() == numbers[..at].sum(each => value_at(each, account).abs())

    (paid, gross_paid) = (paid.add(row[account]), gross_paid.add(row[account].abs()))
  }

  magnified = received.sub(paid).abs().mul_int(1_000_000_000)
  magnified.compare(gross_received) <= 0 or magnified.compare(gross_paid) <= 0
}

fn round_payment(amount: F64, is_far: Bool) -> F64 {
  if goes_up(amount) != is_far { amount.ceil() } else { amount.floor() }
}

// Whether the nearest whole number is above it.
fn goes_up(amount: F64) -> Bool { amount.round() > amount }

// How much farther a payment moves if it's rounded the far way. One that's all but whole never is,
// since it may be a fixed amount, or a tax that has all but ended.
fn cost_of_far(amount: F64) -> u32? {
  to_nearest = ((amount - amount.round()).abs() * millionths).round()
  if to_nearest == 0.0 { return none }

  // The 1 keeps even a half from being moved for nothing.
  u32((1.0 + millionths - 2.0 * to_nearest).to_int() else panic("a payment is finite"))
}

// The number that a whole amount is printed as. Above 2^53 that's the float's first digits and then
// zeros, which is what a reader would add up.
fn as_printed(whole: F64) -> Integer {
  Integer.parse_decimal(whole.without_exponent()) else panic("the amount is whole")
}

fn table_as_printed(wholes: [List<F64>]) -> List<List<Integer>> {
  wholes.map(row => row.map(whole => as_printed(whole)))
}

// What each account receives, less what it pays.
fn surpluses(wholes: [List<F64>]) -> List<Integer> {
  var found = List.filled(wholes.size, Integer.from_int(0))
  for payee, row in wholes {
    for payer, whole in row {
      amount = as_printed(whole)
      found[payee] = found[payee].add(amount)
      found[payer] = found[payer].sub(amount)
    }
  }

  found
}

// A billionth of each account's receipts or its payments, whichever are larger with their signs
// ignored. Fractions are left out, so that it's allowed whichever way they're rounded.
fn allowances(cells: [List<F64>]) -> List<Integer> {
  var received = List.filled(cells.size, Integer.from_int(0)), paid = copy received
  for payee, row in cells {
    for payer, amount in row {
      least = as_printed(amount.abs().floor())
      received[payee] = received[payee].add(least)
      paid[payer] = paid[payer].add(least)
    }
  }

  List.filled_by(cells.size, at => {
    size = if received[at].compare(paid[at]) > 0 { received[at] } else { paid[at] }
    size.div_rounded(Integer.from_int(1_000_000_000), :floor) else panic("a billion isn't zero")
  })
}

// The ways that units can be carried from one account to another.
type Routes { ends: List<(Int, Int)> = [], capacities: List<u32> = [], costs: List<u32> = [] }

fn Routes.add(edit self, from: Int, to: Int, capacity: Int, cost: u32 = 0) {
  @ends.push((from, to))
  @capacities.push(u32(capacity))
  @costs.push(cost)
}

// Returns a table that's true for each payment to round the far way, so that no account is out by
// more than it's `allowed`.
fn payments_to_round_far(
  cells: [List<F64>],
  surplus: [Integer],
  allowed: [Integer],
) -> List<List<Bool>>? {
  var routes = Routes {}, movable = List<(Int, Int)>()
  for payee, row in cells {
    for payer, amount in row {
      if payee == payer { continue }
      cost = cost_of_far(amount) else continue
      (from, to) = if goes_up(amount) { (payee, payer) } else { (payer, payee) }
      routes.add(from, to, 1, cost)
      movable.push((payee, payer))
    }
  }

  // An account has to pass on the part of its surplus that it isn't allowed. Through a pool, at no
  // cost, it can pass on more than that or less.
  (pool, reach) = (cells.size, 2 * cells.size)
  var to_pass_on = List<Int>()
  for at, units in surplus {
    (least, most) = (capped(units.sub(allowed[at]), reach), capped(units.add(allowed[at]), reach))
    excess = min(max(least, 0), most)
    routes.add(pool, at, most - excess)
    routes.add(at, pool, excess - least)
    to_pass_on.push(excess)
  }

  to_pass_on.push(-to_pass_on.sum())
  carried = try cheapest_flow(routes, to_pass_on)
  var is_far = List.filled(cells.size, List.filled(cells.size, false))
  for route, (payee, payer) in movable { is_far[payee][payer] = carried[route] > 0 }

  is_far
}

// An account's row and column can't carry as many as `reach` units, so more is just the same.
fn capped(units: Integer, reach: Int) -> Int {
  (units.to_int() else (units.sign() * reach)).clamp(-reach, reach)
}

// Returns what each route carries, if every surplus can be moved to a shortfall. They add up to
// zero.
fn cheapest_flow(take routes: Routes, surplus: [Int]) -> List<u32>? {
  (source, sink) = (surplus.size, surplus.size + 1)
  for at, units in surplus {
    if units > 0 { routes.add(source, at, units) }
    if units < 0 { routes.add(at, sink, -units) }
  }

  network = Network.from_edges(surplus.size + 2, routes.ends) else panic("routes join accounts")
  needed = surplus.sum(units => max(units, 0))

  // This is far quicker than finding the cheapest flow, only to learn that it falls short.
  if network.max_flow(source, sink, routes.capacities).total < needed { return none }
  network.min_cost_flow(source, sink, routes.capacities, routes.costs, needed).edge_flows
}

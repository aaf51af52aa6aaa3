// The figures that a report should have, worked out from the plain model.
import ./accounts { Kind }
import ./plain_model { Plain }
import ./report { Unit }

// The name is a section, a row and a measure, as in "Output/Farming/price".
pub data Entry { name: Text, level: F64, unit: Unit }

fn money(name: Str, level: F64) -> Entry { Entry { name, level, unit: :money } }
fn index(name: Str, level: F64) -> Entry { Entry { name, level, unit: :index } }

fn work(plain: Plain, name: Str, level: F64) -> Entry {
  is_counted = workers(plain).any(at => plain.sketch.members[at].workers is not none)
  Entry { name, level, unit: if is_counted { :people } else { :money } }
}

fn workers(plain: Plain) -> List<Int> {
  plain.sketch.of_kind([:labour, :household]).filter(at => plain.base_earnings(at) > 0.0)
}

fn exporters(plain: Plain) -> List<Int> {
  plain.sketch.of_kind([:industry]).filter(at => plain.base_from(:world, at) > 0.0)
}

fn importers(plain: Plain) -> List<Int> {
  plain.everyone().filter(at => plain.is_buyer(at) and plain.base_to(at, :world) > 0.0)
}

fn has(plain: Plain, kind: Kind) -> Bool { not plain.sketch.of_kind([kind]).is_empty() }

fn imports(plain: Plain, buyer: Int) -> F64 {
  plain.sketch.of_kind([:world]).sum(world => plain.bought(buyer).get(world) else 0.0)
}

fn spending(plain: Plain, kind: Kind) -> F64 {
  plain.sketch.of_kind([kind]).sum(at => plain.bought(at).values().sum() + plain.real_taxes(at))
}

// The program adds up what's spent. This adds up what's made, less the goods used in making it,
// plus the work and capital that other accounts hire for themselves, and the duty and VAT they pay.
fn gdp(plain: Plain) -> F64 {
  var total = 0.0
  for buyer in plain.everyone() {
    is_industry = plain.kind(buyer) == :industry
    total += if is_industry { plain.level("output", buyer) } else { plain.real_taxes(buyer) }
    for seller, amount in plain.bought(buyer) {
      if is_industry and not plain.hires(buyer, seller) { total -= amount }
      if not is_industry and plain.hires(buyer, seller) { total += amount }
    }
  }

  total
}

fn trade(plain: Plain) -> List<Entry> {
  exports = exporters(plain).sum(at => plain.level("exports", at))
  earned = exporters(plain).sum(at => plain.level("exports", at) * plain.level("price", at))
  spent = importers(plain).sum(at => imports(plain, at) * plain.level("import_price", at))
  [
    money("Exports", exports),
    money("Imports", importers(plain).sum(at => imports(plain, at))),
    money("Trade balance", earned / plain.whole("exchange_rate") - spent),
    index("Exchange rate", plain.whole("exchange_rate")),
  ]
}

fn whole_economy(plain: Plain) -> List<Entry> {
  var rows: List<Entry> = [
    money("Real GDP", gdp(plain)),
    money("Household consumption", spending(plain, :household)),
  ]

  if has(plain, :government) {
    rows.push(money("Government purchases", spending(plain, :government)))
  }

  if has(plain, :savings) {
    from_stocks =
      plain.sketch.of_kind([:industry]).sum(at => max(-plain.base_from(:savings, at), 0.0))
    rows.push(money("Investment", spending(plain, :savings) - from_stocks))
  }

  if has(plain, :world) { rows.extend(trade(plain)) }
  rows.push(index("Consumer prices", plain.whole("consumer_prices")))
  rows.push(work(plain, "Jobs", workers(plain).sum(at => plain.level("jobs", at))))
  for at in plain.sketch.of_kind([:government]) {
    if has(plain, :savings) {
      rows.push(money("Government saving", plain.level("saving", at)))
    }
  }

  rows.map(row => Entry { ..row, name: "Whole economy/{row.name}/level" })
}

fn jobs(plain: Plain) -> List<Entry> {
  var rows = List<Entry>()
  for at in workers(plain) {
    wage = plain.level("wage", at)
    rows.push(work(plain, "Jobs/{plain.name(at)}/jobs", plain.level("jobs", at)))
    rows.push(index("Jobs/{plain.name(at)}/wage", wage))
    rows.push(index("Jobs/{plain.name(at)}/real wage", wage / plain.whole("consumer_prices")))
  }

  for at in plain.everyone() {
    hired = workers(plain).filter(seller => plain.hires(at, seller))
    if hired.is_empty() { continue }
    bought = plain.bought(at)
    count = hired.sum(seller => (bought.get(seller) else 0.0) / plain.unit_of_hire(seller))
    rows.push(work(plain, "Jobs by employer/{plain.name(at)}/jobs", count))
  }

  rows
}

// Every section but Scenario, in the report's order.
pub fn entries(plain: Plain) -> List<Entry> {
  var rows = whole_economy(plain)
  for at in plain.sketch.of_kind([:industry]) {
    rows.push(money("Output/{plain.name(at)}/output", plain.level("output", at)))
    rows.push(index("Output/{plain.name(at)}/price", plain.level("price", at)))
  }

  rows.extend(jobs(plain))
  for at in plain.sketch.of_kind([:capital]) {
    rows.push(money("Capital/{plain.name(at)}/stock", plain.level("stock", at)))
    rows.push(index("Capital/{plain.name(at)}/rent", plain.level("rent", at)))
  }

  for at in exporters(plain) {
    rows.push(money("Exports/{plain.name(at)}/exports", plain.level("exports", at)))
  }

  for at in importers(plain) {
    rows.push(money("Imports by buyer/{plain.name(at)}/imports", imports(plain, at)))
  }

  for at in plain.sketch.of_kind([:household]) {
    (row, cost) = ("Purchasing power/{plain.name(at)}", plain.basket(at).price)
    rows.push(money("{row}/purchasing power", plain.after_tax(at) / cost))
    rows.push(money("{row}/income after tax", plain.after_tax(at)))
    rows.push(index("{row}/cost of living", cost))
  }

  for at in plain.sketch.of_kind([:duty, :vat]) {
    receipts = plain.everyone().sum(buyer => plain.payment(buyer, at))
    rows.push(money("Revenue/{plain.name(at)}/revenue", receipts / plain.whole("consumer_prices")))
  }

  rows
}

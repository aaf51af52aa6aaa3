// The model's quantities, each of which is either fixed or solved for.
import ./accounts { Tax }
import ./economy { Actor, Economy }

// A positive quantity moves by ratios, and so never reaches zero. The others move by differences.
pub type Form = positive | signed | rate

// A quantity that `is_nominal` is counted in the local money of the day. Other amounts are at the
// base year's prices, or in foreign money.
pub table Measure | form: Form | is_nominal: Bool {
  price           | :positive  | true
  output          | :positive  | false
  productivity    | :positive  | false
  exports         | :positive  | false
  demand          | :positive  | false
  import_price    | :positive  | false
  wage            | :positive  | true
  real_wage       | :positive  | false
  jobs            | :positive  | false
  rent            | :positive  | true
  stock           | :positive  | false
  income          | :positive  | true
  purchases       | :positive  | false
  tax_rate        | :rate      | false
  saving_rate     | :rate      | false
  saving          | :signed    | false
  transfers       | :signed    | false
  inflow          | :signed    | false
  exchange_rate   | :positive  | true
  consumer_prices | :positive  | true
  duty_rate       | :rate      | false
  duty_scale      | :signed    | false
  vat_rate        | :rate      | false
  vat_scale       | :signed    | false
}

pub table rate_of(tax: Tax) -> Measure {
  :duty => :duty_rate
  :vat  => :vat_rate
}

pub table scale_of(tax: Tax) -> Measure {
  :duty => :duty_scale
  :vat  => :vat_scale
}

// The account is none for a quantity of the whole economy.
pub data Key { measure: Measure, account: Size? }

pub data Quantity {
  key: Key,
  name: Text,  // As a scenario writes it.
  base: F64,
  scale: F64 = 1.0,  // A large difference, for a quantity that moves by differences.
  is_fixed_by_default: Bool,
}

// A tax that a buyer can be charged, and the positions of the two quantities whose product is the
// rate charged.
pub data Charge { tax: Tax, buyer: Size, rate: Size, scale: Size }

// A list of levels has one for each of `all`, in the same order.
pub type Quantities {
  pub readonly all: List<Quantity> = [],
  pub readonly charges: List<Charge> = [],
  positions: Map<Key, Size> = Map(),
}

type Default = fixed | free

pub fn Quantities.new(economy: Economy) -> Quantities {
  var found = Quantities {}
  for at, actor in economy.actors {
    match actor.account.kind {
      :industry => found.add_seller(economy, at)
      :labour | :capital => found.add(economy, at, :income, actor.total, :free)
      :household => found.add(economy, at, :income, actor.total, :free)
      :government | :savings | :world | :duty | :vat => {}
    }

    if actor.earned > 0.0 { found.add_factor(economy, at) }
    found.add_buyer(economy, at)
    found.add_flows(economy, at)
  }

  // One price has to be fixed, since only relative prices matter.
  is_open = economy.find_kind(:world) is not none
  if is_open { found.add(economy, none, :exchange_rate, 1.0, :fixed) }
  found.add(economy, none, :consumer_prices, 1.0, if is_open { :free } else { :fixed })
  for tax in Tax.all { found.add_tax(economy, tax) }
  found.free_budget_item(economy)
  found
}

pub fn Quantities.find(self, measure: Measure, account: Size?) -> Size? {
  @positions.get(Key { measure, account })
}

pub fn Quantities.base_levels(self) -> List<F64> { @all.map(quantity => quantity.base) }

fn Quantities.add(
  edit self,
  economy: Economy,
  account: Size?,
  measure: Measure,
  base: F64,
  default: Default,
) {
  key = Key { measure, account }
  var quantity = Quantity { key, name: measure.name, base, is_fixed_by_default: default == :fixed }
  if account is some(at) {
    quantity.name += "({economy.actors[at].account.name})"
    if measure.form == :signed { quantity.scale = economy.payments.gross(at) }
  }

  @positions[key] = @all.size
  @all.push(quantity)
}

fn Quantities.add_seller(edit self, economy: Economy, at: Size) {
  @add(economy, at, :price, 1.0, :free)
  @add(economy, at, :output, economy.actors[at].total, :free)
  @add(economy, at, :productivity, 1.0, :fixed)
}

fn Quantities.add_factor(edit self, economy: Economy, at: Size) {
  actor = economy.actors[at]
  if actor.sells_work() {
    @add(economy, at, :wage, 1.0, :free)
    @add(economy, at, :real_wage, 1.0, :free)
    @add(
      economy,
      at,
      :jobs,
      actor.account.workers.map(count => F64(count)) else actor.earned,
      :fixed,
    )
  } else {
    @add(economy, at, :rent, 1.0, :free)
    @add(economy, at, :stock, actor.earned, :fixed)
  }
}

fn Quantities.add_buyer(edit self, economy: Economy, at: Size) {
  actor = economy.actors[at]
  basket = actor.basket else return
  if actor.account.kind is :household | :government | :savings {
    default: Default = if actor.account.kind == :government { :fixed } else { :free }
    @add(economy, at, :purchases, basket.base.total(), default)
  }

  if basket.base.imports is not none { @add(economy, at, :import_price, 1.0, :fixed) }
}

fn Quantities.add_flows(edit self, economy: Economy, at: Size) {
  actor = economy.actors[at]
  for flow in actor.flows {
    match flow.rule {
      :sales_tax | :income_tax => @add(economy, at, :tax_rate, flow.amount / actor.total, :fixed)
      :household_saving => @add(economy, at, :saving_rate, flow.amount / actor.after_tax(), :fixed)
      :government_saving => @add(economy, at, :saving, flow.amount, :fixed)
      :transfer => @add(economy, flow.payee, :transfers, flow.amount, :fixed)
      :inflow => @add(economy, flow.payee, :inflow, flow.amount, :fixed)
      :export => {
        @add(economy, flow.payee, :exports, flow.amount, :free)
        @add(economy, flow.payee, :demand, flow.amount, :fixed)
      }
      :from_stocks | :payout | :gift => {}
    }
  }
}

fn Quantities.add_tax(edit self, economy: Economy, tax: Tax) {
  if economy.find_kind(tax.kind) is none { return }
  var rates = List<(Size, Size)>()
  for buyer, actor in economy.actors {
    if actor.basket is some(basket) and basket.base.taxable(tax) > 0.0 {
      rates.push((buyer, @all.size))
      @add(economy, buyer, rate_of(tax), basket.base.rate(tax), :fixed)
    }
  }

  for (buyer, rate) in rates { @charges.push(Charge { tax, buyer, rate, scale: @all.size }) }
  @add(economy, none, scale_of(tax), 1.0, :fixed)
}

// Something has to give when the government's receipts change. That's its saving, or else its
// purchases, or else the largest of its transfers.
fn Quantities.free_budget_item(edit self, economy: Economy) {
  government = economy.find_kind(:government) else return
  item = @find(:saving, government) else @find(:purchases, government) else {
    largest = economy.actors[government].flows.max_by(flow => flow.amount)
    @find(:transfers, largest?.payee) else panic("every economy has a household")
  }

  @all[item].is_fixed_by_default = false
}

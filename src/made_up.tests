// Made-up economies of many shapes, and scenarios for them, for the tests of several modules.
import random { Rng }
import ./accounts { Choice, Kind }
import ./economy { Economy }
import ./quantities { Measure, Quantities }
import ./samples

pub data Member { name: Text, kind: Kind, elasticities: Map<Choice, F64>, workers: Int? }

// What a user's two files say. cells[payee][payer] is a payment.
pub data Sketch { members: List<Member>, cells: List<List<Int>> }

// It has no payments yet.
fn Sketch.new(members: [Member]) -> Sketch {
  Sketch { members: copy members, cells: List.filled(members.size, List.filled(members.size, 0)) }
}

// A test uses one seed for several things. Each draws from a stream of its own, or a shock would
// repeat the very choices that made its economy.
pub type Stream = economy | shock | extra_circle | taxes | variation

// A seed has 32 bits, so the stream goes in the bits above them.
pub fn rng_for(seed: u32, stream: Stream) -> Rng {
  random.new(u64(seed) + (u64(Int(stream)) << 32))
}

// Money goes round in circles, so the table balances. In a circle, I and J are industries, E and F
// are labour or capital, H and K are households, and G, S and W are the government, savings and the
// world. Each pays the next. A small letter gets its money by a negative payment the other way.
const government_circles: List<Text> = ["GIFH", "GFH", "GH", "GSIFH", "gIFHS"]

const other_circles: List<Text> = [
  "IJ", "IH", "IG", "IW", "HK", "HW", "GH", "GW", "SW", "GIFH", "SIFH", "WIFH", "GFH", "SFH", "WFH",
  "IFW", "IFG", "IFS", "GSIFH", "IFEH",
]

// A subsidy, a sale from stocks, three kinds of borrowing, a tax credit, a gift sent abroad and
// earnings from abroad.
const negative_circles: List<Text> = [
  "iFHG", "sJFHI", "gIFHS", "hIFKS", "wIFHS", "hIFKG", "wIFH", "fHW",
]

// The same seed gives the same economy.
pub fn sketch(seed: u32) -> Sketch {
  var rng = rng_for(seed, :economy)
  members = members_of(edit rng)
  var made = Sketch.new(members)
  for industry in made.of_kind([:industry]) {
    for factor in made.of_kind([:labour, :capital]) {
      for household in made.of_kind([:household]) {
        made.send_round("IFH", [industry, factor, household], rng.between(20, 400))
      }
    }
  }

  for circle in ["SIFH", "WIFH"] { made.add_circle(edit rng, circle) }
  has_savings = not made.of_kind([:savings]).is_empty()
  made.add_circle(
    edit rng,
    pick(edit rng, government_circles.filter(circle => has_savings or not circle.has('S'))),
  )

  for _ in 0..rng.below(12) { made.add_circle(edit rng, pick(edit rng, other_circles)) }
  for _ in 0..rng.below(4) { made.add_circle(edit rng, pick(edit rng, negative_circles)) }
  made
}

// The same economy, but one more circle carries up to 300 times `factor`.
pub fn lopsided(seed: u32, factor: Int) -> Sketch {
  var made = sketch(seed), rng = rng_for(seed, :extra_circle)
  made.add_circle(edit rng, pick(edit rng, other_circles), factor)
  made
}

const passing_circles: List<Text> = ["GH", "IGH", "GSIFH", "gHS", "wHS", "wGS", "wGH"]

// An economy whose government and world neither buy nor sell. The world pays the government.
pub fn passing_on(seed: u32) -> Sketch {
  var rng = rng_for(seed, :economy)
  var kinds: List<Kind> = [
    :industry,
    :industry,
    :labour,
    :household,
    :household,
    :government,
    :savings,
    :world,
  ]
  rng.shuffle(edit kinds)
  members = List.filled_by(kinds.size, at => Member {
    name: "{kinds[at].name} {at}",
    kind: kinds[at],
    elasticities: Map.of(Choice.all, choice => (choice, 2.0)),
    workers: none,
  })

  var made = Sketch.new(members)
  for industry in made.of_kind([:industry]) {
    for household in made.of_kind([:household]) {
      stops: List<Int> = [industry, made.of_kind([:labour])[0], household]
      made.send_round("IFH", stops, rng.between(2000, 4000))
      made.send_round("IFHS", stops + made.of_kind([:savings]), rng.between(2000, 4000))
    }
  }

  for circle in ["GH", "wGS"] { made.add_circle(edit rng, circle) }
  for _ in 0..rng.below(6) { made.add_circle(edit rng, pick(edit rng, passing_circles)) }
  made
}

const regular_accounts: List<(Text, Kind)> = [
  ("A", :industry),
  ("B", :industry),
  ("T", :industry),
  ("L", :labour),
  ("K", :capital),
  ("H", :household),
  ("J", :household),
  ("G", :government),
  ("S", :savings),
  ("W", :world),
]

// In these circles, each letter is the name of one of those accounts.
const needed_regular_circles: List<Text> = [
  "ALH", "BKJ", "WALH", "WBLJ", "WTALH", "WTBKJ", "SALH", "GBLJ",
]

const optional_regular_circles: List<Text> = [
  "AB", "AA", "AH", "AG", "AW", "BW", "TW", "AKH", "BLH", "AKW", "BKS", "AKG", "GLH", "GH", "HJ",
  "WH", "WS", "WG", "WLH", "GSALH",
]

// A `sketch` may lack any account that a scenario names, and may have no equilibrium. This always
// has the same accounts, no negative payment and enough substitution for a mild shock to have an
// answer. So a test can write its scenario out, and needn't skip any seed.
pub fn regular(seed: u32) -> Sketch {
  var rng = rng_for(seed, :economy)
  var made = Sketch.new(regular_accounts.map(((name, kind)) => Member {
    name,
    kind,
    elasticities: Map(),
    workers: none,
  }))

  for circle in needed_regular_circles {
    made.send_round(circle, made.named(circle), 100 + rng.below(400))
  }

  for circle in optional_regular_circles {
    if rng.below(2) == 0 {
      made.send_round(circle, made.named(circle), 1 + rng.below(200))
    }
  }

  for edit member in made.members {
    member.elasticities[:between_factors] = F64(1 + rng.below(6)) / 2.0
    member.elasticities[:between_goods] = F64(rng.below(5)) / 2.0
    member.elasticities[:local_or_imported] = F64(rng.below(9)) / 2.0
    member.elasticities[:export_demand] = F64(2 + rng.below(8))
  }

  made
}

// The positions of the accounts that have these letters for names.
fn Sketch.named(self, letters: Str) -> List<Int> {
  letters.char_list().map(letter => {
    @members.find_where(member => member.name == "{letter}") else panic("it's an account")
  })
}

// The same economy with a tax account that has no payments, at this position.
pub fn Sketch.with_account(take self, kind: Kind, at: Int) -> Sketch {
  @members.insert(at, Member { name: kind.name, kind, elasticities: Map(), workers: none })
  for edit row in @cells { row.insert(at, 0) }
  @cells.insert(at, List.filled(@members.size, 0))
  self
}

// The same economy with duty, VAT or both, if it has a government.
pub fn Sketch.taxed(take self, seed: u32) -> Sketch {
  var made = self, rng = rng_for(seed, :taxes)
  if made.of_kind([:government]).is_empty() { return made }

  choices: List<List<Kind>> = [[:duty], [:vat], [:duty, :vat], [:duty, :vat]]
  for kind in pick(edit rng, choices) {
    account = rng.below(made.members.size + 1)
    made = made.with_account(kind, account)
    if rng.chance(0.15) { continue }
    for buyer in made.of_kind([:industry, :household, :government, :savings]) {
      made.charge(buyer, account, pick(edit rng, [-30, 0, 5, 10, 10, 25, 150]))
    }
  }

  made
}

// The government gives the tax back to the buyer some other way, so the table still balances.
fn Sketch.charge(edit self, buyer: Int, account: Int, percent: Int) {
  goods = @of_kind([:industry]).sum(seller => max(@cells[seller][buyer], 0))
  imports = @of_kind([:world]).sum(world => @cells[world][buyer])
  duty = @of_kind([:duty]).sum(other => @cells[other][buyer])
  taxable = if @members[account].kind == :duty { imports } else { goods + imports + duty }
  government = @of_kind([:government])[0]
  circle = match @members[buyer].kind {
    :government => "BT"
    :industry => "bTG"
    :household if percent < 0 => "bTG"
    else => "BTG"
  }

  stops: List<Int> = [buyer, account, government]
  @send_round(circle, stops[..circle.size], taxable * percent / 100)
}

pub fn pick<T: Copy>(edit rng: Rng, items: [T]) -> T {
  rng.choice(items) else panic("there are some")
}

fn members_of(edit rng: Rng) -> List<Member> {
  var kinds: List<Kind> = [:household]
  for _ in 0..rng.between(1, 3) { kinds.push(:industry) }
  for _ in 0..rng.between(1, 3) {
    kinds.push(if rng.chance(0.6) { :labour } else { :capital })
  }

  for kind in [Kind.household, :government, :savings, :world] {
    if rng.chance(0.7) { kinds.push(kind) }
  }

  rng.shuffle(edit kinds)
  counts_workers = rng.chance(0.5)
  var members = List<Member>()
  for at, kind in kinds {
    var elasticities = Map<Choice, F64>()
    for choice in Choice.all {
      elasticities[choice] = pick(edit rng, [0.0, 0.3, 1.0, 2.0, 4.0])
    }

    elasticities[:export_demand] = pick(edit rng, [0.5, 1.5, 3.0, 8.0])

    has_workers = counts_workers and kind is :labour | :household
    workers = if has_workers { some(rng.between(1, 9000)) } else { none }
    members.push(Member { name: "{kind.name} {at}", kind, elasticities, workers })
  }

  members
}

pub fn Sketch.of_kind(self, kinds: [Kind]) -> List<Int> {
  List.filled_by(@members.size, at => at).filter(at => kinds.has(@members[at].kind))
}

// Does nothing if the economy lacks one of the circle's kinds.
fn Sketch.add_circle(edit self, edit rng: Rng, circle: Str, factor: Int = 1) {
  var stops = List<Int>()
  for letter in circle.lower_ascii().chars {
    kinds: List<Kind> = match letter {
      'i' | 'j' => [:industry]
      'e' | 'f' => [:labour, :capital]
      'h' | 'k' => [:household]
      'g' => [:government]
      's' => [:savings]
      else => [:world]
    }

    stops.push(rng.choice(@of_kind(kinds)) else return)
  }

  @send_round(circle, stops, rng.between(1, 300) * factor)
}

fn Sketch.send_round(edit self, circle: Str, stops: [Int], amount: Int) {
  for at, payer in stops {
    next = (at + 1) % stops.size
    if circle[next] is 'a'..='z' {
      @cells[payer][stops[next]] -= amount
    } else {
      @cells[stops[next]][payer] += amount
    }
  }
}

// The text of its table, in a unit of money that's `scale` times smaller, and of its accounts.
pub fn Sketch.files(self, scale: Int = 1) -> (Text, Text) {
  var table_text = ",{@members.map(member => member.name).join(",")}\n"
  var accounts_text = "account,kind,workers,{Choice.all.map(choice => choice.name).join(",")}\n"
  for at, member in @members {
    table_text.add("{member.name},{@cells[at].map(cell => "{cell * scale}").join(",")}\n")
    workers = member.workers.map(count => "{count}") else ""
    elasticities = Choice.all.map(choice => member.elasticities.get(choice).map(x => "{x}") else "")
    accounts_text.add("{member.name},{member.kind.name},{workers},{elasticities.join(",")}\n")
  }

  (table_text, accounts_text)
}

// Reads it from text, as the program does.
pub fn Sketch.economy(self, scale: Int = 1) -> Economy {
  (table_text, accounts_text) = @files(scale)
  samples.economy_of(table_text, accounts_text)
}

// A scenario, and the level at which it should leave each quantity that's fixed, by its name.
pub data Shock { text: Text, targets: Map<Text, F64> }

// Whether it fixes a rate and its scale so as to charge -100% or less, give or take rounding.
pub fn Shock.charges_too_little(self) -> Bool {
  @targets.any((name, rate) => {
    (tax, rest) = name.cut_text("_rate(")
    rest is not none and @targets.get("{tax}_scale") is some(scale) and rate * scale <= -1.0 + 1e-14
  })
}

pub const mild: List<Int> = [-20, -10, -3, 2, 10, 25]
pub const severe: List<Int> = [-99, -90, -70, -50, -30, -5, 10, 60, 100, 300, 900]

// A scenario may free the first of a pair and fix the second, with this chance.
const swaps: List<(Measure, Measure, F64)> = [
  (:demand, :exports, 0.6),
  (:jobs, :wage, 0.15),
  (:jobs, :real_wage, 0.15),
  (:stock, :rent, 0.1),
  (:exchange_rate, :consumer_prices, 0.2),
  (:purchases, :saving, 0.2),
  (:inflow, :purchases, 0.1),
  (:tax_rate, :purchases, 0.1),
  (:vat_rate, :purchases, 0.05),
  (:duty_scale, :saving, 0.2),
  (:vat_scale, :saving, 0.4),
]

// Changes what's fixed, and moves a few of those by one of `percents`. It names no amount of money,
// so it means the same in any unit.
pub fn shock(seed: u32, economy: Economy, percents: [Int]) -> Shock {
  var rng = rng_for(seed, :shock), made = Shock { text: "", targets: Map() }
  listed = Quantities.new(economy)
  for quantity in listed.all {
    if quantity.is_fixed_by_default { made.targets[quantity.name] = quantity.base }
  }

  for quantity in listed.all {
    for (freed, fixed, chance) in swaps {
      if quantity.key.measure != freed or not made.targets.has(quantity.name) { continue }
      is_scale = freed is :duty_scale | :vat_scale
      account = if is_scale { economy.find_kind(:government) } else { quantity.key.account }
      other = listed.all[listed.find(fixed, account) else continue]
      if made.targets.has(other.name) or not rng.chance(chance) { continue }
      if not quantity.is_fixed_by_default or other.is_fixed_by_default { continue }

      made.text.add("free {quantity.name}\nfix {other.name}\n")
      _ = made.targets.swap_remove(quantity.name)
      made.targets[other.name] = other.base
    }
  }

  for quantity in listed.all {
    chance = if quantity.key.measure == :exports { 0.7 } else { 2.5 / F64(made.targets.size) }
    if not made.targets.has(quantity.name) or not rng.chance(min(chance, 1.0)) { continue }

    percent = F64(pick(edit rng, percents))
    if quantity.key.measure.form == :rate {
      // A rate's distance from its limit changes by a fraction of the percentage.
      is_on_goods = quantity.key.measure is :duty_rate | :vat_rate
      distance = if is_on_goods { 1.0 + quantity.base } else { 1.0 - quantity.base }
      points = distance * percent.clamp(-90.0, 90.0) / 3.0
      made.text.add("change {quantity.name} by {points} points\n")
      made.targets[quantity.name] = quantity.base + points / 100.0
    } else if quantity.base != 0.0 {
      made.text.add("change {quantity.name} by {percent}%\n")
      made.targets[quantity.name] = quantity.base * (1.0 + percent / 100.0)
    }
  }

  made
}

test "the first seeds leave out every choice of accounts, and have many kinds of negative payment" {
  var shapes = Set<List<Bool>>(), negative = Set<(Kind, Kind)>()
  for seed in 0..100 {
    made = sketch(u32(seed))
    shapes.add([Kind.government, :savings, :world].map(kind => made.of_kind([kind]).is_empty()))
    for payee, row in made.cells {
      for payer, cell in row {
        if cell < 0 {
          negative.add((made.members[payer].kind, made.members[payee].kind))
        }
      }
    }
  }

  expect shapes.size == 8
  expect negative == Set.of([
    (Kind.industry, Kind.government),
    (Kind.savings, Kind.industry),
    (Kind.government, Kind.savings),
    (Kind.household, Kind.savings),
    (Kind.household, Kind.government),
    (Kind.world, Kind.savings),
    (Kind.world, Kind.household),
    (Kind.labour, Kind.world),
    (Kind.capital, Kind.world),
  ])
}

// A model that has reproduced its table. The solver takes no other kind.
import ./economy { Economy }
import ./equations { Equation, equations_of, gaps, is_complete }
import ./model { Model }
import ./refusal { Refusal }

// This leaves room only for rounding.
const tolerance = 1e-12

pub type Calibrated { pub readonly model: Model, pub readonly equations: List<Equation> }
  claim reproduces_table(@model)
  claim is_complete(@equations, @model)
  claim is_equilibrium(@model, @equations, @model.quantities.base_levels(), 1e-12)

// The claims write out README.md's one part in a trillion, so that `tolerance` can't loosen them.
spec fn reproduces_table(model: Model) -> Bool {
  cells = model.ledger(model.quantities.base_levels()).cells
  every payee, row in model.economy.payments.cells {
    every payer, original in row {
      payee < cells.size
        and payer < cells[payee].size
        and cells[payee][payer].is_near(F64(original), F64(original).abs() * 1e-12)
    }
  }
}

pub fn calibrate(economy: Economy) -> Calibrated {
  claim if succeeds { identical(result.model.economy, economy) }

  certify(Model.new(economy))
}

fn certify(model: Model) -> Calibrated {
  equations = equations_of(model)
  if first_miss(model) is some(miss) {
    names = model.economy.names()
    fail not_reproduced("it has {names[miss.payer]} pay {names[miss.payee]} {miss.amount}")
  }

  if not is_equilibrium(model, equations, model.quantities.base_levels(), tolerance) {
    fail not_reproduced("its markets don't clear in the base year")
  }

  Calibrated { model, equations }
}

fn not_reproduced(reason: Str) -> Refusal {
  Refusal { message: "the model doesn't reproduce the table, since {reason}" }
}

type Miss { payee: Size, payer: Size, amount: F64 }

// Finds a payment on which the model, with no shock, differs from the table.
fn first_miss(model: Model) -> Miss? {
  claim (result is none) == reproduces_table(model)

  ledger = model.ledger(model.quantities.base_levels())
  for payee, row in model.economy.payments.cells {
    for payer, original in row {
      amount = ledger.cells[payee][payer]
      if not amount.is_near(F64(original), F64(original).abs() * tolerance) {
        return Miss { payee, payer, amount }
      }
    }
  }

  none
}

pub fn is_equilibrium(
  model: Model,
  equations: [Equation],
  levels: [F64],
  within_share: F64,
) -> Bool {
  gaps(model, equations, levels).all(gap => gap.relative().abs() <= within_share)
}

// How many quantities are left over once each independent equation has settled one.
pub fn Calibrated.needed_fixed(self) -> Int {
  @model.quantities.all.size - (@equations.count(equation => not equation.is_implied()) - 1)
}

// Where the account's balance comes in the equations.
pub fn Calibrated.balance_position(self, account: Size) -> Size {
  @equations.find(:balance(account)) else panic("every account but a tax's has a balance")
}

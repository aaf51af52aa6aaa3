// A government or a world that neither buys nor sells only passes money on. Nothing keeps any of
// its payments above zero, so a shock can shrink or end them all.
import ./economy { Economy }
import ./model { Model }

// `lever` is the position of the quantity that sets it, if one does.
pub data Payment { payer: Size, payee: Size, lever: Size? }

pub fn only_passes_on(economy: Economy, account: Size) -> Bool {
  actor = economy.actors[account]
  match actor.account.kind {
    :government => actor.basket is none
    :world =>
      actor.paid(:export) == 0.0 and economy.actors.all(buyer => buyer.basket?.base.imports is none)
    :industry | :labour | :capital | :household | :savings | :duty | :vat => false
  }
}

// All that the account pays and receives, apart from purchases, duty and VAT.
pub fn payments_of(model: Model, account: Size) -> List<Payment> {
  var found = List<Payment>()
  for payer, actor in model.economy.actors {
    for flow in actor.flows {
      if payer != account and flow.payee != account { continue }
      found.push(Payment { payer, payee: flow.payee, lever: model.find_lever(payer, flow) })
    }
  }

  found
}

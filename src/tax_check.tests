import ./samples

const homes = 3
const government = 4

test "the check passes the table, but not a tax that's overpaid, kept back or sent elsewhere" {
  model = Model.new(samples.small_taxed())
  levels = model.quantities.base_levels()
  account = model.economy.find_kind(each(Kind.duty, Kind.vat)) else panic("it has both")
  expect are_taxes_collected(model, levels, model.ledger(levels))

  var overpaid = model.ledger(levels)
  overpaid.cells[account][homes] += 1e-6
  overpaid.cells[government][account] += 1e-6
  expect not are_taxes_collected(model, levels, overpaid)

  var diverted = model.ledger(levels)
  diverted.cells[government][account] -= 1e-6
  expect not are_taxes_collected(model, levels, diverted)
  diverted.cells[homes][account] = 1e-6
  expect not are_taxes_collected(model, levels, diverted)
}

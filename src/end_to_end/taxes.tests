// Duty and VAT, from the command line.
import csv
import server/scenarios { CommandResult, run_command, write_file }
import ../main { refused, run_text, with_fiji, with_files, with_small_taxed }
import ../samples

const tax_quantities: Str = embed "expected/tax-quantities.txt"
const halved_duty_report: Str = embed "expected/halved-duty-report.txt"
const vat_for_duty_report: Str = embed "expected/vat-for-duty-report.txt"
const new_vat_rates_report: Str = embed "expected/new-vat-rates-report.txt"
const stocks_report: Str = embed "expected/stocks-report.txt"
const new_duty_report: Str = embed "expected/new-duty-report.txt"

test "the quantities of duty and VAT come last" with scenarios {
  with_small_taxed(() => {
    expect run_command("quantities table.csv accounts.csv")
      == CommandResult { stdout: tax_quantities }
  })
}

test "a tax that can't be charged is refused, naming its payer" with scenarios {
  with_small_taxed(() => {
    from_world = samples.small_taxed_table
      .replace("166,141", "166,151")
      .replace("230,,20", "240,,10")
      .replace("120,6,,", "120,6,,10")
    write_file("table.csv", from_world)
    expect run_command("check table.csv accounts.csv") == refused(
      "accounts.csv:8: World pays VAT 10, but the model has no payment from world to vat"
    )

    write_file(
      "table.csv",
      samples.small_taxed_table.replace("166", "171").replace("100,,10,", "100,5,10,"),
    )
    expect run_command("check table.csv accounts.csv")
      == refused("accounts.csv:6: Gov pays 5 in duty, but buys nothing to charge it on")
  })
}

test "a scenario that takes a rate charged to -100% is refused, naming the buyer" with scenarios {
  with_small_taxed(() => {
    expect run_text("set vat_rate(Homes) to -50%\nset vat_scale to 2\n") == refused(
      "s: the scenario charges Homes VAT at -100.00%, but a rate times its scale has to stay above -100%"
    )
  })
}

test "the report on halving duty" with scenarios {
  with_small_taxed(() => {
    expect run_text("change duty_scale by -50%\n") == CommandResult { stdout: halved_duty_report }
  })
}

test "the report on the VAT that makes up for ending duty" with scenarios {
  with_small_taxed(() => {
    expect run_text("set duty_scale to 0\nfix saving(Gov)\nfree vat_scale\n")
      == CommandResult { stdout: vat_for_duty_report }
  })
}

test "the report on new rates of VAT, one of them a subsidy, as tourism falls" with scenarios {
  with_small_taxed(() => {
    expect run_text(
      "change demand(Hotel) by -20%\nset vat_rate(Homes) to 15%\nset vat_rate(Saving) to -4%\nfix consumer_prices\nfree exchange_rate\n"
    ) == CommandResult { stdout: new_vat_rates_report }
  })
}

test "the report on more VAT and less land, on a closed island that sells from stocks"
    with scenarios {
  table_text = """
    ,Farms,Builders,Work,Land,Homes,Gov,Savings,VAT
    Farms,,60,,,540,40,-40,
    Builders,,,,,160,100,260,
    Work,400,454,,,,60,,
    Land,200,,,,,,,
    Homes,,,914,200,,30,,
    Gov,,,,,144,,,102
    Savings,,,,,230,16,,
    VAT,,6,,,70,,26,
    """
  accounts_text = """
    account,kind,between_factors,between_goods
    Farms,industry,0.6,
    Builders,industry,,
    Work,labour,,
    Land,capital,,
    Homes,household,,0.8
    Gov,government,,0
    Savings,savings,,
    VAT,vat,,
    """

  with_files(table_text, accounts_text, () => {
    expect run_text("change stock(Land) by -10%\nset vat_scale to 1.5\n")
      == CommandResult { stdout: stocks_report }
  })
}

test "the report on a new duty of 150%" with scenarios {
  table_text = """
    ,Farm,Homes,Gov,World,Duty
    Farm,,500,,500,
    Homes,1000,,100,,
    Gov,,100,,,
    World,,500,,,
    Duty,,,,,
    """
  accounts_text = """
    account,kind,local_or_imported,export_demand
    Farm,industry,,2
    Homes,household,1,
    Gov,government,,
    World,world,,
    Duty,duty,,
    """

  with_files(table_text, accounts_text, () => {
    write_file("s", "set duty_rate(Homes) to 150%\n")
    expect run_command("run table.csv accounts.csv s --steps 100")
      == CommandResult { stdout: new_duty_report }
  })
}

test "an ended tax has a blank row and column, and revenue is in the CSV" with scenarios {
  with_small_taxed(() => {
    write_file("s", each("set duty_scale to 0", "set duty_rate(*) to 0%"))
    rows = csv.rows(run_command("run table.csv accounts.csv s --show payments").stdout, ',')
    expect rows[8].join("") == "Duty" and rows.map(row => row[8]).join("") == "Duty"

    figures = csv.rows(run_command("run table.csv accounts.csv s --show csv").stdout, ',')
    [duty, vat] = figures.last_items(2) else panic("there are figures")
    expect duty[..3] == ["Revenue", "Duty", "revenue"] and duty[4..] == ["0", "-100"]
    expect vat[..3] == ["Revenue", "VAT", "revenue"]
  })
}

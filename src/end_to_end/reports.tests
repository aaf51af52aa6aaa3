// The report, as text and as CSV.
import server/scenarios { CommandResult, run_command, write_file }
import ../made_up
import ../main { run_text, with_fiji, with_files }
import ../samples

const tourism_report: Str = embed "../../example/tourism.out"
const devaluation_report: Str = embed "expected/devaluation-report.txt"
const dearer_imports_report: Str = embed "expected/dearer-imports-report.txt"
const fixed_exports_report: Str = embed "expected/fixed-exports-report.txt"
const no_shock_figures: Str = embed "expected/no-shock-figures.txt"

fn with_crlf(lines: [Str]) -> Text { lines.map(line => "{line}\r\n").join("") }

test "the example's report" with scenarios {
  with_fiji(() => {
    result = run_command("run table.csv accounts.csv tourism.txt")
    expect result == CommandResult { stdout: tourism_report }
  })
}

test "the example's report is the same in more steps, apart from their number" with scenarios {
  with_fiji(() => {
    expect run_command("run table.csv accounts.csv tourism.txt --steps 25").stdout
      == tourism_report.replace("took 10 steps", "took 25 steps")
  })
}

test "the figures can be had as CSV" with scenarios {
  with_fiji(() => {
    result = run_command("run table.csv accounts.csv tourism.txt --show csv --steps 1")
    expect result.stdout.contains("\nOutput,Farming,output,1630,1718.")
  })
}

test "with no shock, the CSV has every figure as it was" with scenarios {
  table_text = ",Farms,Homes\nFarms,,512\nHomes,512,\n"
  accounts_text = "account,kind,workers\nFarms,industry,\nHomes,household,2048\n"

  with_files(table_text, accounts_text, () => {
    expect run_text("# No shock.\n", "--show csv") == CommandResult { stdout: no_shock_figures }
  })
}

test "the report on a devaluation says what money its trade balance is in" with scenarios {
  with_fiji(() => {
    expect run_text("set exchange_rate to 1.25\nfix wage(*)\nfree jobs(*)\n")
      == CommandResult { stdout: devaluation_report }
  })
}

test "the report on dearer imports, where they're close substitutes" with scenarios {
  with_fiji(() => {
    usual = samples.fiji_accounts
    write_file(
      "accounts.csv",
      samples.with_elasticity(usual, [:local_or_imported, :export_demand], 100.0),
    )
    write_file("s", "change import_price(*) by 10%\n")
    expect run_command("run table.csv accounts.csv s --steps 200")
      == CommandResult { stdout: dearer_imports_report }
  })
}

test "the report on fewer exports, from files with semicolons, CR LF and rows in reverse"
    with scenarios {
  table_text = with_crlf([
    ";Farms;Hotels;Work;Homes;Gov;World",
    "World;;160;;800;;",
    "Gov;40;60;;150;;",
    "Homes;;;1390;;;60",
    "Work;760;480;;;150;",
    "Hotels;;;;100;;700",
    "Farms;;100;;400;100;200",
  ])
  accounts_text = with_crlf([
    "account;kind;between_goods;local_or_imported;export_demand;workers",
    "Farms;industry;;;4;",
    "Hotels;industry;;1.5;2;",
    "Work;labour;;;;9000",
    "Homes;household;0.7;2;;",
    "Gov;government;;;;",
    "World;world;;;;",
  ])

  with_files(table_text, accounts_text, () => {
    scenario_text = with_crlf([
      "# Fewer visitors, whatever the price.",
      "change exports(Hotels) by -20%",
      "free demand(Hotels)",
      "change import_price(*) by 5%",
      "fix import_price(Hotels)",
    ])
    expect run_text(scenario_text) == CommandResult { stdout: fixed_exports_report }
  })
}

test "of any economy, a report names its money just if it has a trade balance, and CSV never does"
    with scenarios {
  with_fiji(() => {
    var seen = Set<Bool>()
    for seed in 0..30 {
      (table_text, accounts_text) = made_up.sketch(u32(seed)).files()
      write_file("table.csv", table_text)
      write_file("accounts.csv", accounts_text)
      result = run_text("")
      if result.stderr.contains("don't determine") { continue }  // So it has no report.
      text = result.stdout
      has_balance = text.contains("\n  Trade balance ")
      seen.add(has_balance)

      lines = text.lines()
      amounts =
        lines.find_where(line => line.starts_with("Amounts are")) else panic("it's a report")
      money = "Income after tax is in local money, and the trade balance is in foreign money."
      expect lines[amounts + 1] == if has_balance { money } else { "" }
      expect not run_command("run table.csv accounts.csv s --show csv").stdout.contains("money")
    }

    expect seen.size == 2
  })
}

// The report, as text and as CSV.
import server/scenarios { CommandResult, run_command, write_file }
import ../made_up
import ../main { run_text, with_fiji }
import ../samples

const tourism_report: Str = embed "../../example/tourism.out"
const devaluation_report: Str = embed "expected/devaluation-report.txt"
const dearer_imports_report: Str = embed "expected/dearer-imports-report.txt"

test "the example's report" with scenarios {
  with_fiji(() => {
    result = run_command("run table.csv accounts.csv tourism.txt")
    expect result == CommandResult { stdout: tourism_report }
  })
}

test "the example's report is the same in more steps, apart from their number" with scenarios {
  with_fiji(() => {
    expect run_command("run table.csv accounts.csv tourism.txt --steps 25").stdout
      == tourism_report.replace("took 10 steps", "took 25 steps")
  })
}

test "the figures can be had as CSV" with scenarios {
  with_fiji(() => {
    result = run_command("run table.csv accounts.csv tourism.txt --show csv --steps 1")
    expect result.stdout.contains("\nOutput,Farming,output,1630,1718.")
  })
}

test "the report on a devaluation says what money its trade balance is in" with scenarios {
  with_fiji(() => {
    expect run_text("set exchange_rate to 1.25\nfix wage(*)\nfree jobs(*)\n")
      == CommandResult { stdout: devaluation_report }
  })
}

test "the report on dearer imports, where they're close substitutes" with scenarios {
  with_fiji(() => {
    usual = samples.fiji_accounts
    write_file(
      "accounts.csv",
      samples.with_elasticity(usual, [:local_or_imported, :export_demand], 100.0),
    )
    write_file("s", "change import_price(*) by 10%\n")
    expect run_command("run table.csv accounts.csv s --steps 200")
      == CommandResult { stdout: dearer_imports_report }
  })
}

test "of any economy, a report names its money just if it has a trade balance, and CSV never does"
    with scenarios {
  with_fiji(() => {
    var seen = Set<Bool>()
    for seed in 0..30 {
      (table_text, accounts_text) = made_up.sketch(u32(seed)).files()
      write_file("table.csv", table_text)
      write_file("accounts.csv", accounts_text)
      result = run_text("")
      if result.stderr.contains("don't determine") { continue }  // So it has no report.
      text = result.stdout
      has_balance = text.contains("\n  Trade balance ")
      seen.add(has_balance)

      lines = text.lines()
      amounts =
        lines.find_where(line => line.starts_with("Amounts are")) else panic("it's a report")
      money = "Income after tax is in local money, and the trade balance is in foreign money."
      expect lines[amounts + 1] == if has_balance { money } else { "" }
      expect not run_command("run table.csv accounts.csv s --show csv").stdout.contains("money")
    }

    expect seen.size == 2
  })
}

// These tests run the real main on a simulated machine.
import csv
import server/scenarios { CommandResult, run_command, write_file }
import ./samples

const tourism: [u8] = embed "../example/tourism.txt"
const tourism_report: [u8] = embed "../example/tourism.out"

fn with_tool(scene: fn()) {
  files: List<(Str, [u8])> = [
    ("table.csv", samples.fiji_table),
    ("accounts.csv", samples.fiji_accounts),
    ("tourism.txt", tourism),
  ]
  scenarios.run(main, autostart: false, files: files, scene)
}

fn refused(message: Str) -> CommandResult {
  CommandResult { exit_code: 1, stderr: "island: {message}\n" }
}

test "check accepts a table that balances" with scenarios {
  with_tool(() => {
    expect run_command("check table.csv accounts.csv") == CommandResult {
      stdout: """
        All 17 accounts balance, and the model reproduces the table.
        It has 93 quantities, of which a scenario has to fix 55.

        """,
    }
  })
}

test "a table that doesn't balance is refused" with scenarios {
  with_tool(() => {
    write_file("table.csv", ",A,B\nA,,6\nB,5,\n")
    expect run_command("check table.csv accounts.csv") == refused("""
      table.csv: the table doesn't balance
        A receives 6 but pays 5, a gap of 1
        B receives 5 but pays 6, a gap of 1
      """)
  })
}

test "a mistake in the accounts is blamed on their file" with scenarios {
  with_tool(() => {
    write_file("accounts.csv", "account,kind\nMining,industry\n")
    expect run_command("check table.csv accounts.csv")
      == refused("accounts.csv:2: Mining isn't in the table")
  })
}

test "a missing file or a wrong command exits with 2" with scenarios {
  with_tool(() => {
    expect run_command("check x accounts.csv")
      == CommandResult { exit_code: 2, stderr: "island: x: no such file or folder\n" }
    expect run_command("chick").exit_code == 2
    expect run_command("--help").stdout.contains("usage")
  })
}

fn run_text(text: Str) -> CommandResult {
  write_file("s", text)
  run_command("run table.csv accounts.csv s")
}

test "a scenario with the wrong count is rejected with the count" with scenarios {
  with_tool(() => {
    expect run_text("change exports(Tourism) by -20%") == refused("""
      s: the scenario fixes 56 quantities, but the model needs 55 fixed. That's 1 too many
        it fixes exports(Tourism)
      """)
  })
}

test "no results are printed unless there's an answer" with scenarios {
  with_tool(() => {
    open = run_text("fix output(Tourism)\nfix exports(Tourism)\nfree jobs(*)")
    expect open.exit_code == 1 and open.stdout == "" and open.stderr.contains("don't determine")

    stuck = run_text("change purchases(Government) by 500%")
    expect stuck.exit_code == 4 and stuck.stdout == ""
    expect stuck.stderr.contains("purchases(Savings) had moved the most, from 2,220.000 to 0.")
    expect run_command("run table.csv accounts.csv tourism.txt --steps 0").exit_code == 2
  })
}

test "the example's report" with scenarios {
  with_tool(() => {
    result = run_command("run table.csv accounts.csv tourism.txt")
    expect result == CommandResult { stdout: tourism_report.utf8_lossy() }
  })
}

test "the example's report is the same in more steps, apart from their number" with scenarios {
  with_tool(() => {
    expect run_command("run table.csv accounts.csv tourism.txt --steps 25").stdout
      == tourism_report.utf8_lossy().replace("took 10 steps", "took 25 steps")
  })
}

fn printed_payments(scenario_text: Str) -> List<List<F64>> {
  write_file("s", scenario_text)
  printed = run_command("run table.csv accounts.csv s --show payments").stdout
  csv.rows(printed, ',')[1..].map(row => row[1..].map(cell => {
    if cell.is_empty() { 0.0 } else { cell.to_float() else panic("a payment is a number") }
  }))
}

test "with no shock the table is printed back, and after one it still balances" with scenarios {
  with_tool(() => {
    original = samples.fiji().payments.cells
    expect printed_payments("").map(row => row.map(amount => amount.round().to_int_clamped()))
      == original

    after = printed_payments("change demand(Tourism) by -20%")
    expect after[6][16] < 2500.0
    for at, row in after { expect row.sum().is_near(after.sum(each => each[at]), 1e-9) }
  })
}

test "the figures can be had as CSV" with scenarios {
  with_tool(() => {
    result = run_command("run table.csv accounts.csv tourism.txt --show csv --steps 1")
    expect result.stdout.contains("\nOutput,Farming,output,1630,1718.")
  })
}

test "the quantities are listed as a scenario names them" with scenarios {
  with_tool(() => {
    write_file("table.csv", ",A,B\nA,,5\nB,5,\n")
    write_file("accounts.csv", "account,kind,workers\nA,industry,\nB,household,1200\n")
    expect run_command("quantities table.csv accounts.csv").stdout == """
      quantity         level  by default
      price(A)         1.000  free
      output(A)          5.0  free
      productivity(A)  1.000  fixed
      income(B)          5.0  free
      wage(B)          1.000  free
      real_wage(B)     1.000  free
      jobs(B)          1,200  fixed
      purchases(B)       5.0  free
      consumer_prices  1.000  fixed

      """
  })
}

test "a world whose payments have ended pays and receives nothing at all" with scenarios {
  with_tool(() => {
    write_file("table.csv", ",A,H,S,B\nA,,900,300,\nH,1200,,,7\nS,,307,,-7\nB,,,,\n")
    write_file("accounts.csv", "account,kind\nA,industry\nH,household\nS,savings\nB,world\n")
    write_file("s", "free inflow(S)\nfix consumer_prices\nset inflow(H) to 0")
    for steps in [1, 10, 100] {
      command = "run table.csv accounts.csv s --steps {steps}"
      rows = csv.rows(run_command("{command} --show payments").stdout, ',')
      expect rows[4] == ["B", "", "", "", ""]
      expect rows.map(row => row[4]) == ["B", "", "", "", ""]

      figures = csv.rows(run_command("{command} --show csv").stdout, ',')
      expect figures.any(row => row == ["Scenario", "inflow(S), freed", "level", "-7", "0", ""])
    }
  })
}

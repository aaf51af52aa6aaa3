// These tests run the real main on a simulated machine.
import server/scenarios { CommandResult, run_command, write_file }
import ./samples

fn with_tool(scene: fn()) {
  files: List<(Str, [u8])> = [
    ("table.csv", samples.fiji_table),
    ("accounts.csv", samples.fiji_accounts),
  ]
  scenarios.run(main, autostart: false, files: files, scene)
}

fn refused(message: Str) -> CommandResult {
  CommandResult { exit_code: 1, stderr: "island: {message}\n" }
}

test "check accepts a table that balances" with scenarios {
  with_tool(() => {
    expect run_command("check table.csv accounts.csv") == CommandResult {
      stdout: """
        All 17 accounts balance, and the model reproduces the table.
        It has 93 quantities, of which a scenario has to fix 55.

        """,
    }
  })
}

test "a table that doesn't balance is refused" with scenarios {
  with_tool(() => {
    write_file("table.csv", ",A,B\nA,,6\nB,5,\n")
    expect run_command("check table.csv accounts.csv") == refused("""
      table.csv: the table doesn't balance
        A receives 6 but pays 5, a gap of 1
        B receives 5 but pays 6, a gap of 1
      """)
  })
}

test "a mistake in the accounts is blamed on their file" with scenarios {
  with_tool(() => {
    write_file("accounts.csv", "account,kind\nMining,industry\n")
    expect run_command("check table.csv accounts.csv")
      == refused("accounts.csv:2: Mining isn't in the table")
  })
}

test "a missing file or a wrong command exits with 2" with scenarios {
  with_tool(() => {
    expect run_command("check x accounts.csv")
      == CommandResult { exit_code: 2, stderr: "island: x: no such file or folder\n" }
    expect run_command("chick").exit_code == 2
    expect run_command("--help").stdout.contains("usage")
  })
}

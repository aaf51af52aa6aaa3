// Runs the real main on a simulated machine. The helpers are here, with the tests of the command
// line and of refusals. end_to_end/ has a file of tests for each other subject.
import server/scenarios { CommandResult, run_command, write_file }
import ./samples

const tourism: Str = embed "../example/tourism.txt"

// Runs the scene on a machine that has these as table.csv and accounts.csv, and tourism.txt too.
pub fn with_files(table_text: Str, accounts_text: Str, scene: fn()) {
  files: List<(Str, [u8])> = [
    ("table.csv", table_text.bytes),
    ("accounts.csv", accounts_text.bytes),
    ("tourism.txt", tourism.bytes),
  ]
  scenarios.run(main, autostart: false, files: files, scene)
}

pub fn with_fiji(scene: fn()) { with_files(samples.fiji_table, samples.fiji_accounts, scene) }

pub fn with_taxed_fiji(scene: fn()) {
  with_files(samples.taxed_fiji_table, samples.taxed_fiji_accounts, scene)
}

pub fn with_small_taxed(scene: fn()) {
  with_files(samples.small_taxed_table, samples.small_taxed_accounts, scene)
}

// Saves the scenario as the file s, and runs it.
pub fn run_text(scenario_text: Str, options: Str = "") -> CommandResult {
  write_file("s", scenario_text)
  run_command("run table.csv accounts.csv s {options}".trim())
}

pub fn run_rounded(scenario_text: Str, options: Str = "") -> CommandResult {
  run_text(scenario_text, "--show rounded {options}")
}

// Every choice of --show.
pub fn shows() -> List<Text> { Show.all.map(show => copy show.name) }

pub fn printed(lines: Str) -> CommandResult { CommandResult { stdout: "{lines}\n" } }

pub fn refused(message: Str) -> CommandResult {
  CommandResult { exit_code: 1, stderr: "island: {message}\n" }
}

test "check accepts a table that balances" with scenarios {
  with_fiji(() => {
    expect run_command("check table.csv accounts.csv") == CommandResult {
      stdout: """
        All 17 accounts balance, and the model reproduces the table.
        It has 93 quantities, of which a scenario has to fix 55.

        """,
    }
  })
}

test "a table that doesn't balance is refused" with scenarios {
  with_fiji(() => {
    write_file("table.csv", ",A,B\nA,,6\nB,5,\n")
    expect run_command("check table.csv accounts.csv") == refused("""
      table.csv: the table doesn't balance
        A receives 6 but pays 5, a gap of 1
        B receives 5 but pays 6, a gap of 1
      """)
  })
}

test "so is one that's out by less than a float could tell" with scenarios {
  table_text = ",Farms,Homes\nFarms,,9007199254740993\nHomes,9007199254740992,\n"
  accounts_text = "account,kind\nFarms,industry\nHomes,household\n"

  with_files(table_text, accounts_text, () => {
    result = run_command("check table.csv accounts.csv")
    expect result.exit_code == 1 and result.stdout == "" and result.stderr.contains("balance")
  })
}

test "a mistake in the accounts is blamed on their file" with scenarios {
  with_fiji(() => {
    write_file("accounts.csv", "account,kind\nMining,industry\n")
    expect run_command("check table.csv accounts.csv")
      == refused("accounts.csv:2: Mining isn't in the table")
  })
}

test "a missing file or a wrong command exits with 2" with scenarios {
  with_fiji(() => {
    expect run_command("check x accounts.csv")
      == CommandResult { exit_code: 2, stderr: "island: x: no such file or folder\n" }
    expect run_command("chick").exit_code == 2
    expect run_command("--help").stdout.contains("usage")
  })
}

test "so does a missing scenario" with scenarios {
  table_text = ",Farms,Homes\nFarms,,512\nHomes,512,\n"
  accounts_text = "account,kind,workers\nFarms,industry,\nHomes,household,2048\n"

  with_files(table_text, accounts_text, () => {
    expect run_command("run table.csv accounts.csv scenario.txt")
      == CommandResult { exit_code: 2, stderr: "island: scenario.txt: no such file or folder\n" }
  })
}

test "a scenario with the wrong count is rejected with the count" with scenarios {
  with_fiji(() => {
    expect run_text("change exports(Tourism) by -20%") == refused("""
      s: the scenario fixes 56 quantities, but the model needs 55 fixed. That's 1 too many
        it fixes exports(Tourism)
      """)
  })
}

test "one that fixes a wage, its real wage and consumer prices is rejected too" with scenarios {
  table_text = """
    ,Farms,Hotels,Work,Homes,Gov,World
    Farms,,100,,400,100,200
    Hotels,,,,100,,700
    Work,760,480,,,150,
    Homes,,,1390,,,60
    Gov,40,60,,150,,
    World,,160,,800,,
    """
  accounts_text = """
    account,kind,between_goods,local_or_imported,export_demand,workers
    Farms,industry,,,4,
    Hotels,industry,,1.5,2,
    Work,labour,,,,9000
    Homes,household,0.7,2,,
    Gov,government,,,,
    World,world,,,,
    """

  with_files(table_text, accounts_text, () => {
    result = run_text(
      "fix wage(Work)\nfix real_wage(Work)\nfix consumer_prices\nfree jobs(Work)\nfree demand(*)\n"
    )
    expect result.exit_code == 1 and result.stdout == "" and result.stderr.contains("determine")
  })
}

test "the quantities are listed as a scenario names them" with scenarios {
  table_text = ",A,B\nA,,5\nB,5,\n"
  accounts_text = "account,kind,workers\nA,industry,\nB,household,1200\n"

  with_files(table_text, accounts_text, () => {
    expect run_command("quantities table.csv accounts.csv").stdout == """
      quantity         level  by default
      price(A)         1.000  free
      output(A)          5.0  free
      productivity(A)  1.000  fixed
      income(B)          5.0  free
      wage(B)          1.000  free
      real_wage(B)     1.000  free
      jobs(B)          1,200  fixed
      purchases(B)       5.0  free
      consumer_prices  1.000  fixed

      """
  })
}

test "the help names the rounded table" with scenarios {
  with_fiji(() => {
    expect run_command(each("--help", "run --help")).stdout.contains("rounded")
  })
}

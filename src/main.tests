// These tests run the real main on a simulated machine.
import random
import server/scenarios { CommandResult, run_command, write_file }
import ./made_up
import ./samples

const tourism: Str = embed "../example/tourism.txt"

// Runs the scene on a machine that has these as table.csv and accounts.csv, and tourism.txt too.
pub fn with_files(table_text: Str, accounts_text: Str, scene: fn()) {
  files: List<(Str, [u8])> = [
    ("table.csv", table_text.bytes),
    ("accounts.csv", accounts_text.bytes),
    ("tourism.txt", tourism.bytes),
  ]
  scenarios.run(main, autostart: false, files: files, scene)
}

pub fn with_fiji(scene: fn()) { with_files(samples.fiji_table, samples.fiji_accounts, scene) }

pub fn with_taxed_fiji(scene: fn()) {
  with_files(samples.taxed_fiji_table, samples.taxed_fiji_accounts, scene)
}

pub fn with_small_taxed(scene: fn()) {
  with_files(samples.small_taxed_table, samples.small_taxed_accounts, scene)
}

// Saves the scenario as the file s, and runs it.
pub fn run_text(scenario_text: Str, options: Str = "") -> CommandResult {
  write_file("s", scenario_text)
  run_command("run table.csv accounts.csv s {options}".trim())
}

pub fn run_rounded(scenario_text: Str, options: Str = "") -> CommandResult {
  run_text(scenario_text, "--show rounded {options}")
}

// Every choice of --show.
pub fn shows() -> List<Text> { Show.all.map(show => copy show.name) }

pub fn printed(lines: Str) -> CommandResult { CommandResult { stdout: "{lines}\n" } }

pub fn refused(message: Str) -> CommandResult {
  CommandResult { exit_code: 1, stderr: "island: {message}\n" }
}

test "check accepts a table that balances" with scenarios {
  with_fiji(() => {
    expect run_command("check table.csv accounts.csv") == CommandResult {
      stdout: """
        All 17 accounts balance, and the model reproduces the table.
        It has 93 quantities, of which a scenario has to fix 55.

        """,
    }
  })
}

test "a table that doesn't balance is refused" with scenarios {
  with_fiji(() => {
    write_file("table.csv", ",A,B\nA,,6\nB,5,\n")
    expect run_command("check table.csv accounts.csv") == refused("""
      table.csv: the table doesn't balance
        A receives 6 but pays 5, a gap of 1
        B receives 5 but pays 6, a gap of 1
      """)
  })
}

test "a mistake in the accounts is blamed on their file" with scenarios {
  with_fiji(() => {
    write_file("accounts.csv", "account,kind\nMining,industry\n")
    expect run_command("check table.csv accounts.csv")
      == refused("accounts.csv:2: Mining isn't in the table")
  })
}

test "a missing file or a wrong command exits with 2" with scenarios {
  with_fiji(() => {
    expect run_command("check x accounts.csv")
      == CommandResult { exit_code: 2, stderr: "island: x: no such file or folder\n" }
    expect run_command("chick").exit_code == 2
    expect run_command("--help").stdout.contains("usage")
  })
}

test "a scenario with the wrong count is rejected with the count" with scenarios {
  with_fiji(() => {
    expect run_text("change exports(Tourism) by -20%") == refused("""
      s: the scenario fixes 56 quantities, but the model needs 55 fixed. That's 1 too many
        it fixes exports(Tourism)
      """)
  })
}

test "the quantities are listed as a scenario names them" with scenarios {
  with_fiji(() => {
    write_file("table.csv", ",A,B\nA,,5\nB,5,\n")
    write_file("accounts.csv", "account,kind,workers\nA,industry,\nB,household,1200\n")
    expect run_command("quantities table.csv accounts.csv").stdout == """
      quantity         level  by default
      price(A)         1.000  free
      output(A)          5.0  free
      productivity(A)  1.000  fixed
      income(B)          5.0  free
      wage(B)          1.000  free
      real_wage(B)     1.000  free
      jobs(B)          1,200  fixed
      purchases(B)       5.0  free
      consumer_prices  1.000  fixed

      """
  })
}

test "the help names the rounded table" with scenarios {
  with_fiji(() => {
    expect run_command(each("--help", "run --help")).stdout.contains("rounded")
  })
}

test "the example's rounded table is read back, though a name in it is marked" with scenarios {
  with_fiji(() => {
    rename = "+65 households"
    write_file("table.csv", samples.fiji_table.replace("Urban poor", rename))
    write_file("accounts.csv", samples.fiji_accounts.replace("Urban poor", rename))
    new_table = run_rounded("change demand(Tourism) by -20%").stdout
    expect new_table.count("'+65 households") == 2

    write_file("table.csv", new_table)
    expect run_command("check table.csv accounts.csv").stdout.starts_with("All 17 accounts balance")
    expect run_command("quantities table.csv accounts.csv").stdout
      .contains("income(+65 households)")
    expect run_rounded("fix tax_rate(+65 households)") == CommandResult { stdout: new_table }
  })
}

test "a table with marked names is checked and reported on without the marks" with scenarios {
  with_fiji(() => {
    write_file(
      "table.csv",
      """
        ,Farms,Shops,Work,"'+65 households","'-65 households"
        Farms,,100,,130,270
        Shops,,,,170,430
        Work,500,500,,,
        "'+65 households",,,200,,100
        "'-65 households",,,800,,
        """,
    )
    write_file(
      "accounts.csv",
      """
        account,kind,between_goods
        Farms,industry,
        Shops,industry,
        Work,labour,
        +65 households,household,0.5
        -65 households,household,0.8
        """,
    )
    expect run_command("check table.csv accounts.csv") == printed("""
      All 5 accounts balance, and the model reproduces the table.
      It has 15 quantities, of which a scenario has to fix 4.
      """)

    wanted = """
      The model reproduces the table. Every market clears after the shock, which took 10 steps.
      Amounts are at the table's prices, except income after tax and the trade balance.

      Scenario                      before  after   change
        productivity(Farms), moved   1.000  0.850  -15.00%

      Whole economy             before    after  change
        Real GDP               1,000.0    921.7  -7.83%
        Household consumption  1,000.0    921.7  -7.83%
        Consumer prices          1.000    1.000   0.00%
        Jobs                   1,000.0  1,000.0   0.00%

      Output   before  after   change   price
        Farms   500.0  443.6  -11.28%  +8.27%
        Shops   600.0  573.7   -4.38%  -5.26%

      Jobs     before    after  change    wage  real wage
        Work  1,000.0  1,000.0   0.00%  -7.97%     -7.97%

      Jobs by employer  before  after  change
        Farms            500.0  521.9  +4.38%
        Shops            500.0  478.1  -4.38%

      Purchasing power  before  after  change  income after tax  cost of living
        +65 households   300.0  274.7  -8.42%            -7.97%          +0.49%
        -65 households   800.0  737.8  -7.77%            -7.97%          -0.21%

      """
    expect run_text("change productivity(Farms) by -15%\n") == CommandResult { stdout: wanted }
  })
}

// What a spreadsheet would run or convert, what marks it, and what might pass for a separator.
const name_pieces: List<Text> = [
  "+",
  "-",
  "=",
  "@",
  "'",
  "'",
  "\"",
  ",",
  ";",
  "|",
  " ",
  "a",
  "1",
  "007",
  "true",
  "sep=",
  "\u{ff1d}",
]

// Each name is new, or an earlier one with a mark of its own. They may all be codes with parts.
fn odd_names(seed: u32, count: Int) -> List<Text> {
  var rng = random.new(seed), names = List<Text>()
  ending = made_up.pick(edit rng, ["", "", ";a;1", "|a|1", "1"])
  pieces = made_up.pick(edit rng, [name_pieces, name_pieces, ["a", "1", "|"], ["a", "1", ";"]])
  while names.size < count {
    name = if rng.chance(0.3) and rng.choice(names) is some(earlier) {
      "'{earlier}"
    } else {
      List.filled_by(rng.between(1, 4), _ => made_up.pick(edit rng, pieces)).join("") + ending
    }

    if name == name.trim() { names.push_unique(name) }
  }

  names
}

// Every cell is in quotes, so that no name can be taken for anything else.
fn quoted_lines(rows: [List<Text>]) -> Text {
  rows.map(row => row.map(cell => "\"{cell.replace("\"", "\"\"")}\"").join("\t")).join("\n")
}

test "whatever the accounts are called, a new table is read as the one that it was printed from" (
  seed: u32,
) with scenarios {
  [a, b, work, homes] = odd_names(seed, 4) else panic("there are four")
  with_fiji(() => {
    write_file("table.csv", quoted_lines([
      ["", a, b, work, homes],
      [a, "", "", "", "10"],
      [b, "", "", "", "20"],
      [work, "10", "20", "", ""],
      [homes, "", "", "30", ""],
    ]))
    write_file("accounts.csv", quoted_lines([
      ["account", "kind", "between_goods"],
      [homes, "household", "2"],
      [work, "labour", ""],
      [b, "industry", ""],
      [a, "industry", ""],
    ]))
    write_file("s", "change productivity({a}) by 0%")

    commands = ["check table.csv accounts.csv", "quantities table.csv accounts.csv"].map(
      each => copy each
    ) + shows().map(show => "run table.csv accounts.csv s --show {show}")
    original = commands.map(command => run_command(command))
    expect original.all(result => result.exit_code == 0)
    expect original[1].stdout.contains("price({a})") and original[1].stdout.contains("wage({work})")

    write_file("table.csv", run_command("run table.csv accounts.csv s --show rounded").stdout)
    expect commands.map(command => run_command(command)) == original
  })
}

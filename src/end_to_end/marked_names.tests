// Names that a printed table marks with an apostrophe, and how they're read back.
import random
import server/scenarios { CommandResult, run_command, write_file }
import ../made_up
import ../main { printed, run_rounded, run_text, shows, with_fiji, with_files }
import ../samples

const marked_names_report: Str = embed "expected/marked-names-report.txt"

// What a spreadsheet would run or convert, what marks it, and what might pass for a separator.
const name_pieces: List<Text> = [
  "+",
  "-",
  "=",
  "@",
  "'",
  "'",
  "\"",
  ",",
  ";",
  "|",
  " ",
  "a",
  "1",
  "007",
  "true",
  "sep=",
  "\u{ff1d}",
]

// Each name is new, or an earlier one with a mark of its own. They may all be codes with parts.
fn odd_names(seed: u32, count: Int) -> List<Text> {
  var rng = random.new(seed), names = List<Text>()
  ending = made_up.pick(edit rng, ["", "", ";a;1", "|a|1", "1"])
  pieces = made_up.pick(edit rng, [name_pieces, name_pieces, ["a", "1", "|"], ["a", "1", ";"]])
  while names.size < count {
    name = if rng.chance(0.3) and rng.choice(names) is some(earlier) {
      "'{earlier}"
    } else {
      List.filled_by(rng.between(1, 4), _ => made_up.pick(edit rng, pieces)).join("") + ending
    }

    if name == name.trim() { names.push_unique(name) }
  }

  names
}

// Every cell is in quotes, so that no name can be taken for anything else.
fn quoted_lines(rows: [List<Text>]) -> Text {
  rows.map(row => row.map(cell => "\"{cell.replace("\"", "\"\"")}\"").join("\t")).join("\n")
}

test "the example's rounded table is read back, though a name in it is marked" with scenarios {
  with_fiji(() => {
    rename = "+65 households"
    write_file("table.csv", samples.fiji_table.replace("Urban poor", rename))
    write_file("accounts.csv", samples.fiji_accounts.replace("Urban poor", rename))
    new_table = run_rounded("change demand(Tourism) by -20%").stdout
    expect new_table.count("'+65 households") == 2

    write_file("table.csv", new_table)
    expect run_command("check table.csv accounts.csv").stdout.starts_with("All 17 accounts balance")
    expect run_command("quantities table.csv accounts.csv").stdout
      .contains("income(+65 households)")
    expect run_rounded("fix tax_rate(+65 households)") == CommandResult { stdout: new_table }
  })
}

test "a table with marked names is checked and reported on without the marks" with scenarios {
  table_text = """
    ,Farms,Shops,Work,"'+65 households","'-65 households"
    Farms,,100,,130,270
    Shops,,,,170,430
    Work,500,500,,,
    "'+65 households",,,200,,100
    "'-65 households",,,800,,
    """
  accounts_text = """
    account,kind,between_goods
    Farms,industry,
    Shops,industry,
    Work,labour,
    +65 households,household,0.5
    -65 households,household,0.8
    """

  with_files(table_text, accounts_text, () => {
    expect run_command("check table.csv accounts.csv") == printed("""
      All 5 accounts balance, and the model reproduces the table.
      It has 15 quantities, of which a scenario has to fix 4.
      """)

    expect run_text("change productivity(Farms) by -15%\n")
      == CommandResult { stdout: marked_names_report }
  })
}

test "whatever the accounts are called, a new table is read as the one that it was printed from" (
  seed: u32,
) with scenarios {
  [a, b, work, homes] = odd_names(seed, 4) else panic("there are four")
  with_fiji(() => {
    write_file("table.csv", quoted_lines([
      ["", a, b, work, homes],
      [a, "", "", "", "10"],
      [b, "", "", "", "20"],
      [work, "10", "20", "", ""],
      [homes, "", "", "30", ""],
    ]))
    write_file("accounts.csv", quoted_lines([
      ["account", "kind", "between_goods"],
      [homes, "household", "2"],
      [work, "labour", ""],
      [b, "industry", ""],
      [a, "industry", ""],
    ]))
    write_file("s", "change productivity({a}) by 0%")

    commands = ["check table.csv accounts.csv", "quantities table.csv accounts.csv"].map(
      each => copy each
    ) + shows().map(show => "run table.csv accounts.csv s --show {show}")
    original = commands.map(command => run_command(command))
    expect original.all(result => result.exit_code == 0)
    expect original[1].stdout.contains("price({a})") and original[1].stdout.contains("wage({work})")

    write_file("table.csv", run_command("run table.csv accounts.csv s --show rounded").stdout)
    expect commands.map(command => run_command(command)) == original
  })
}

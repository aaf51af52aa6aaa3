// The warning about an unstable economy, and where each command puts it.
import server/scenarios { CommandResult, run_command, write_file }
import ../main { run_text, shows, with_fiji }
import ../samples

const unstable_report: Str = embed "expected/unstable-report.txt"
const fixed_wage_report: Str = embed "expected/fixed-wage-report.txt"

// This is written out apart from the program's, so that a slip there can't change it too.
pub const warning_line = "Warning: this economy is unstable, so prices may move the wrong way. Check export_demand and local_or_imported.\n"

// A farm that exports half of what it makes. It's unstable if both elasticities are low.
pub fn write_farm(local_or_imported: F64, export_demand: F64) {
  write_file("table.csv", ",Farm,Homes,World\nFarm,,500,500\nHomes,1000,,\nWorld,,500,\n")
  write_file(
    "accounts.csv",
    """
      account,kind,local_or_imported,export_demand
      Farm,industry,,{export_demand}
      Homes,household,{local_or_imported},
      World,world,,
      """,
  )
}

test "check begins with a warning just if the economy is unstable" with scenarios {
  with_fiji(() => {
    usual = """
      All 3 accounts balance, and the model reproduces the table.
      It has 14 quantities, of which a scenario has to fix 6.

      """
    write_farm(0.2, 0.39)
    expect run_command("check table.csv accounts.csv")
      == CommandResult { stdout: warning_line + usual }
    write_farm(0.2, 0.41)
    expect run_command("check table.csv accounts.csv") == CommandResult { stdout: usual }
    write_farm(0.0, 0.5)
    expect run_command("check table.csv accounts.csv") == CommandResult { stdout: usual }
  })
}

test "a report on an unstable economy begins with the warning" with scenarios {
  with_fiji(() => {
    write_farm(0.0, 0.0)
    write_file("s", "change demand(Farm) by -20%\n")
    expect run_command("run table.csv accounts.csv s --steps 100")
      == CommandResult { stdout: warning_line + unstable_report }
  })
}

test "so does one whose scenario fixes wages, and behaves well" with scenarios {
  with_fiji(() => {
    write_farm(0.0, 0.0)
    expect run_text("change demand(Farm) by -20%\nfix wage(Homes)\nfree jobs(Homes)\n")
      == CommandResult { stdout: warning_line + fixed_wage_report }
  })
}

test "the example warns with the elasticities of the short run, where wages rise as tourism falls"
    with scenarios {
  with_fiji(() => {
    write_file("accounts.csv", samples.short_run_accounts())
    printed = run_command("run table.csv accounts.csv tourism.txt").stdout
    expect printed.starts_with(warning_line) and printed.contains("+262.")
  })
}

test "with CSV or payments the warning goes to standard error, and a stable economy has none"
    with scenarios {
  with_fiji(() => {
    write_file("s", "# No shock.\n")
    for (export_demand, stderr) in [(0.0, warning_line), (2.0, "")] {
      write_farm(0.0, export_demand)
      expect run_command("run table.csv accounts.csv s --show payments") == CommandResult {
        stdout: ",Farm,Homes,World\nFarm,,500,500\nHomes,1000,,\nWorld,,500,\n",
        stderr,
      }

      figures = run_command("run table.csv accounts.csv s --show csv")
      expect figures.exit_code == 0 and figures.stderr == stderr
      expect figures.stdout.starts_with("section,") and not figures.stdout.contains("Warning")
    }
  })
}

test "a run with no equilibrium warns once on standard error, if the economy is unstable"
    with scenarios {
  with_fiji(() => {
    expect run_text("change purchases(Government) by 500%").stderr
      .starts_with("island: s: no equilibrium")

    write_farm(0.0, 0.0)
    write_file("s", "change demand(Farm) by 150%\n")
    for show in shows() {
      stuck = run_command("run table.csv accounts.csv s --show {show}")
      expect stuck.exit_code == 4 and stuck.stdout == ""
      expect stuck.stderr.starts_with("{warning_line}island: s: no equilibrium")
      expect stuck.stderr.count("Warning") == 1
    }
  })
}

test "quantities, and a command that's refused, give no warning" with scenarios {
  with_fiji(() => {
    write_farm(0.0, 0.0)
    listed = run_command("quantities table.csv accounts.csv")
    expect listed.stderr == "" and listed.stdout.starts_with("quantity")
    expect not run_command("run table.csv accounts.csv missing").stderr.contains("Warning")

    for text in ["nonsense", "free jobs(Homes)", "free jobs(Homes)\nfix exports(Farm)"] {
      write_file("s", text)
      for show in shows() {
        result = run_command("run table.csv accounts.csv s --show {show}")
        expect result.exit_code == 1
          and result.stdout == ""
          and not result.stderr.contains("Warning")
      }
    }
  })
}

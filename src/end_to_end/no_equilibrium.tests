// Shocks that have no answer, and what's said of them.
import server/scenarios { run_command, write_file }
import ../accounts { Choice }
import ../main { printed, run_rounded, run_text, with_fiji, with_files, with_taxed_fiji }
import ../samples

// This is written out apart from the program's, so that a slip there can't change it too.
const elasticity_line = "  An elasticity above 1,000 may be the cause. Try 1,000 or less.\n"

test "no results are printed unless there's an answer" with scenarios {
  with_fiji(() => {
    open = run_text("fix output(Tourism)\nfix exports(Tourism)\nfree jobs(*)")
    expect open.exit_code == 1 and open.stdout == "" and open.stderr.contains("don't determine")

    stuck = run_text("change purchases(Government) by 500%")
    expect stuck.exit_code == 4 and stuck.stdout == ""
    expect stuck.stderr.contains("purchases(Savings) had moved the most, from 2,220.000 to 0.")
    expect run_command("run table.csv accounts.csv tourism.txt --steps 0").exit_code == 2
  })
}

// On the way, VAT is a subsidy. At -50% that takes investment to zero.
test "a shock whose equilibrium ends partway has no answer, even in one step" with scenarios {
  with_taxed_fiji(() => {
    for steps in [1, 2, 3, 10, 100] {
      command = "run table.csv accounts.csv s --steps {steps}"
      write_file("s", "set vat_rate(*) to -50%\nset vat_scale to 0\n")
      stuck = run_command(command)
      expect stuck.exit_code == 4 and stuck.stdout == ""
      expect stuck.stderr.contains("no equilibrium was found beyond 34% of the shock")

      write_file("s", "set vat_rate(*) to -40%\nset vat_scale to 0\n")
      expect run_command(command).exit_code == 0
    }
  })
}

test "one whose subsidy on the way can be paid for is answered in one step" with scenarios {
  table_text = """
    ,Farms,Work,Homes,Gov,Savings,VAT
    Farms,,,700,100,200,
    Work,1000,,,,,
    Homes,,1000,,,,
    Gov,,,80,,,70
    Savings,,,150,50,,
    VAT,,,70,,,
    """
  accounts_text = "account,kind\nFarms,industry\nWork,labour\nHomes,household\nGov,government\nSavings,savings\nVAT,vat\n"

  with_files(table_text, accounts_text, () => {
    shock = "set vat_rate(Homes) to -20%\nset vat_scale to 0\nset tax_rate(Homes) to 20%\n"
    expect run_rounded(shock, "--steps 1") == printed("""
      ,Farms,Work,Homes,Gov,Savings,VAT
      Farms,,,737,110,253,
      Work,1100,,,,,
      Homes,,1100,,,,
      Gov,,,220,,,
      Savings,,,143,110,,
      VAT,,,,,,
      """)
  })
}

test "with world prices taken as given, a run with no answer points to the elasticity"
    with scenarios {
  with_fiji(() => {
    usual = samples.fiji_accounts
    write_file("accounts.csv", samples.with_elasticity(usual, [:export_demand], 10000.0))
    stuck = run_text("change productivity(Farming) by -10%")
    expect stuck.exit_code == 4 and stuck.stdout == ""
    expect stuck.stderr.ends_with(".\n{elasticity_line}")

    write_file("accounts.csv", samples.with_elasticity(usual, [:export_demand], 1000.0))
    expect run_text("change productivity(Farming) by -10%").exit_code == 0
  })
}

// The world's own elasticities are never used, but they're in the file.
test "just when there's no equilibrium, any elasticity above 1,000 is pointed to" with scenarios {
  (account, choice) = (each("Hotels", "World"), each(Choice.all))
  with_taxed_fiji(() => {
    for (elasticity, ending) in [
      (1000.0, ""),
      (1000.5, elasticity_line),
      (1001.0, elasticity_line),
    ] {
      write_file(
        "accounts.csv",
        samples.with_elasticity(samples.taxed_fiji_accounts, [choice], elasticity, account),
      )

      stuck = run_text("set vat_rate(*) to -50%\nset vat_scale to 0\n")
      expect stuck.exit_code == 4 and stuck.stdout == ""
      expect stuck.stderr.cut_text("had moved the most") is (_, some(rest))
        and rest.cut('\n').1 == ending

      expect run_text("").stderr == ""
      open = run_text("fix output(Tourism)\nfix exports(Tourism)\nfree jobs(*)")
      expect open.exit_code == 1 and not open.stderr.contains("1,000")
    }
  })
}

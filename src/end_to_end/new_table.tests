// The table after a shock, as --show payments and --show rounded print it.
import csv
import server/scenarios { CommandResult, run_command, write_file }
import ../main { printed, run_rounded, run_text, with_fiji, with_files, with_small_taxed }
import ../samples
import ./warning { warning_line, write_farm }

fn printed_payments(scenario_text: Str) -> List<List<F64>> {
  rows = csv.rows(run_text(scenario_text, "--show payments").stdout, ',')
  rows[1..].map(row => row[1..].map(cell => {
    if cell.is_empty() { 0.0 } else { cell.to_float() else panic("a payment is a number") }
  }))
}

fn write_farm_and_hotel(unit: Int) {
  write_file(
    "table.csv",
    """
      ,Farm,Hotel,Work,Homes,World
      Farm,,{100 * unit},,{500 * unit},{200 * unit}
      Hotel,,,,{100 * unit},{700 * unit}
      Work,{800 * unit},{540 * unit},,,
      Homes,,,{1340 * unit},,{100 * unit}
      World,,{160 * unit},,{840 * unit},
      """,
  )
  write_file(
    "accounts.csv",
    """
      account,kind,between_goods,local_or_imported,export_demand
      Farm,industry,,,4
      Hotel,industry,,1.5,2
      Work,labour,,,
      Homes,household,0.7,2,
      World,world,,,
      """,
  )
}

test "with no shock the table is printed back, and after one it still balances" with scenarios {
  with_fiji(() => {
    original = samples.fiji().payments.cells
    expect printed_payments("").map(row => row.map(amount => amount.round().to_int_clamped()))
      == original

    after = printed_payments("change demand(Tourism) by -20%")
    expect after[6][16] < 2500.0
    for at, row in after { expect row.sum().is_near(after.sum(each => each[at]), 1e-9) }
  })
}

test "a world whose payments have ended pays and receives nothing at all" with scenarios {
  table_text = ",A,H,S,B\nA,,900,300,\nH,1200,,,7\nS,,307,,-7\nB,,,,\n"
  accounts_text = "account,kind\nA,industry\nH,household\nS,savings\nB,world\n"

  with_files(table_text, accounts_text, () => {
    write_file("s", "free inflow(S)\nfix consumer_prices\nset inflow(H) to 0")
    for steps in [1, 10, 100] {
      command = "run table.csv accounts.csv s --steps {steps}"
      rows = csv.rows(run_command("{command} --show payments").stdout, ',')
      expect rows[4] == ["B", "", "", "", ""]
      expect rows.map(row => row[4]) == ["B", "", "", "", ""]

      figures = csv.rows(run_command("{command} --show csv").stdout, ',')
      expect figures.any(row => row == ["Scenario", "inflow(S), freed", "level", "-7", "0", ""])
    }
  })
}

test "with no shock the rounded table is the original, in the order of its columns" with scenarios {
  with_small_taxed(() => {
    write_file(
      "table.csv",
      """
        ,Farm,Hotel,Work,Homes,Gov,Saving,World,Duty,VAT
        VAT,0,15,0,120,6,0,0,0,0
        Duty,16,40,0,100,0,10,0,0,0
        World,160,160,0,500,0,200,0,0,0
        Saving,0,0,0,100,230,0,20,0,0
        Gov,24,20,0,130,0,0,0,166,141
        Homes,0,0,1400,0,50,0,100,0,0
        Work,800,465,0,0,135,0,0,0,0
        Hotel,0,0,0,100,0,0,700,0,0
        Farm,0,100,0,500,60,140,200,0,0
        """,
    )
    expect run_rounded("# No shock.\n") == printed(samples.small_taxed_table)
  })
}

test "in a rounded table, a tax that's ended or comes to nothing is blank" with scenarios {
  with_small_taxed(() => {
    expect run_rounded("set duty_scale to 0\nset vat_scale to 1.55\n") == printed("""
      ,Farm,Hotel,Work,Homes,Gov,Saving,World,Duty,VAT
      Farm,,89,,433,58,99,222,,
      Hotel,,,,86,,,748,,
      Work,730,507,,,132,,,,
      Homes,,,1369,,47,,100,,
      Gov,22,21,,127,,,,,204
      Saving,,,,98,128,,20,,
      World,149,195,,599,,147,,,
      Duty,,,,,,,,,
      VAT,,22,,173,9,,,,
      """)

    expect run_rounded("set vat_scale to -0.001\nset duty_scale to 2.03\n", "--steps 3")
      == printed("""
        ,Farm,Hotel,Work,Homes,Gov,Saving,World,Duty,VAT
        Farm,,111,,599,63,143,175,,
        Hotel,,,,120,,,662,,
        Work,864,444,,,140,,,,
        Homes,,,1448,,50,,100,,
        Gov,26,20,,134,,,,309,
        Saving,,,,103,236,,20,,
        World,167,137,,457,,196,,,
        Duty,34,70,,185,,20,,,
        VAT,,,,,,,,,
        """)
  })
}

test "so is a government that ends along with its free VAT" with scenarios {
  table_text = """
    ,Farms,Rural,Urban,Gov,VAT
    Farms,,600,400,,
    Rural,500,,,160,
    Urban,500,,,,
    Gov,,,,,160
    VAT,,60,100,,
    """
  accounts_text = """
    account,kind,between_factors
    Farms,industry,1
    Rural,household,
    Urban,household,
    Gov,government,
    VAT,vat,
    """

  with_files(table_text, accounts_text, () => {
    expect run_rounded("set transfers(Rural) to 0\nfree vat_scale\n") == printed("""
      ,Farms,Rural,Urban,Gov,VAT
      Farms,,580,580,,
      Rural,580,,,,
      Urban,580,,,,
      Gov,,,,,
      VAT,,,,,
      """)
  })
}

test "so is a world whose remittances stop" with scenarios {
  table_text = """
    ,Farms,Homes,Savings,World
    Farms,,900,300,
    Homes,1200,,,50
    Savings,,350,,-50
    World,,,,
    """
  accounts_text = """
    account,kind
    Farms,industry
    Homes,household
    Savings,savings
    World,world
    """

  with_files(table_text, accounts_text, () => {
    expect run_rounded("set inflow(Homes) to 0\nfree inflow(Savings)\nfix consumer_prices\n")
      == printed("""
        ,Farms,Homes,Savings,World
        Farms,,864,336,
        Homes,1200,,,
        Savings,,336,,
        World,,,,
        """)
  })
}

test "the rounded table after a fall in tourism, and after a devaluation" with scenarios {
  with_fiji(() => {
    write_farm_and_hotel(1)
    expect run_rounded("change demand(Hotel) by -20%\n") == printed("""
      ,Farm,Hotel,Work,Homes,World
      Farm,,89,,490,235
      Hotel,,,,98,585
      Work,814,456,,,
      Homes,,,1270,,100
      World,,138,,782,
      """)

    write_farm_and_hotel(1_000_000)
    expect run_rounded("change exchange_rate by 25%\n") == printed("""
      ,Farm,Hotel,Work,Homes,World
      Farm,,125000000,,625000000,250000000
      Hotel,,,,125000000,875000000
      Work,1000000000,675000000,,,
      Homes,,,1675000000,,125000000
      World,,200000000,,1050000000,
      """)
  })
}

test "a rounded table is warned of and refused as the payments are" with scenarios {
  with_fiji(() => {
    write_farm(0.0, 0.0)
    expect run_rounded("change demand(Farm) by 10%\n") == CommandResult {
      stdout: ",Farm,Homes,World\nFarm,,368,450\nHomes,818,,\nWorld,,450,\n",
      stderr: warning_line,
    }

    stuck = run_rounded("change demand(Farm) by 150%\n")
    expect stuck.exit_code == 4 and stuck.stdout == "" and stuck.stderr.contains("equilibrium")
    expect stuck == run_command("run table.csv accounts.csv s --show payments")

    write_farm_and_hotel(1)
    open = run_rounded("free jobs(Work)\n")
    expect open.exit_code == 1 and open.stdout == "" and open.stderr.contains("fixes")
    expect open == run_command("run table.csv accounts.csv s --show payments")
  })
}

test "the example's rounded table is accepted as a table, though its nearest numbers wouldn't be"
    with scenarios {
  with_fiji(() => {
    shock = "change demand(Tourism) by -20%"
    nearest = printed_payments(shock).map(row => row.map(amount => amount.round()))
    expect nearest[1].sum() != nearest.sum(row => row[1])

    result = run_rounded(shock)
    expect run_rounded(shock, "--steps {each(1, 37)}") == result
    write_file("table.csv", result.stdout)
    expect run_command("check table.csv accounts.csv").stdout.starts_with("All 17 accounts balance")
  })
}

// The command. It reads the files and prints the answer, and no other module uses a port.
import cli
import io
import ./accounts
import ./calibration { Calibrated, calibrate }
import ./economy { Economy }
import ./equilibrium { Solution }
import ./experiment { Experiment }
import ./newton { Steps }
import ./no_answer { NoAnswer }
import ./refusal { Refusal }
import ./report
import ./results
import ./rounding
import ./scenario
import ./stability { is_unstable, warning }
import ./table_file

// Fits a model of a small economy to a table of payments, and works out what a shock does to it.
type Command =
  | check(payments: cli.File, accounts: cli.File)       // fit the model to the table
  | quantities(payments: cli.File, accounts: cli.File)  // list what a scenario can name
  // apply a shock, and --show report, csv, payments or rounded
  | run(payments: cli.File, accounts: cli.File, scenario: cli.File, RunOptions)

data RunOptions {
  steps: Steps = 10,     // apply the shock in at least this many steps
  show: Show = :report,  // a report, its figures as CSV, or the new table, as it is or rounded
}

type Show = report | csv | payments | rounded

Command is cli.Cli
RunOptions is cli.Cli { show as "--show" }

table Exit    | code: u8 {
  refused     | 1
  unreadable  | 2
  output_lost | 3
  no_answer   | 4
}

type Failure { exit: Exit, message: Text }

// Only an answer that the solver has checked is ever laid out.
claim before results.sections(experiment, levels) {
  any equilibrium.solve(solved, _) returned solution {
    identical(solved, experiment) and identical(solution.levels, levels)
  }
}

claim before report.payments_as_csv(_, cells) {
  any equilibrium.solve(solved, _) returned solution {
    identical(cells, solved.fitted.model.ledger(solution.levels).cells)
  }
}

claim before rounding.round_table(cells) {
  any equilibrium.solve(solved, _) returned solution {
    identical(cells, solved.fitted.model.ledger(solution.levels).cells)
  }
}

claim before report.rounded_as_csv(_, wholes) {
  any rounding.round_table(_) returned some(found) { identical(wholes, found) }
}

// Passes the file's text to `parse`, and blames that file for any refusal.
fn load<T: Owned>(file: cli.File, parse: fn(Str) -> T fails Refusal) -> T {
  text = io.read_text(file.path()) catch e {
    fail Failure { exit: :unreadable, message: "{e.unquoted()}" }
  }

  parse(text) catch refusal {
    fail Failure { exit: :refused, message: refusal.in_file("{file}") }
  }
}

fn load_model(table_name: cli.File, accounts_name: cli.File) -> Calibrated {
  payments = load(table_name, table_file.read)
  load(accounts_name, text => {
    calibrate(Economy.new(payments, accounts.read(text, payments.headings)))
  })
}

fn answer(command: Command) -> Text {
  match command {
    :check(table_name, accounts_name) => summary(load_model(table_name, accounts_name))
    :quantities(table_name, accounts_name) => {
      results.quantity_list(load_model(table_name, accounts_name).model)
    }
    :run(table_name, accounts_name, scenario_name, options) => {
      run_scenario(load_model(table_name, accounts_name), scenario_name, options)
    }
  }
}

fn with_warning(fitted: Calibrated, text: Str) -> Text {
  claim if is_unstable(fitted) { result == "{warning}\n{text}" } else { result == text }

  if is_unstable(fitted) { "{warning}\n{text}" } else { text }
}

// This is for when the output is data, or there is none.
fn warn_on_stderr(fitted: Calibrated) {
  if is_unstable(fitted) { io.print_error(warning) }
}

fn summary(fitted: Calibrated) -> Text {
  claim any with_warning(judged, _) returned text { identical(judged, fitted) and text == result }

  with_warning(fitted, """
    All {fitted.model.economy.actors.size} accounts balance, and the model reproduces the table.
    It has {fitted.model.quantities.all.size} quantities, of which a scenario has to fix {fitted.needed_fixed()}.

    """)
}

// Returns the run's output, and sends any warning where it belongs.
fn run_scenario(fitted: Calibrated, file: cli.File, options: RunOptions) -> Text {
  claim if succeeds and options.show == :report {
    any with_warning(judged, _) returned text { identical(judged, fitted) and text == result }
  }

  // In any other case but a refusal, the warning goes to standard error.
  spec is_aside = if succeeds {
    options.show != :report
  } else {
    fails Failure { exit: :no_answer, .. }
  }

  claim (io.print_error called) == (is_aside and is_unstable(fitted))
  claim before io.print_error(line) { line == warning }

  output = solve_and_lay_out(fitted, file, options) catch failure {
    if failure.exit == :no_answer { warn_on_stderr(fitted) }
    fail failure
  }

  if options.show == :report { return with_warning(fitted, output) }
  warn_on_stderr(fitted)
  output
}

fn solve_and_lay_out(fitted: Calibrated, file: cli.File, options: RunOptions) -> Text {
  experiment = load(file, text => scenario.read(text, fitted))
  solution = equilibrium.solve(experiment, options.steps) catch reason {
    fail Failure { exit: exit_for(reason), message: "{file}: {reason.describe()}" }
  }

  lay_out(experiment, solution, options.show) else fail Failure {
    exit: :no_answer,
    message: "{file}: the new table can't be rounded so that it balances. Use --show payments",
  }
}

// Leaving a quantity undetermined is a mistake in the scenario.
table exit_for(reason: NoAnswer) -> Exit {
  :undetermined(_) => :refused
  :stuck(_)        => :no_answer
}

// Returns none if the table is to be rounded, and can't be.
fn lay_out(experiment: Experiment, solution: Solution, show: Show) -> Text? {
  model = experiment.fitted.model
  match show {
    :report => results.introduction(model.economy, solution.steps)
      + report.as_text(results.sections(experiment, solution.levels))
    :csv => report.as_csv(results.sections(experiment, solution.levels))
    :payments => report.payments_as_csv(model.economy.names(), model.ledger(solution.levels).cells)
    :rounded => {
      wholes = try rounding.round_table(model.ledger(solution.levels).cells)
      report.rounded_as_csv(model.economy.names(), wholes)
    }
  }
}

fn print_answer(command: Command) {
  output = answer(command)
  io.with_stdout(add => add(output)) catch e {
    fail Failure { exit: :output_lost, message: "the output is incomplete: {e}" }
  }
}

fn main() -> u8 {
  command = cli.read<Command>("island") catch e { return cli.report(e) }
  print_answer(command) catch failure {
    io.print_error("island: {failure.message}")
    return failure.exit.code
  }

  0
}

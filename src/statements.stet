// The lines of a scenario, before they're matched with a model's quantities.
import ./refusal { Refusal }

pub type Action =
  | fix
  | free
  | change_by_percent(F64)
  | change_by_points(F64)
  | set_to(F64)
  | set_to_percent(F64)

pub data Statement { line: Int, quantity: Text, action: Action }

pub fn Statement.refusal(self, message: Str) -> Refusal { Refusal { line: @line, message } }

pub fn Statement.is_wildcard(self) -> Bool { @quantity.cut('(') is (_, some("*)")) }

const forms = """
  expected one of these, where Q is a quantity such as demand(Tourism):
    change Q by -20%
    change Q by 2 points
    set Q to 150
    set Q to 12%
    fix Q
    free Q
  """

pub fn read(text: Str) -> List<Statement> {
  var statements = List<Statement>()
  for index, untrimmed in text.trim_prefix("\u{feff}").lines() {
    (line, words) = (index + 1, untrimmed.trim())
    if words.chars.any(c => is_line_break(c)) {
      fail Refusal {
        line,
        message: "this line has an unusual line break. End lines with LF or CR LF",
      }
    }

    if words.is_empty() or words.starts_with("#") { continue }
    statement = read_statement(line, words) else fail Refusal { line, message: forms }
    statements.push(statement)
  }

  statements
}

// An editor may start a new line at any of these, so what follows one mustn't pass for a comment.
fn is_line_break(c: Char) -> Bool {
  c is '\r' | '\u{b}' | '\u{c}' | '\u{85}' | '\u{2028}' | '\u{2029}'
}

fn read_statement(line: Int, text: Str) -> Statement? {
  verb = try text.words().first()
  rest = text[verb.size..].trim()

  // An account's name may have spaces and parentheses in it.
  end = if rest.find_last(')') is some(at) { at + 1 } else { (try rest.words().first()).size }
  action = try read_action(verb, rest[end..].words().list())
  Statement { line, quantity: rest[..end], action }
}

fn read_action(verb: Str, words: [Str]) -> Action? {
  match (verb, words) {
    ("fix", []) => :fix
    ("free", []) => :free
    ("change", ["by", amount]) => :change_by_percent(try read_number(try amount.strip_suffix("%")))
    ("change", ["by", amount, "point" | "points"]) => :change_by_points(try read_number(amount))
    ("set", ["to", amount]) => match amount.strip_suffix("%") {
      some(percent) => :set_to_percent(try read_number(percent))
      none => :set_to(try read_number(amount))
    }
    else => none
  }
}

fn read_number(text: Str) -> F64? {
  number = try text.to_float()
  if number.is_finite() { number } else { none }
}

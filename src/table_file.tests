fn refusal_of(text: Str) -> Text {
  _ = read(text) catch refusal { return refusal.in_file("t") }
  "accepted"
}

test "rows are receipts and columns are payments, and rows may come in any order" {
  found = read(",A,B,C\nC,,5,\nA,,,5\nB,5,,\n")
  expect found.headings == ["A", "B", "C"]
  expect found.cells == [[0, 0, 5], [5, 0, 0], [0, 5, 0]]
}

test "a spreadsheet's marks, semicolons, spaces and empty rows are read" {
  expect read("\u{feff}to/from; A ;B\r\nA;-1; 7\r\n;;\r\nB;7;\r\n").cells == [[-1, 7], [7, 0]]
}

test "a table laid out as the program prints it has commas, whatever is in its names" {
  (a, b) = each(("01|Farms|rural", "02|Homes|rural"), ("01;Farms;rural", "02;Homes;rural"))
  expect read(",{a},{b}\n{a},,7\n{b},7,\n").headings == [a, b]
}

test "a corner that only begins with a comma doesn't decide the separator" {
  expect read(", F$;A;B\nA;;7\nB;7;\n").headings == ["A", "B"]
}

test "a gap of one is refused, however large the payments" {
  expect refusal_of(",A,B\nA,,9007199254740993\nB,9007199254740992,\n") == """
    t: the table doesn't balance
      A receives 9,007,199,254,740,993 but pays 9,007,199,254,740,992, a gap of 1
      B receives 9,007,199,254,740,992 but pays 9,007,199,254,740,993, a gap of 1
    """
}

test "totals don't overflow or wrap" {
  most = Int.max_value()
  expect read(",A,B\nA,{most},{most}\nB,{most},{most}\n").total(0) == i128(most) * 2
  expect refusal_of(",A,B,C,D\nA,,{most},{most},2\nB,,,,\nC,,,,\nD,,,,\n")
    .contains("A receives 18,446,744,073,709,551,616 but pays 0")
}

test "money that goes round in circles balances, until one payment is changed" (
  circles: List<(u8, u8, u8, i32)>,
  slip: i8,
) {
  var cells = List.filled(4, List.filled(4, 0))
  for (a, b, c, amount) in circles {
    for (payer, payee) in [(a, b), (b, c), (c, a)] { cells[payee % 4][payer % 4] += amount }
  }

  cells[1][3] += slip
  var text = ",0,1,2,3\n"
  for payee, row in cells {
    text.add("{payee},{row.map(amount => "{amount}").join(",")}\n")
  }

  if slip == 0 { expect read(text).cells == cells } else { expect read(text) fails _ }
}

test "each mistake is named" {
  expect refusal_of("") == "t: the file is empty"
  expect refusal_of("A\n") == "t:1: the first row has to name the accounts"
  expect refusal_of(",A,\n") == "t:1: column 3 has no name"
  expect refusal_of(",A,A\n") == "t:1: A has two columns"
  expect refusal_of(",\"A\nB\"\n")
    == "t:1: the name of column 2 has a line break or a control character"
  expect refusal_of(",A\n,1\n") == "t:2: this row has no name"
  expect refusal_of(",A\nB,1\n") == "t:2: B has a row but no column"
  expect refusal_of(",A\nA,1\nA,1\n") == "t:3: A has two rows"
  expect refusal_of(",A,B\nA,1,\n") == "t: B has a column but no row"
  expect refusal_of(",A,B\nA,1\n") == "t:2: this row has 2 cells, but the first row has 3"
  expect refusal_of(",A\nA,\"1\n") == "t:2: a quote isn't closed"
  expect refusal_of(",A\nA,1.5\n")
    == "t:2: the payment from A to A is \"1.5\", which isn't a whole number"
  expect refusal_of(",A\nA,9223372036854775808\n").ends_with("Use a larger unit of money")
}

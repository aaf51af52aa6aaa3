fn refusal_of(text: Str) -> Text {
  _ = read(text, ["A", "B"]) catch refusal { return refusal.in_file("a") }
  "accepted"
}

test "accounts come back in the table's order, with the columns that they fill" {
  found = read("kind,account,workers,between_goods\nlabour,B,40,\nindustry,A,,0.5\n", ["A", "B"])
  expect found.map(account => account.kind) == [:industry, :labour]
  expect found[0].elasticity(:between_goods) == 0.5
  expect found[0].elasticity(:export_demand) fails Refusal { line: some(3), .. }
  expect found[1].workers == 40
}

test "an elasticity is a finite number that isn't negative" {
  text = each("-1", "high", "nan", "inf", "1e999")
  expect refusal_of("account,kind,export_demand\nA,industry,{text}\n")
    == "a:2: A has \"{text}\" for export_demand, which takes a number from 0 up"
}

test "only some kinds may have several accounts, and only some may have workers" {
  kind = each(Kind.all)
  two = refusal_of("account,kind\nA,{kind.name}\nB,{kind.name}\n")
  expect (two == "accepted") == (kind is :industry | :labour | :capital | :household)

  counted = refusal_of("account,kind,workers\nA,{kind.name},1\nB,industry,\n")
  expect (counted == "accepted") == (kind is :labour | :household)
}

test "each mistake is named" {
  expect refusal_of("account,kind,jobs\n").starts_with("a:1: \"jobs\" isn't a column")
  expect refusal_of("account,kind,kind\n") == "a:1: there are two kind columns"
  expect refusal_of("account\n") == "a:1: there is no kind column"
  expect refusal_of("account,kind\n,world\n") == "a:2: this row has no account"
  expect refusal_of("account,kind\nA,farm\n").starts_with("a:2: the kind of A has to be one of")
  expect refusal_of("account,kind\nC,world\n") == "a:2: C isn't in the table"
  expect refusal_of("account,kind\nA,world\n") == "a: B is in the table, but has no row here"
  expect refusal_of("account,kind\nA,world\nA,labour\n") == "a:3: A has two rows"
  expect refusal_of("account,kind\nA,world\nB,world\n")
    == "a:3: B is a second world account. Merge it with A"
  expect refusal_of("account,kind,workers\nA,world,5\n")
    == "a:2: A has workers, but isn't a labour or household account"
  expect refusal_of("account,kind,workers\nA,labour,0\n")
    == "a:2: A has \"0\" for workers, which takes a whole number from 1 up"
}

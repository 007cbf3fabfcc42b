fn destination(rules: Str, local: Str, domain: Str) -> Text {
  Table.parse(rules).destination(Address { local, domain }).spelled()
}

const company: List<Text> = [
  "# Sales has moved, apart from its director (who's next).",
  "move sales.old.example new.example",
  "keep dee@sales.old.example",
  "",
  "  move  Sam@Sales.Old.Example \t samuel@eu.new.example.",
  `move "ann lee"@old.example new.example`,
]

test "a mailbox's rule beats its domain's, whichever comes first" {
  rules = each(company, company.reversed()).join(each("\n", "\r\n"))
  expect destination(rules, "Bo", "SALES.old.example") == "Bo@new.example"
  expect destination(rules, "DEE", "sales.old.example.") == "DEE@sales.old.example."
  expect destination(rules, "sam", "sales.old.example") == "samuel@eu.new.example"
  expect destination(rules, "ann lee", "old.example") == `"ann lee"@new.example`
  expect destination(rules, "bo", "old.example") == "bo@old.example"
}

test "a mailbox can leave a domain that's kept" {
  expect destination("keep old.test\nmove ann@old.test new.test", "ann", "old.test")
    == "ann@new.test"
}

test "a domain's rule covers that domain alone" {
  domain = each("eu.old.example", "bold.example", "old.example.org", "example")
  expect destination("move old.example new.example", "ann", domain) == "ann@{domain}"
}

test "moves don't chain" {
  expect destination("move a b\nmove b c\nmove c a", "ann", "a") == "ann@b"
}

test "a tagged address follows its owner's rule, ahead of its domain's" {
  expect destination("move old new\nkeep ann@old", "ann+news", "old") == "ann+news@old"
}

expect BadRule { line: 2, fault: :bad_name }.message()
  == "line 2: an address or a domain is malformed"

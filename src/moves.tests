fn destination(rules: Str, local: Str, domain: Str) -> Text {
  Table.parse(rules).destination(Address { local, domain }).spelled()
}

const company: List<Text> = [
  "# Sales has moved, apart from its director (who's next).",
  "move sales.old.example new.example",
  "keep dee@sales.old.example",
  "",
  "  move  Sam@Sales.Old.Example \t samuel@eu.new.example.",
  `move "ann lee"@old.example new.example`,
]

test "a mailbox's rule beats its domain's, whichever comes first" {
  rules = each(company, company.reversed()).join(each("\n", "\r\n"))
  expect destination(rules, "Bo", "SALES.old.example") == "Bo@new.example"
  expect destination(rules, "DEE", "sales.old.example.") == "DEE@sales.old.example."
  expect destination(rules, "sam", "sales.old.example") == "samuel@eu.new.example"
  expect destination(rules, "ann lee", "old.example") == `"ann lee"@new.example`
  expect destination(rules, "bo", "old.example") == "bo@old.example"
}

test "a mailbox can leave a domain that's kept" {
  expect destination("keep old.test\nmove ann@old.test new.test", "ann", "old.test")
    == "ann@new.test"
}

test "a domain's rule covers that domain alone" {
  domain = each("eu.old.example", "bold.example", "old.example.org", "example")
  expect destination("move old.example new.example", "ann", domain) == "ann@{domain}"
}

test "moves don't chain" {
  expect destination("move a b\nmove b c\nmove c a", "ann", "a") == "ann@b"
}

test "a tagged address follows its owner's rule, ahead of its domain's" {
  expect destination("move old new\nkeep ann@old", "ann+news", "old") == "ann+news@old"
}

fn fault(rules: Str) -> BadRule? {
  _ = Table.parse(rules) catch bad { return bad }
  none
}

test fault {
  ""                         => none
  "move old-1_a b2-c"        => none
  "keep x@a!b"               => some(BadRule { line: 1, fault: :bad_name })
  "move a b\nmove A b"       => none
  "move a b\n\nmove A. c"    => some(BadRule { line: 3, fault: :conflict })
  "move x@a b\nkeep \"X\"@a" => some(BadRule { line: 2, fault: :conflict })
  "move a x@b"               => some(BadRule { line: 1, fault: :domain_to_mailbox })
  "move a"                   => some(BadRule { line: 1, fault: :not_a_rule })
  "keep a b"                 => some(BadRule { line: 1, fault: :not_a_rule })
  "send a b"                 => some(BadRule { line: 1, fault: :not_a_rule })
  "move *.a b"               => some(BadRule { line: 1, fault: :bad_name })
  "move @a b"                => some(BadRule { line: 1, fault: :bad_name })
  "move a b,spy@c"           => some(BadRule { line: 1, fault: :bad_name })
  "send [a@b]"               => some(BadRule { line: 1, fault: :bad_name })
  "move \"x@a b"             => some(BadRule { line: 1, fault: :bad_name })
}

test "a rule that would silently miss its mailbox is refused" {
  rule = each(
    "keep dee@old\u{a0}",
    "keep \u{200b}dee@old",
    "keep “dee@old”",
    "keep *@old",
    "move a b\u{a0}",
  )
  expect fault("move old new\n{rule}") == BadRule { line: 2, fault: :bad_name }
  expect fault("# Sales\rmove old new\r") == BadRule { line: 1, fault: :not_a_rule }
}

expect BadRule { line: 2, fault: :bad_name }.message()
  == "line 2: an address or a domain is malformed"

test "a rule that has lost its domain, or a part of it, is refused" {
  rule = each(
    "move bob@old.example robert",
    "move bob@old.example robert@new",
    "move bob@old.example robert.ng@new.",
    "move sales.old.example new.",
    "move old.example -",
    "keep dee",
    "keep dee.",
  )
  reason: RuleFault = if rule.starts_with("keep") { :kept_has_no_dot } else { :target_has_no_dot }
  expect fault(rule) == BadRule { line: 1, fault: reason }
  expect fault("move a b\n{rule}") == BadRule { line: 2, fault: reason }
}

test "a domain's move to a mailbox is reported ahead of a lost dot, and that ahead of a conflict" {
  expect fault("move old.example robert@new") == BadRule { line: 1, fault: :domain_to_mailbox }
  expect fault("move bob@old.example new.example\nmove bob@old.example robert")
    == BadRule { line: 2, fault: :target_has_no_dot }
}

test "a target needs no dot if its source has none, and a kept mailbox needs none" {
  rule = each(
    "move localhost new.example",
    "move old new",
    "move old. new",
    "move ann@old new",
    "move ann.lee@old. ann@new",
    "keep root@localhost",
    "keep old.example",
  )
  expect fault(rule) is none
}

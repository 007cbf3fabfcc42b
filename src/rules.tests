import ./moves { BadRule, Table }

fn fault(rules: Str) -> BadRule? {
  _ = Table.parse(rules) catch bad { return bad }
  none
}

test fault {
  ""                         => none
  "move old-1_a b2-c"        => none
  "keep x@a!b"               => some(BadRule { line: 1, fault: :bad_name })
  "move a b\nmove A b"       => none
  "move a b\n\nmove A. c"    => some(BadRule { line: 3, fault: :conflict })
  "move x@a b\nkeep \"X\"@a" => some(BadRule { line: 2, fault: :conflict })
  "move a x@b"               => some(BadRule { line: 1, fault: :domain_to_mailbox })
  "move a"                   => some(BadRule { line: 1, fault: :not_a_rule })
  "keep a b"                 => some(BadRule { line: 1, fault: :not_a_rule })
  "send a b"                 => some(BadRule { line: 1, fault: :not_a_rule })
  "move *.a b"               => some(BadRule { line: 1, fault: :bad_name })
  "move @a b"                => some(BadRule { line: 1, fault: :bad_name })
  "move a b,spy@c"           => some(BadRule { line: 1, fault: :bad_name })
  "send [a@b]"               => some(BadRule { line: 1, fault: :bad_name })
  "move \"x@a b"             => some(BadRule { line: 1, fault: :bad_name })
}

test "a rule that would silently miss its mailbox is refused" {
  rule = each(
    "keep dee@old\u{a0}",
    "keep \u{200b}dee@old",
    "keep “dee@old”",
    "keep *@old",
    "move a b\u{a0}",
  )
  expect fault("move old new\n{rule}") == BadRule { line: 2, fault: :bad_name }
  expect fault("# Sales\rmove old new\r") == BadRule { line: 1, fault: :not_a_rule }
}

test "a rule that has lost its domain, or a part of it, is refused" {
  rule = each(
    "move bob@old.example robert",
    "move bob@old.example robert@new",
    "move bob@old.example robert.ng@new.",
    "move sales.old.example new.",
    "move old.example -",
    "keep dee",
    "keep dee.",
  )
  reason: RuleFault = if rule.starts_with("keep") { :kept_has_no_dot } else { :target_has_no_dot }
  expect fault(rule) == BadRule { line: 1, fault: reason }
  expect fault("move a b\n{rule}") == BadRule { line: 2, fault: reason }
}

test "a domain's move to a mailbox is reported ahead of a lost dot, and that ahead of a conflict" {
  expect fault("move old.example robert@new") == BadRule { line: 1, fault: :domain_to_mailbox }
  expect fault("move bob@old.example new.example\nmove bob@old.example robert")
    == BadRule { line: 2, fault: :target_has_no_dot }
}

test "a target needs no dot if its source has none, and a kept mailbox needs none" {
  rule = each(
    "move localhost new.example",
    "move old new",
    "move old. new",
    "move ann@old new",
    "move ann.lee@old. ann@new",
    "keep root@localhost",
    "keep old.example",
  )
  expect fault(rule) is none
}

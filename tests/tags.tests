// A tagged address, such as ann+payroll@, follows its owner's rule.

import ../readdress { Change, Part }
import ./helpers { rewritten, sent }

const rules = """
  move sales.old.example   new.example
  keep dee@sales.old.example
  move hr.old.example      new.example
  move ann@hr.old.example  ann.lee@new.example
  move bob@old.example     robert@new.example
  keep bob+fax@old.example
  move bob+jobs@old.example jobs@new.example
  move cy@old.example      new.example
  move help@old.example    desk+it@new.example
  """

// What a To header's list becomes, unfolded.
fn moved_list(list: Str) -> Text {
  headers = sent("To: {list}\n", rules)
  headers.replace("\n ", " ").trim_prefix("To: ").trim_suffix("\n")
}

test "an exception's tagged address stays, while others follow their domain" {
  result = rewritten("To: dee+orders@sales.old.example, eve+x@sales.old.example\n", rules).visible
  expect result.headers == "To: dee+orders@sales.old.example, eve+x@new.example\n"
  expect result.changes == [
    Change { field: :to, old_address: "eve+x@sales.old.example", new_address: "eve+x@new.example" },
  ]
}

test "two people whom a rule keeps apart aren't merged for having the same tag" {
  result =
    rewritten("To: ann+payroll@sales.old.example\nCc: ann+payroll@hr.old.example\n", rules).visible
  expect result.headers == "To: ann+payroll@new.example\nCc: ann.lee+payroll@new.example\n"
  expect result.changes.map(change => change.merged_into) == [none, none]
}

test "a tag is carried over whole, in its own case" {
  expect moved_list("BOB+News@old.example, Cy+a+b@old.example, help+42@old.example")
    == "robert+News@new.example, Cy+a+b@new.example, desk+it+42@new.example"
}

test "a rule for a tagged address covers that address alone, and adds nothing to its target" {
  expect moved_list("bob+fax@old.example, bob+jobs@old.example, bob+fax+2@old.example")
    == "bob+fax@old.example, jobs@new.example, robert+fax+2@new.example"
}

test "a tag may need quotes, or be just a plus, but can't begin the local part" {
  expect moved_list(`"bob+a b"@old.example, bob+@old.example, +bob@old.example`)
    == `"robert+a b"@new.example, robert+@new.example, +bob@old.example`
}

test "a tag is found however it's quoted" {
  local = each(`"bob+a.b"`, `"bob\+a.b"`, `"bob+a".b`, `bob+a."b"`)
  expect moved_list("{local}@old.example") == "robert+a.b@new.example"
}

test "an owner's exception, or move to a domain, leaves the local part as written" {
  expect moved_list(`"DEE\+a"@Sales.Old.Example., "CY\+a" . b@old.example`)
    == `"DEE\+a"@Sales.Old.Example., "CY\+a" . b@new.example`
}

test "tags count in merging, and are in the list of changes" {
  to = "To: robert@new.example, robert+news@new.example\n"
  result =
    rewritten("{to}Cc: bob+NEWS@old.example, bob+x@old.example\nBcc: bob+x@old.example\n", rules)
  moved = Change {
    field: :cc,
    old_address: "bob+x@old.example",
    new_address: "robert+x@new.example",
  }

  merged = Change {
    field: :cc,
    old_address: "bob+NEWS@old.example",
    new_address: "robert+NEWS@new.example",
    merged_into: :to,
  }

  expect result.visible.headers == "{to}Cc: robert+x@new.example\n"
  expect result.visible.changes == [merged, moved]
  expect result.blind == Part { changes: [Change { ..moved, field: :bcc, merged_into: :cc }] }
}

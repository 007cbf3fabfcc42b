// When a move leaves someone listed twice, one entry stays.

import ../readdress { Part }
import ./helpers { rewritten, sent }

test "the direct recipient is kept over the copied one, wherever each stands" {
  result = rewritten("Cc: Ann <ann@old>, cy@old\nTo: A. <ANN@new>\n").visible
  expect result.headers == "Cc: cy@old\nTo: A. <ANN@new>\n"
  expect result.changes.map(change => (change.field, change.merged_into)) == [(:cc, some(:to))]
}

test "the first of equals is kept, even in a repeated header" {
  expect sent("To: 1 <bob@old>, 2 <robert@new>\nTo: 3 <bob@old>, c@x\n")
    == "To: 1 <robert@new>\nTo: c@x\n"
}

test "an emptied header goes, and an emptied group stays" {
  expect sent("To: ann@old\nCc: ann@new, (and nobody else)\n") == "To: ann@new\n"
  expect sent("To: ann@old\nCc: Team: ann@new;, root\n") == "To: ann@new\nCc: Team:;, root\n"
  expect sent("To: ann@old\nCc:\n") == "To: ann@new\nCc:\n"
}

test "duplicates that no move caused are left, even if a blind copy moves to them" {
  top = "To: ann@new, Eve@x, eve@x\nCc: ann@new\n"
  result = rewritten("{top}Bcc: ann@old\n")
  expect result.visible == Part { headers: top.bytes } and result.blind.headers == []
}

test "authors, reply addresses and resent recipients are merged only within their header" {
  name = each("From", "Reply-To", "Resent-To")
  expect sent("{name}: ann@old, ann@new\n{name}: ann@old\nTo: ann@old\n")
    == "{name}: ann@new\n{name}: ann@new\nTo: ann@new\n"
}

test "a blind copy gives way to a visible one, and lends it nothing" {
  result = rewritten("Bcc: Secret <ann@old> (shh), bob@old\nCc: ann@new\n")
  expect result.visible == Part { headers: "Cc: ann@new\n".bytes }
  expect result.blind.headers == "Bcc: robert@new\n"
  expect result.blind.changes.map(change => change.merged_into) == [some(:cc), none]
}

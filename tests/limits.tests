// The limits that README.md gives, which the owner has decided to keep.

import ../src/headers { BadHeader }
import ./helpers { rewritten, sent }

fn merged_with(name: [u8]) -> Text {
  sent(concat(["To: robert@new.example\nCc: ", name, " <bob@old.example>\n"]))
}

test "a name in a character set that isn't decoded is a name, whatever it holds" {
  name = each("=?gb2312?B??=", "=?iso-8859-2?Q?_?=", "=?iso-8859-15?Q?bob=40old.example?=")
  to = "To: {name} <robert@new.example>\n"
  expect merged_with(name) == to
  expect sent("{to}Cc: Bob Ng <bob@old.example>\n") == to
}

test "raw bytes are read as ASCII" {
  // In Shift_JIS, these are "能" and "山　田".
  expect merged_with(['"', 0x94, '\\', '"']) fails BadHeader { line: 2, fault: :unclosed_quote }
  expect merged_with(['"', 0x8e, 'R', 0x81, '@', 0x93, 'c', '"']) == "To: robert@new.example\n"
}

test "an address with no comma after it is part of the next name" {
  expect merged_with("mary@else.example Bob") == "To: robert@new.example\n"
  expect merged_with("mary@else.example [HR, Sales] Bob") == "To: robert@new.example\n"
}

test "a comma in square brackets doesn't end an entry, even if they close in a later name" {
  name = "mary@else.example [Sales, Bob [HR]"
  result = rewritten("To: robert@new.example\nCc: {name} <bob@old.example>\n").visible
  expect result.headers == "To: robert@new.example\n"
  expect result.changes.map(change => change.name) == [name]
}

test "an unquoted comma splits a name" {
  expect merged_with("Ng, Bob") == "To: Bob <robert@new.example>\nCc: Ng\n"
}

test "a target that has a dot and no \"@\" is taken for a domain" {
  expect sent("To: bob@old.example\n", "move bob@old.example robert.ng") == "To: bob@robert.ng\n"
}

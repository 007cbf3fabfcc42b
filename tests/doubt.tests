// An encoded word with a raw quote or bracket can leave mail readers unsure who a header lists.

import ../readdress { rewrite }
import ../src/headers { BadHeader }
import ../src/moves { Table }

const rules = """
  move ann@old.example  new.example
  move bob@old.example  robert@new.example
  """

fn sent(message: Str) -> Text {
  rewrite(Table.parse(rules), message).visible.headers.utf8_lossy()
}

test "a header in doubt is refused, whatever else in it never closes" {
  doubt = `=?a?Q?"?=, ann@old.example, =?a?Q?"?= <cy@x>`
  other = "=?a?Q?{each("(", "[", "\"")}?= <di@x>"
  to = each("{doubt}, {other}", "{other}, {doubt}")
  expect sent("To: {to}\n") fails BadHeader { line: 1, fault: :two_readings }
}

test "so is one where merging would take away what never closes" {
  cc = `=?utf-8?Q?12"?= <a@x>, zed@x, =?utf-8?Q?7"?= <c@x>, =?utf-8?Q?10"?= <bob@old.example>`
  expect sent("To: robert@new.example\nCc: {cc}\n") fails BadHeader { line: 2, .. }
}

test "one quote or bracket in an encoded word is accepted, even before quoted names" {
  name = each("=?utf-8?Q?Sad_:(?=", `=?utf-8?Q?12"?=`, "=?utf-8?Q?[?=")
  next = each("zed@else.example", `"Zed" <z@x>`, `"Z :)" <z@x>`, `"Z [HR]" <z@x>`)
  expect sent("To: {name} <bob@old.example>, {next}\n")
    == "To: {name} <robert@new.example>, {next}\n"
}

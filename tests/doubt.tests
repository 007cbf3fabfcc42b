// An encoded word with a raw quote or bracket can leave mail readers unsure who a header lists.

import ../src/headers { BadHeader }
import ./helpers { sent }
import ./odd_names { Name, Names, list_of }
import ./plain_reader { read_plainly }

test "an encoded word can't make a recipient out of a quoted name" {
  to = `To: =?a?Q?"?=, ann@old, =?a?Q?"?= <cy@x>`
  expect sent("{to}\nCc: ann@new\n") fails BadHeader { line: 1, fault: :two_readings }
}

test "an encoded word may have an odd bracket or quote, if that leaves no address in doubt" {
  name = each(
    "=?utf-8?Q?Sad_:(?=",
    `=?utf-8?Q?12"_Vinyl?=`,
    "=?utf-8?Q?A,_(B?= =?utf-8?Q?C?= =?utf-8?Q?D)?=",
    `=?utf-8?Q?"A,?= =?utf-8?Q?B"?=`,
  )

  expect sent("To: {name} <ann@old>, \"C\" <c@x> (d)\n")
    == "To: {name} <ann@new>, \"C\" <c@x> (d)\n"
}

test "a header in doubt is refused, whatever else in it never closes" {
  doubt = `=?a?Q?"?=, ann@old.example, =?a?Q?"?= <cy@x>`
  other = "=?a?Q?{each("(", "[", "\"")}?= <di@x>"
  to = each("{doubt}, {other}", "{other}, {doubt}")
  expect sent("To: {to}\n") fails BadHeader { line: 1, fault: :two_readings }
}

test "a header in doubt is refused, even if merging would take away what never closes" {
  cc = `=?utf-8?Q?12"?= <a@x>, zed@x, =?utf-8?Q?7"?= <c@x>, =?utf-8?Q?10"?= <bob@old.example>`
  expect sent("To: robert@new.example\nCc: {cc}\n") fails BadHeader { line: 2, .. }
}

test "one quote or bracket in an encoded word is accepted, even before quoted names" {
  name = each("=?utf-8?Q?Sad_:(?=", `=?utf-8?Q?12"?=`, "=?utf-8?Q?[?=")
  next = each("zed@else.example", `"Zed" <z@x>`, `"Z :)" <z@x>`, `"Z [HR]" <z@x>`)
  expect sent("To: {name} <bob@old.example>, {next}\n")
    == "To: {name} <robert@new.example>, {next}\n"
}

fn expect_refused_just_if_in_doubt(names: [Name]) {
  list = list_of(names)
  reading = read_plainly(list)
  has_lost_someone = reading.outside.count("@") < names.size
  is_excused = names.sum(name => name.oddities) == 1 and reading.has_unclosed
  if has_lost_someone and not is_excused {
    expect sent("To: {list}\n") fails BadHeader { line: 1, fault: :two_readings }
  } else {
    expect sent("To: {list}\n") succeeds
  }
}

test "three names are refused just if a plain reader would lose one of their addresses" {
  (first, second) = (each(Name.all), each(Name.all))
  for third in Name.all { expect_refused_just_if_in_doubt([first, second, third]) }
}

test "any list of names is refused just if a plain reader would lose an address" (names: Names) {
  expect_refused_just_if_in_doubt(names)
}

test "a header is refused if merging would put it in doubt" {
  cc = each(
    `=?a?Q?(?= <a@x>, "Bob :(" <bob@old.example>, [:)] <c@x>`,
    `=?a?Q?[?= <a@x>, "Bob [HR]" <bob@old.example>, c@[10.0.0.1]`,
  )
  header = "{each("Cc", "Bcc")}: {cc}\n"
  expect sent(header) succeeds
  expect sent("To: robert@new.example\n{header}") fails BadHeader { line: 2, fault: :two_readings }
}

test "a header in doubt is refused for that, though it has an address in square brackets too" {
  to = `Mary [a@x] <m@x>, =?a?Q?"?=, ann@old.example, =?a?Q?"?= <cy@x>`
  expect sent("To: {to}\n") fails BadHeader(bad)
    and bad.message() == "line 1: an encoded word overlaps a quoted string or a comment"
}

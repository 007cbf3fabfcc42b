// An encoded word with a raw quote or bracket can leave mail readers unsure who a header lists.

import ../src/headers { BadHeader }
import ./helpers { sent }
import ./plain_reader { listed_plainly, read_plainly }

test "a header in doubt is refused, whatever else in it never closes" {
  doubt = `=?a?Q?"?=, ann@old.example, =?a?Q?"?= <cy@x>`
  other = "=?a?Q?{each("(", "[", "\"")}?= <di@x>"
  to = each("{doubt}, {other}", "{other}, {doubt}")
  expect sent("To: {to}\n") fails BadHeader { line: 1, fault: :two_readings }
}

test "so is one where merging would take away what never closes" {
  cc = `=?utf-8?Q?12"?= <a@x>, zed@x, =?utf-8?Q?7"?= <c@x>, =?utf-8?Q?10"?= <bob@old.example>`
  expect sent("To: robert@new.example\nCc: {cc}\n") fails BadHeader { line: 2, .. }
}

test "one quote or bracket in an encoded word is accepted, even before quoted names" {
  name = each("=?utf-8?Q?Sad_:(?=", `=?utf-8?Q?12"?=`, "=?utf-8?Q?[?=")
  next = each("zed@else.example", `"Zed" <z@x>`, `"Z :)" <z@x>`, `"Z [HR]" <z@x>`)
  expect sent("To: {name} <bob@old.example>, {next}\n")
    == "To: {name} <robert@new.example>, {next}\n"
}

// `oddities` counts the quotes and brackets that are in an encoded word.
table Name      | text: Str     | oddities: Int {
  plain         | "A"           | 0
  quoted        | `"A"`         | 0
  quoted_frown  | `":("`        | 0
  quoted_smile  | `":)"`        | 0
  quoted_square | `"[A]"`       | 0
  square_smile  | "[:)]"        | 0
  comment       | `(7")`        | 0
  quote         | `=?a?Q?"?=`   | 1
  frown         | "=?a?Q?(?="   | 1
  smile         | "=?a?Q?)?="   | 1
  open_square   | "=?a?Q?[?="   | 1
  close_square  | "=?a?Q?]?="   | 1
  pair          | "=?a?Q?()?="  | 2
  escaped_quote | `=?a?Q?\"?=`  | 1
  escaped_frown | `=?a?Q?\(?=`  | 1
  escaped_smile | `=?a?Q?\)?=`  | 1
  after_escape  | `=?a?Q?\\)?=` | 1
}

type Names = List<Name> where it.size <= 6

fn list_of(names: [Name]) -> Text {
  List.filled_by(names.size, at => "{names[at].text} <u{at}@x>").join(", ")
}

fn expect_refused_just_if_in_doubt(names: [Name]) {
  list = list_of(names)
  reading = read_plainly(list)
  has_lost_someone = reading.outside.count("@") < names.size
  is_excused = names.sum(name => name.oddities) == 1 and reading.has_unclosed
  if has_lost_someone and not is_excused {
    expect sent("To: {list}\n") fails BadHeader { line: 1, fault: :two_readings }
  } else {
    expect sent("To: {list}\n") succeeds
  }
}

test "three names are refused just if a plain reader would lose one of their addresses" {
  (first, second) = (each(Name.all), each(Name.all))
  for third in Name.all { expect_refused_just_if_in_doubt([first, second, third]) }
}

test "so are any names" (names: Names) { expect_refused_just_if_in_doubt(names) }

test "a header is refused if merging would put it in doubt" {
  cc = each(
    `=?a?Q?(?= <a@x>, "Bob :(" <bob@old.example>, [:)] <c@x>`,
    `=?a?Q?[?= <a@x>, "Bob [HR]" <bob@old.example>, c@[10.0.0.1]`,
  )
  header = "{each("Cc", "Bcc")}: {cc}\n"
  expect sent(header) succeeds
  expect sent("To: robert@new.example\n{header}") fails BadHeader { line: 2, fault: :two_readings }
}

test "a header in doubt is refused for that, though it has an address in square brackets too" {
  to = `Mary [a@x] <m@x>, =?a?Q?"?=, ann@old.example, =?a?Q?"?= <cy@x>`
  expect sent("To: {to}\n") fails BadHeader(bad)
    and bad.message() == "line 1: an encoded word overlaps a quoted string or a comment"
}

// Bob stands in Cc among the others, and is merged. He may lend his name to a To like that Cc.
fn expect_rewrite_to_be_final(before: [Name], bob: Name, after: [Name]) {
  around = "{list_of(before)}, #, {list_of(after)}"
  for to in ["robert@new.example", around.replace("#", "robert@new.example")] {
    cc = around.replace("#", "{bob.text} <bob@old.example>")
    once = sent("To: {to}\nCc: {cc}\n") catch _ { continue }
    expect sent(once) == once
  }
}

test "whichever name is merged from between two others, a second pass changes nothing" {
  (first, bob) = (each(Name.all), each(Name.all))
  for last in Name.all { expect_rewrite_to_be_final([first], bob, [last]) }
}

test "nor does it among any names" (before: Names, bob: Name, after: Names) {
  expect_rewrite_to_be_final(before, bob, after)
}

// To is rewritten with the lender's name and without. Returns whether that made a difference.
fn expect_loan_to_list_the_same(to: Str, name: Str) -> Bool {
  lent = sent("To: {to}\nCc: {name} <bob@old.example>\n") catch _ { return false }
  unlent = sent("To: {to}\nCc: <bob@old.example>\n")
  expect listed_in(lent) == listed_in(unlent)
  lent != unlent
}

fn listed_in(to: Str) -> List<Text> { listed_plainly(to.trim_prefix("To:").replace("\n", "")) }

test "a name is lent just if its signs are harmless, and a plain reader finds the same people" {
  (form, unlent) = each(
    ("A#B", `()<>[]:;,\"@`),
    ("A [#]", none),
    ("=?a?Q?A#B?=", `()<>[]:;,\"@`),
    ("=?utf-8*#?Q?A?=", `()<>[]:;,\"@`),
    (`"A\#B"`, "@"),
    (`A (\#) B`, ""),
  )

  for byte in ' '..='~' {
    sign = "{Char(byte)}"
    name = form.replace("#", sign)

    // These would end the encoded word, or the entry, so they wouldn't be in the name.
    if form.starts_with("=?") and sign is " " | "?" { continue }
    if form == "A#B" and sign is "," | ";" | ":" { continue }

    is_lent = expect_loan_to_list_the_same("a@x, robert@new.example, z@x", name)
    expect is_lent == (unlent is some(signs) and not signs.contains(sign))
  }
}

test "a plain reader finds the same people after a loan between any two names" {
  to = "{list_of([each(Name.all)])}, {each("", `"" `)}<robert@new.example>, {list_of([each(Name.all)])}"
  for bob in Name.all { _ = expect_loan_to_list_the_same(to, bob.text) }
}

test "and after a loan among any names" (before: Names, bob: Names, after: Names) {
  parts = [list_of(before), "robert@new.example", list_of(after)]
  to = parts.filter(part => not part.is_empty()).join(", ")
  _ = expect_loan_to_list_the_same(to, bob.first_items(2).map(name => name.text).join(" "))
}

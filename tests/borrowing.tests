// An entry with no name borrows one from the duplicates that are merged into it.

import ../readdress { Change, Part }
import ./helpers { rewritten, sent }
import ./odd_names { Name, Names, list_of }
import ./plain_reader { listed_plainly }

test "a merged entry's name is kept, and that adds no change" {
  result = rewritten("To: robert@new.example\nCc: Bob Ng <bob@old.example>\n").visible
  expect result.headers == "To: Bob Ng <robert@new.example>\n"
  expect result.changes == [
    Change {
      field: :cc,
      name: "Bob Ng",
      old_address: "bob@old.example",
      new_address: "robert@new.example",
      merged_into: :to,
    },
  ]
}

test "an entry that has a name keeps it, even one that it couldn't lend" {
  to = "To:  {each("Robert", `"bob@old.example"`)}  <robert@new.example>\n"
  expect sent("{to}Cc: Bob Ng <bob@old.example>\n") == to
}

test "the most direct duplicate lends its name, and among equals the first" {
  cc = "Cc: Early <robert@new.example>\n"
  to = "To: bob@old.example, Team: First <ROBERT@new.example>, Second <bob@old.example>;\n"
  result = rewritten(cc + to).visible
  expect result.headers == "To: First <robert@new.example>, Team:;\n"
  expect result.changes.map(change => change.name) == ["Early", "", "First", "Second"]
}

test "a name is lent as written, and the borrower keeps its comments" {
  result = sent("""
    To: (boss) bob@old.example (away), "" <eve@new.example>
    Cc: (x) "Ng, Bob" (y) <robert@new.example>, =?utf-8?Q?=C3=88ve?= (HR) Roy <eve@sales.old.example>
    """)

  expect result.lines() == [
    `To: (boss) "Ng, Bob" <robert@new.example> (away),`,
    " =?utf-8?Q?=C3=88ve?= (HR) Roy <eve@new.example>",
  ]
}

test "an address, a comment and a group's name aren't lent" {
  top = "To: robert@new.example\nCc: =?utf-8?Q?bob=40old.example?= <bob@old.example>, "
    + "bob@old.example (Bob Ng), Sales: bob@old.example;"
  expect sent("{top}\n") == "To: robert@new.example\nCc: Sales:;\n"
  expect sent("{top}, Bob <bob@old.example>\n") == "To: Bob <robert@new.example>\nCc: Sales:;\n"
}

test "a name is only lent where its entry is merged" {
  to = "To: zed@else.example, Zed <zed@else.example>\n"
  expect sent("From: bob@old.example\nReply-To: bob@old.example, Bob Ng <robert@new.example>\n{to}")
    == "From: robert@new.example\nReply-To: Bob Ng <robert@new.example>\n{to}"
}

test "a name that reads as blank is replaced, but never lent" {
  blank = each(`""`, `" " ""`, "\"\t\"", "=?utf-8?Q??=", "=?utf-8?Q?_?=", "=?latin1?Q?=A0?=")
  to = "To:  {blank} <robert@new.example>\n"
  expect sent("{to}Cc: Bob <bob@old.example>\n") == "To: Bob <robert@new.example>\n"
  expect sent("{to}Cc: {blank} <bob@old.example>\n") == to
  expect sent("To: bob@old.example, {blank} <bob@old.example>, Bob <bob@old.example>\n")
    == "To: Bob <robert@new.example>\n"
}

test "a name is lent whatever its character set, and whatever its comments say" {
  name = each(concat(["Zo", [0xeb]]), concat(["=?koi8-r?B?4s/C?="]), concat(["B. (b@x [HR]) Ng"]))
  result = rewritten(concat(["To: robert@new.example\nCc: ", name, " <bob@old.example>\n"]))
  expect result.visible.headers == concat(["To: ", name, " <robert@new.example>\n"])
}

test "a header that gains a name is written again, though nothing in it moved" {
  expect sent("To:  G:<@relay:Robert@new.example.>,a@x;\r\nCc: \"Bob\n Ng\" <@x:bob@old.example>\n")
    == "To: G: \"Bob Ng\" <@relay:Robert@new.example.>, a@x;\r\n"
}

test "a blind entry lends its name only to a blind one" {
  visible = "{each("To", "Cc")}:  robert@new.example\n"
  result = rewritten(
    "Bcc: Secret <bob@old.example>, eve@new.example\n{visible}"
      + "Bcc: Eve <eve@sales.old.example>\nResent-Bcc: bob@old.example, Bob <bob@old.example>\n"
  )
  expect result.visible == Part { headers: visible.bytes }
  expect result.blind.headers
    == "Bcc: Eve <eve@new.example>\nResent-Bcc: Bob <robert@new.example>\n"
}

test "a name is lent only if it can be folded" {
  top = "To: robert@new.example\nCc: Dr "
  rest = " <bob@old.example>, Bob <bob@old.example>\n"
  longest = "x".repeat(997)
  expect sent("{top}{longest}{rest}") == "To: Dr\n {longest}\n <robert@new.example>\n"
  expect sent("{top}{longest}x{rest}") == "To: Bob <robert@new.example>\n"
}

test "an address that's too long to fold with brackets stays bare" {
  local = "x".repeat(997 - "<@new.example>".size)
  message = "To: {local}#@new.example\nCc: Al <{local}#@sales.old.example>\n"
  expect sent(message.replace("#", "")) == "To: Al\n <{local}@new.example>\n"
  expect sent(message.replace("#", "y")) == "To:\n {local}y@new.example\n"
}

test "a header that can be copied but not folded again borrows nothing" {
  to = "To: robert@new.example,\n \"{"{"x".repeat(60)}\\\n ".repeat(20)}\" <a@x>\n"
  expect sent("{to}Cc: Bob <bob@old.example>\n") == to
}

test "a name with bare punctuation isn't lent, and the next duplicate's is" {
  name = each(
    "Bob [HR]",
    "=?utf-8?Q?Ng,_Bob?=",
    "=?utf-8?Q?Sad_:(?=",
    "=?utf-8?Q?Bob_(HR)?=",
    "=?utf-8?Q?(B?= =?utf-8?Q?C)?=",
  )
  top = "To: robert@new.example\nCc: {name} <bob@old.example>"
  expect sent("{top}\n") == "To: robert@new.example\n"
  expect sent("{top}, Bob Ng <bob@old.example>\n") == "To: Bob Ng <robert@new.example>\n"
}

test "names that would open and close a quote or a bracket around someone aren't lent" {
  (opener, closer) =
    each((`=?a?Q?"?=`, `=?a?Q?"?=`), ("=?a?Q?(?=", "[Eve :)]"), ("=?a?Q?[?=", "[HR] Eve"))

  bob = "{opener} <bob@old.example>"
  eve = "{closer} <eve@sales.old.example>"
  for (to, lenders) in [
    ("To: robert@new.example, a@x, {closer} <eve@new.example>\n", "Cc: {bob}\n"),
    ("To: {opener} <robert@new.example>, a@x, eve@new.example\n", "Cc: {eve}\n"),
    ("To: robert@new.example, a@x, eve@new.example\n", "Cc: {bob}\nCc: {eve}\n"),
  ] {
    expect sent(to + lenders) == to
  }
}

test "a name that can't be lent is still in the list of changes" {
  changes = rewritten("To: robert@new.example\nCc: Bob [HR] <bob@old.example>\n").visible.changes
  expect changes.map(change => (change.field, change.name)) == [(:cc, "Bob [HR]")]
}

test "an entry keeps its own name with bare punctuation, even one that decodes to nothing" {
  name = each("Bob [HR]", "=?utf-8?Q?Ng,_Bob?=", "=?utf-8*,eve@x,?Q??=")
  to = "To: {name} <robert@new.example>\n"
  expect sent("{to}Cc: Bob Ng <bob@old.example>\n") == to
}

test "punctuation is lent if it's quoted, commented or encoded" {
  name = each(
    `"Bob [HR]"`,
    `"Ng, Bob"`,
    "Bob J. Ng",
    "Bob (HR, Sales) Ng",
    "=?utf-8?Q?Ng=2C_Bob?=",
    "=?koi8-r?B?4s/C?=",
    `"=?utf-8?Q?Ng,_Bob?="`,
  )
  expect sent("To: robert@new.example\nCc: {name} <bob@old.example>\n")
    == "To: {name} <robert@new.example>\n"
}

test "borrowing never lets an encoded word put a recipient in doubt" {
  (word, borrower, name) = each(
    // The name would close what the word opens, and a second pass would refuse the header.
    ("=?a?Q?[?=", "robert@new.example", "Bob (HR]) Ng"),
    (`=?a?Q?"?=`, "robert@new.example", `Bob (7") Ng`),

    // The name would close it and leave its own quote open, which a second pass would excuse.
    ("=?a?Q?(?=", "robert@new.example", `"Bob :)"`),
    ("=?a?Q?[?=", "robert@new.example", `"Bob [HR]"`),

    // It's closed already, and the loan would move the closing quote, or take it away.
    (`=?a?Q?"?=`, `robert@new.example, "C" <c@x>`, `"Ng, Bob"`),
    (`=?a?Q?"?=`, `"" <robert@new.example>`, "Bob"),
  )
  cc = "Cc: {name} <bob@old.example>\n"

  // Only the encoded word stands in the way of this loan.
  expect sent("To: A <a@x>, {borrower}\n{cc}").contains("{name} <robert@new.example>")

  to = "To: {word} <a@x>, {borrower}\n"
  expect sent(to + cc) == to
}

test "a quoted name isn't borrowed where it would close an encoded word's quote" {
  to = "To: =?utf-8?Q?12\"?= <a@x>, robert@new.example\n"
  expect sent("{to}Cc: \"Ng, Bob\" <bob@old.example>\n") == to
}

test "a name is borrowed beside an odd encoded word that it has no effect on" {
  (to, name) = each(
    (`=?a?Q?12"?= <a@x>, #, "C" <c@x>`, "Bob Ng"),
    (`#, =?a?Q?12"?= <a@x>`, `"Ng, Bob"`),
    ("=?a?Q?Sad_:(?= <a@x>, #", `"Ng, Bob" (HR) Jr`),
  )
  expect sent("To: {to.replace("#", "robert@new.example")}\nCc: {name} <bob@old.example>\n")
    == "To: {to.replace("#", "{name} <robert@new.example>")}\n"
}

test "a name is lent to the entry that has the same tag, and not to its owner's" {
  expect sent(
    "To: robert@new.example, robert+news@new.example\nCc: Bob Ng <bob+news@old.example>\n"
  ) == "To: robert@new.example, Bob Ng <robert+news@new.example>\n"
}

test "a header that can't borrow one name borrows none" {
  to = "To: =?utf-8?Q?12\"?= <a@x>, robert@new.example, ann@new.example\n"
  cc = "Cc: # <bob@old.example>, Ann Lee <ann@old.example>\n"
  expect sent(to + cc.replace("#", `"Ng, Bob"`)) == to
  expect sent(to + cc.replace("#", "Bob Ng")).lines()
    == [`To: =?utf-8?Q?12"?= <a@x>, Bob Ng <robert@new.example>,`, " Ann Lee <ann@new.example>"]
}

// To is rewritten with the lender's name and without. Returns whether that made a difference.
fn expect_loan_to_list_the_same(to: Str, name: Str) -> Bool {
  lent = sent("To: {to}\nCc: {name} <bob@old.example>\n") catch _ { return false }
  unlent = sent("To: {to}\nCc: <bob@old.example>\n")
  expect listed_in(lent) == listed_in(unlent)
  lent != unlent
}

fn listed_in(to: Str) -> List<Text> { listed_plainly(to.trim_prefix("To:").replace("\n", "")) }

test "a name is lent just if its signs are harmless, and a plain reader finds the same people" {
  (form, unlent) = each(
    ("A#B", `()<>[]:;,\"@`),
    ("A [#]", none),
    ("=?a?Q?A#B?=", `()<>[]:;,\"@`),
    ("=?utf-8*#?Q?A?=", `()<>[]:;,\"@`),
    (`"A\#B"`, "@"),
    (`A (\#) B`, ""),
  )

  for byte in ' '..='~' {
    sign = "{Char(byte)}"
    name = form.replace("#", sign)

    // These would end the encoded word, or the entry, so they wouldn't be in the name.
    if form.starts_with("=?") and sign is " " | "?" { continue }
    if form == "A#B" and sign is "," | ";" | ":" { continue }

    is_lent = expect_loan_to_list_the_same("a@x, robert@new.example, z@x", name)
    expect is_lent == (unlent is some(signs) and not signs.contains(sign))
  }
}

test "a plain reader finds the same people after a loan between any two names" {
  to = "{list_of([each(Name.all)])}, {each("", `"" `)}<robert@new.example>, {list_of([each(Name.all)])}"
  for bob in Name.all { _ = expect_loan_to_list_the_same(to, bob.text) }
}

test "a plain reader finds the same people after a loan among any names" (
  before: Names,
  bob: Names,
  after: Names,
) {
  parts = [list_of(before), "robert@new.example", list_of(after)]
  to = parts.filter(part => not part.is_empty()).join(", ")
  _ = expect_loan_to_list_the_same(to, bob.first_items(2).map(name => name.text).join(" "))
}

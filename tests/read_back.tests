// The proofs show what's written, and stop short of how it's read. So this reads it back.

import ../readdress { rewrite, rewrite_envelope }
import ../src/address { Address }
import ../src/doubt { trusted_tokens }
import ../src/entries { parse_entries }
import ../src/headers { split_headers }
import ../src/moves { Table }
import ../src/smtp_address { SmtpAddress }

// Each "#" becomes a number, so that nobody is listed twice.
table Piece   | text: Str {
  moved       | "u#@old"
  renamed     | "x#@old"
  unmoved     | "u#@other"
  spread_out  | `"u#" (u#@old) @ (1) old . (2)`
  named       | `"u#@old, \"Lee\"" <u#@old>`
  encoded     | "=?utf-8?Q?u#@old,_(?= <u#@old> (a (u#@old) \\) b)"
  routed      | "<@old,@other:u#@old>"
  folded      | "\"Ann\r\n\tLee\"\r\n <u#@old>"
  long_name   | `"a name that has to be folded, since it has more than seventy-six bytes of u#@old" <u#@old>`
  local_name  | "root#"
  comment     | "(u#@old)"
  empty       | ""
  group       | "u#@old: u#@old; (u#@old)"
  empty_group | "\"G#\":;"
}

type Pieces = List<Piece> where it.size <= 8
type Separator = comma | spaced_comma | semicolon

// What a reader finds in the first header.
data Reading { entries: List<Text>, quotes_and_comments: List<Text> }

fn reading(message: [u8]) -> Reading {
  tokens = trusted_tokens(split_headers(message).0[0].value)
  entries: List<Text> = parse_entries(tokens).map(entry => match entry {
    :mailbox(mailbox) => "{mailbox.address.spelled()} {mailbox.name.decoded()}"
    :no_domain(_) => "no domain"
    :comments(_) => "comments"
    :group_start(_) => "group"
    :group_end(_) => "end"
  })

  enclosed = tokens.filter(token => token.kind is :quoted | :comment | :loose_word)
  Reading {
    entries,
    quotes_and_comments: enclosed.map(token => token.text.utf8_lossy().replace("\r\n", "")),
  }
}

// Moves the address at the start of an entry's reading.
fn moved(entry: Str) -> Text {
  (address, name) = entry.cut(' ')
  local = address.strip_suffix("@old") else address.strip_suffix("@old.") else return entry
  renamed = if local.starts_with("x") { "\"y {local}\"" } else { "{local}" }
  "{renamed}@new {name else ""}"
}

test "a rewritten header has the same entries, names and comments" (
  pieces: Pieces,
  separator: Separator,
) {
  gap = match separator {
    :comma => ","
    :spaced_comma => " ,\r\n "
    :semicolon => ";"
  }

  value = List.filled_by(pieces.size, at => pieces[at].text.replace("#", "{at}")).join(gap)
  renames = List.filled_by(pieces.size, at => "move x{at}@old \"y x{at}\"@new\n").join("")
  message = "To: {value}\r\n"
  before = reading(message)
  after = reading(rewrite(Table.parse("{renames}move old new"), message).visible.headers)

  expect after.entries == before.entries.map(entry => moved(entry))

  // The only quoted strings that a rewrite adds are the new local parts.
  expect after.quotes_and_comments.filter(text => not text.starts_with("\"y x"))
    == before.quotes_and_comments
}

const name_scraps: List<Text> = [
  "",
  "A",
  `""`,
  `"B,\" <"`,
  " (c) ",
  `(")`,
  "[)]",
  "\r\n ",
  "=?utf-8?Q?",
  "?=",
  "=?utf-8?Q?D,_E:?=",
  "=?utf-8?Q?(?=",
  `=?utf-8?Q?"?=`,
]

// Nothing is borrowed from "<…>", so that shows who ought to be listed.
test "whatever odd name is lent, the same people are read back, and the name is whole or absent" {
  moves = Table.parse("move old new")
  to = each("a@new", `(1)"a"(2)@new(3)`, `(1)""<@relay:a@new>`, "G:a@new;", "=?x?Q?(?= <b@x>,a@new")
  top = "To: {to}, c@x, {each("D", `=?x?Q?"?=`, "[)]")} <d@x>\r\n"
  unnamed = rewrite(moves, "{top}Cc: <a@old>\r\n") catch _ { return }
  plain = reading(unnamed.visible.headers).entries
  first = each(name_scraps)
  for second in name_scraps {
    for third in name_scraps {
      cc = "Cc: {first}{second}{third}<a@old>\r\n"
      lender = reading(cc) catch _ { continue }
      named = lender.entries[0].replace("a@old", "a@new")
      after = reading(rewrite(moves, top + cc).visible.headers).entries
      expect after == plain or after == plain.map(entry => entry.replace("a@new ", named))
    }
  }
}

const tag_scraps: List<Text> = [
  "A",
  "ë",
  "+",
  ".",
  " ",
  "@old",
  ",",
  "\"",
  "\\",
  "(",
  "<",
  "=?x?Q?",
  "?=",
  "x".repeat(70),
]

type TagScrap = Int where 0 <= it < 14
type TagScraps = List<TagScrap> where it.size <= 6

test "whatever is in a tag, it's read back after its owner's new name" (picks: TagScraps) {
  tag = "+" + picks.map(pick => tag_scraps[pick]).join("")
  escaped = tag.replace(`\`, `\\`).replace(`"`, `\"`)
  (target, name) = each(("rob", "rob"), ("desk+it", "desk+it"), (`"r \"b"`, `r "b`))
  result = rewrite(Table.parse("move bob@old {target}@new"), "To: \"bob{escaped}\"@old\n")
  tokens = trusted_tokens(split_headers(result.visible.headers).0[0].value)

  expect parse_entries(tokens) is [:mailbox(mailbox)]
    and mailbox.address == Address { local: "{name}{tag}", domain: "new" }
}

// RFC 2047 only lets a reader decode such a word if it has space on both sides.
test "an encoded word in any name keeps the space around it" {
  word = "=?utf-8?Q?{"e".repeat(each(1, 63))}?="
  gap = each(" ", "\t", "\r\n ")
  name = each("#", "A#", "#A", "##", `"A"#`, "#(c)", "(c)#").replace("#", "{gap}{word}{gap}")
  entry = each("#<a@old>", "#:;", "#:a@old;", "G:#<a@old>;", "G:;,#:#<a@x>;").replace("#", name)
  result = rewrite(Table.parse("move old new"), "To: b@old,{entry},c@old\r\n")
  headers = result.visible.headers.utf8_lossy()

  expect headers.words().filter(found => found == word).size == entry.count(word)
  expect headers.lines().all(line => line.size <= 76 and not line.is_blank())
}

const odd_rules = """
  move old new
  keep dee@old
  move bob@old "r \\"b"@new
  move cy@old cy.lee@old
  """

// Returns a message whose To header has the envelope's address.
fn addressed_to(text: [u8]) -> List<u8> { concat(["To: ", text, "\n"]) }

fn first_address(message: [u8]) -> Address? {
  tokens = trusted_tokens(split_headers(message).0[0].value)
  if parse_entries(tokens) is [:mailbox(mailbox)] { mailbox.address } else { none }
}

// The recipient is read as a header reads it, goes where it would there, and can be read again.
fn expect_delivered_as_in_a_header(moves: Table, text: Str) {
  result = rewrite_envelope(moves, "", [text.bytes])
  :served(service) = result.outcomes[0] else {
    expect result.deliveries == []
    return
  }

  [delivery] = result.deliveries else panic("one recipient has one delivery")
  delivered = if SmtpAddress.parse(delivery) is :mailbox(mailbox) {
    some(mailbox.address)
  } else {
    none
  }

  expect delivered == first_address(rewrite(moves, addressed_to(text)).visible.headers)
  expect service.move.has_moved == (delivery != text)
}

test "whatever odd recipient is accepted goes where it would in a header" {
  moves = Table.parse(odd_rules)
  scraps: List<Text> = [
    "",
    "bob",
    "Cy",
    "dee",
    "+",
    "+ë",
    ".",
    "\"",
    `"+ \"@"`,
    "\\",
    "@",
    "@old",
    "@Old.",
    "@[,]",
    ",",
    ":",
    "<",
    ">",
  ]

  (open, close) = each(("", ""), ("", "@old"), ("<", "@old>"), (`<"`, `"@old>`), ("<@old:", ">"))
  start = "{open}{each(scraps)}"
  for second in scraps {
    for third in scraps {
      expect_delivered_as_in_a_header(moves, "{start}{second}{third}{close}")
    }
  }
}

test "whatever is in a recipient's tag, its delivery has it too" (picks: TagScraps) {
  tag = "+" + picks.map(pick => tag_scraps[pick]).join("")
  escaped = tag.replace(`\`, `\\`).replace(`"`, `\"`)
  (owner, name) = each(("bob", `r "b`), ("cy", "cy.lee"), ("eve", "eve"))
  recipient = "<\"{owner}{escaped}\"@old>"
  result = rewrite_envelope(Table.parse(odd_rules), recipient, [recipient.bytes])

  expect result.deliveries == [result.sender]
  expect SmtpAddress.parse(result.sender) is :mailbox(mailbox)
    and mailbox.address.local == name + tag
}

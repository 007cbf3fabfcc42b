import ./tests/helpers { rewritten, sent }

test "addresses move as the table says, and each move is listed" {
  result = rewritten("To: Al@Sales,dee@sales, Bob <bob@old>, cy@old, same@old\r\n").visible
  expect result.headers == "To: Al@new, dee@sales, Bob <robert@new>, cy@old, same@old\r\n"
  expect result.changes == [
    Change { field: :to, old_address: "Al@Sales", new_address: "Al@new" },
    Change { field: :to, name: "Bob", old_address: "bob@old", new_address: "robert@new" },
  ]
}

test "text that looks like an address stays as it is" {
  decoy = each(
    "ann@old",
    `"ann@old"`,
    `"\" <ann@old>, \"x"`,
    `(ann@old (<ann@old>\), ann@old) ann@old)`,
    "=?utf-8?Q?ann=40old?=",
    "=?utf-8?Q?<ann@old>,ann@old,?=",
  )

  expect sent("To: {decoy} <ann@old>\n") == "To: {decoy} <ann@new>\n"
  expect sent("To: {decoy} <cy@old>\n") == "To: {decoy} <cy@old>\n"
  expect sent("To: {decoy}: ann@old;\n") == "To: {decoy}: ann@new;\n"
}

test "an address inside another's local part stays as it is" {
  message = "To: \"ann@old\"@x, ann%old@x, \"ann@old\"\n"
  expect sent(message) == message
}

test "groups, comments and local names are written back" {
  expect sent("To: G:ann@old(a),root;(b),,H:(c);,(d), I:\n")
    == "To: G: ann@new(a), root; (b), H: (c);, (d), I:;\n"
}

test "a group's encoded name stays apart from its colon" {
  expect sent("To: =?utf-8?Q?=C3=89quipe?= : ann@old;\n")
    == "To: =?utf-8?Q?=C3=89quipe?= : ann@new;\n"
}

test "every address header is rewritten, and a blind one is set apart" {
  field = each(Field.all)
  name = field.header_name()
  result = rewritten("{name}: ann@old\n")
  (used, unused) = if name.ends_with("Bcc") {
    (result.blind, result.visible)
  } else {
    (result.visible, result.blind)
  }

  expect used.headers == "{name}: ann@new\n" and used.changes.map(change => change.field) == [field]
  expect unused == Part {}
}

test "a header that's written again keeps its name's case, but no space before its colon" {
  result = rewritten("tO : bob@old.example\n").visible
  expect result.headers == "tO: robert@new.example\n"
  expect result.changes.map(change => change.field) == [:to]
}

test "a domain is respelled by a move whose target has it in another case" {
  expect sent("To: bob@OLD.example\n", "move bob@old.example robert@old.example")
    == "To: robert@old.example\n"
}

test "other headers, untouched ones and the body are left alone" {
  top =
    "Return-Path: <ann@old>\nSubject: (\"ann@old {"x".repeat(99)}\nTO :cy@old ,,\n\t dee@sales\n"
  result = rewritten("{top}\nTo: ann@old\n")
  expect result.visible.headers == top
    and result.visible.changes == []
    and result.size_read == top.size
}

test "a long header is folded with its own line ending, whether or not anyone moved" {
  newline = each("\n", "\r\n")
  local = "x".repeat(40)
  expect sent("To: a{local}@{each("new", "sales")},b{local}@new{newline}")
    == "To: a{local}@new,{newline} b{local}@new{newline}"
}

test "a header with a blank line is folded again, though nobody moved" {
  expect sent("To: a@x,\n \n b@x\n") == "To: a@x, b@x\n"
}

test "a last header is given the line ending that it lacks" {
  expect sent("To: ann@old") == "To: ann@new\r\n"
  expect sent("From: a@x\nTo: b@x,\r\n c@x") == "From: a@x\nTo: b@x,\r\n c@x\r\n"
  expect sent("To: b@x,\n c@x") == "To: b@x,\n c@x\n"
  expect sent("Bcc: a@x\r\nFrom: a@x\nTo: cy@old") == "From: a@x\nTo: cy@old\n"
}

test "a name that isn't UTF-8 keeps its bytes" {
  expect rewritten(concat(["To: Zo", [0xeb], " <ann@old>\n"])).visible.headers
    == concat(["To: Zo", [0xeb], " <ann@new>\n"])
}

test "a refusal says which header is at fault" {
  expect sent("To: a@x,\n b@x\nCc: \"c\n") fails BadHeader { line: 3, fault: :unclosed_quote }
  expect sent("To: a@x\nBcc: a@\n") fails BadHeader { line: 2, fault: :bad_address }
  expect sent("To: {"a".repeat(999)}@x\n") fails BadHeader { line: 1, fault: :cannot_fold }
}

test "an unclosed quote is reported ahead of a malformed address in an earlier header" {
  expect sent("To: ann@\nCc: \"Bob <bob@old.example>\n") fails BadHeader(bad)
    and bad.message() == "line 2: a quotation mark isn't closed"
  expect sent("To: ann@\nCc: Bob <bob@old.example>\n") fails BadHeader(bad)
    and bad.message() == "line 1: an address is malformed"
}

test "a mailbox isn't taken for a group's name or a source route" {
  to = each(
    "Ann <ann@old>: Bob <bob@old>",
    "Ann <ann@old> Team: bob@old;",
    "<, ann@old, G: bob@old>",
  )
  expect sent("To: {to}\n") fails BadHeader { line: 1, .. }
}

test "an address can't forge a line in the list of changes" {
  change = rewritten("To: \"a\u{2028}b\u{202e}\"@sales\n").visible.changes[0]
  expect change.old_address == "a\u{fffd}b\u{fffd}@sales"
  expect change.new_address == "a\u{fffd}b\u{fffd}@new"
}

test "a source route is no part of the listed name" {
  expect rewritten("To: Ann <@relay:ann@old>\n").visible.changes[0].name == "Ann"
}

fn listed_name(name: Str) -> Text { rewritten("To: {name} <ann@old>\n").visible.changes[0].name }

test listed_name {
  `"Lee, \"Ann\""(Sales)  Jr.`        => `Lee, "Ann" Jr.`
  "=?utf-8?Q?Zo?=\n =?utf-8?B?w6s=?=" => "Zoë"
  `"=?utf-8?Q?Zo=C3=AB?="`            => "Zoë"
  "=?utf-8?Q?a=0Ab=09c?="             => "a\u{fffd}b c"
}

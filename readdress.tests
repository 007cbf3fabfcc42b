const rules = """
  move sales.old new
  keep dee@sales.old
  move ann@old new
  move bob@old robert@new
  move same@old OLD
  """

fn rewritten(message: [u8]) -> Rewritten { rewrite(Table.parse(rules), message) }

fn sent(message: Str) -> Text { rewritten(message).visible.headers.utf8_lossy() }

test "addresses move as the table says, and each move is listed" {
  result = rewritten("To: Al@Sales.Old,dee@sales.old, Bob <bob@old>, cy@old, same@old\r\n").visible
  expect result.headers == "To: Al@new, dee@sales.old, Bob <robert@new>, cy@old, same@old\r\n"
  expect result.changes == [
    Change { field: :to, old_address: "Al@Sales.Old", new_address: "Al@new" },
    Change { field: :to, old_address: "bob@old", new_address: "robert@new" },
  ]
}

test "text that looks like an address stays as it is" {
  decoy = each(
    "ann@old",
    `"ann@old"`,
    `"\" <ann@old>, \"x"`,
    `(ann@old (<ann@old>\), ann@old) ann@old)`,
    "=?utf-8?Q?ann=40old?=",
    "=?utf-8?Q?<ann@old>,ann@old,?=",
  )

  expect sent("To: {decoy} <ann@old>\n") == "To: {decoy} <ann@new>\n"
  expect sent("To: {decoy} <cy@old>\n") == "To: {decoy} <cy@old>\n"
  expect sent("To: {decoy}: ann@old;\n") == "To: {decoy}: ann@new;\n"
}

test "an address inside another's local part stays as it is" {
  message = "To: \"ann@old\"@x, ann%old@x, \"ann@old\"\n"
  expect sent(message) == message
}

test "groups, comments and local names are written back" {
  expect sent("To: G:ann@old(a),root;(b),,H:(c);,(d), I:\n")
    == "To: G: ann@new(a), root; (b), H: (c);, (d), I:;\n"
}

test "every address header is rewritten, and a blind one is set apart" {
  field = each(Field.all)
  name = field.header_name()
  result = rewritten("{name}: ann@old\n")
  (used, unused) = if name.ends_with("Bcc") {
    (result.blind, result.visible)
  } else {
    (result.visible, result.blind)
  }

  expect used.headers == "{name}: ann@new\n" and used.changes.map(change => change.field) == [field]
  expect unused == Part {}
}

test "other headers, untouched ones and the body are left alone" {
  top = "Return-Path: <ann@old>\nSubject: (\"ann@old {"x".repeat(99)}\nTO :cy@old ,,\n\t dee@sales.old\n"
  result = rewritten("{top}\nTo: ann@old\n")
  expect result.visible.headers == top
    and result.visible.changes == []
    and result.size_read == top.size
}

test "a long header is folded with its own line ending, whether or not anyone moved" {
  newline = each("\n", "\r\n")
  local = "x".repeat(40)
  expect sent("To: a{local}@{each("new", "sales.old")},b{local}@new{newline}")
    == "To: a{local}@new,{newline} b{local}@new{newline}"
}

test "a last header is given the line ending that it lacks" {
  expect sent("To: ann@old") == "To: ann@new\r\n"
  expect sent("Bcc: a@x\r\nFrom: a@x\nTo: cy@old") == "From: a@x\nTo: cy@old\n"
}

test "a name that isn't UTF-8 keeps its bytes" {
  expect rewritten(concat(["To: Zo", [0xeb], " <ann@old>\n"])).visible.headers
    == concat(["To: Zo", [0xeb], " <ann@new>\n"])
}

test "a refusal says which header is at fault" {
  expect sent("To: a@x,\n b@x\nCc: \"c\n") fails BadHeader { line: 3, fault: :unclosed_quote }
  expect sent("To: a@x\nBcc: a@\n") fails BadHeader { line: 2, fault: :bad_address }
  expect sent("To: {"a".repeat(999)}@x\n") fails BadHeader { line: 1, fault: :cannot_fold }
}

fn kinds(value: Str) -> List<Kind> { tokenize(value).map(token => token.kind) }

test "a mailbox is split at its punctuation" {
  expect kinds("A. <a.b@c>,")
    == [:atom, :space, :open_angle, :atom, :at_sign, :atom, :close_angle, :comma]
}

test "an atom may have each sign that RFC 5322 allows" {
  expect kinds("a!#$%&'*+-/=?^_`\{|}~9") == [:atom]
}

test "what's quoted, commented or encoded is one token" {
  expect kinds(`"a@b, \" (c"`) == [:quoted]
  expect kinds(`"ends in \\"a`) == [:quoted, :atom]
  expect kinds(`(a@b (c, "d) \) e)`) == [:comment]
  expect kinds("[IPv6:::1]") == [:literal]
  expect kinds("=?utf-8?Q?Zo=C3=AB?=") == [:atom]
  expect kinds("=?utf-8?Q?Lee,_<a@b>?=") == [:loose_word]
}

test "what only begins like an encoded word hides nothing" {
  expect kinds("=?utf-8?Q?a,b") == [:atom, :comma, :atom]
  expect kinds("=?utf-8?X?a,b?=") == [:atom, :comma, :atom]
  expect kinds("=?utf-8?Q?a, b?=") == [:atom, :comma, :space, :atom]
}

test "what isn't closed, or was never opened, is refused" {
  expect kinds(`"a\"`) fails :unclosed_quote
  expect kinds("(a (b)") fails :unclosed_comment
  expect kinds("[1.2") fails :unclosed_bracket
  expect kinds(each("a)", "a]", `a\b`, "a\u{0}")) fails :unexpected_character
}

test "a quoted string's content has no quotes, escapes or folds" {
  expect tokenize("\"a\\\"b\\\\\r\n c\"")[0].content() == `a"b\ c`.bytes
}

test "spelling unfolds, and leaves the spaces inside a token alone" {
  expect spell(tokenize(" \"a  b\r\n c\" \r\n\t(d  e) ")) == `"a  b c" (d  e)`.bytes
}

test "the tokens add up to the input" (value: List<u8>) {
  tokens = tokenize(value) catch _ { return }
  expect tokens.flat_map(token => copy token.text) == value
}

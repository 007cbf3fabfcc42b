import ./doubt { trusted_tokens }

// Shows each address, with brackets for a group, "?" for no domain and "()" for comments.
fn outline(value: Str) -> Text {
  tokens = trusted_tokens(value)
  parts: List<Text> = parse_entries(tokens).map(entry => match entry {
    :mailbox(mailbox) => mailbox.address.spelled()
    :no_domain(_) => "?"
    :comments(_) => "()"
    :group_start(_) => "["
    :group_end(_) => "]"
  })

  parts.join(" ")
}

test "the examples in appendix A of RFC 5322" {
  expect outline(`<boss@nil.test>, "Giant; \"Big\" Box" <sysservices@example.net>`)
    == "boss@nil.test sysservices@example.net"
  expect outline("A Group:Ed Jones <c@a.test>,joe@where.test,John <jdoe@one.test>;")
    == "[ c@a.test joe@where.test jdoe@one.test ]"
  expect outline(`Pete(A nice \) chap) <pete(his account)@silly.test(his host)>`)
    == "pete@silly.test"
  expect outline("(Empty list)(start)Hidden recipients  :(nobody(that I know))  ;") == "[ () ]"
  expect outline("Mary Smith <@node.test:mary@example.net>, , jdoe@test  . example")
    == "mary@example.net jdoe@test.example"
}

test outline {
  " "                            => ""
  `"a@x" <b@x> (c@x (d@x))`      => "b@x"
  "a@x <b@x>"                    => "b@x"
  "=?utf-8?Q?a@x,_<c@x>?= <b@x>" => "b@x"
  "[External] A. Lee <a@x>"      => "a@x"
  "a@x; b@x;"                    => "a@x b@x"
  "G: a@x; (end), b@x"           => "[ a@x ] b@x"
  "G:; H: a@x"                   => "[ ] [ a@x ]"
  `root, <>, "a@x", <nobody:;>`  => "? ? ? ?"
  "<@a,@b:c@x>, d@x"             => "c@x d@x"
  "<,@a . b (c),,@[1]:d@x>"      => "d@x"
}

test "a list with a stray bracket, a malformed address or a nested group is refused" {
  expect outline("A <a@x, b@x") fails :unclosed_bracket
  expect outline(each("a@x>", "<a@x> <b@x>", "<a@x> b@x", "> <a@x")) fails :unexpected_character
  expect outline(
    each("a@x b@x", "Ann a@x", "<a@x, b@x>", "<mailto:a@x>", "<:a@x>", "a@", "@x")
  ) fails :bad_address
  expect outline("G: H: a@x;;") fails :nested_group
}

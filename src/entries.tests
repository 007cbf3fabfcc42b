import ./doubt { trusted_tokens }

// Shows each address, with brackets for a group, "?" for no domain and "()" for comments.
fn outline(value: Str) -> Text {
  tokens = trusted_tokens(value)
  parts: List<Text> = parse_entries(tokens).map(entry => match entry {
    :mailbox(mailbox) => mailbox.address.spelled()
    :no_domain(_) => "?"
    :comments(_) => "()"
    :group_start(_) => "["
    :group_end(_) => "]"
  })

  parts.join(" ")
}

test "the examples in appendix A of RFC 5322" {
  expect outline(`<boss@nil.test>, "Giant; \"Big\" Box" <sysservices@example.net>`)
    == "boss@nil.test sysservices@example.net"
  expect outline("A Group:Ed Jones <c@a.test>,joe@where.test,John <jdoe@one.test>;")
    == "[ c@a.test joe@where.test jdoe@one.test ]"
  expect outline(`Pete(A nice \) chap) <pete(his account)@silly.test(his host)>`)
    == "pete@silly.test"
  expect outline("(Empty list)(start)Hidden recipients  :(nobody(that I know))  ;") == "[ () ]"
  expect outline("Mary Smith <@node.test:mary@example.net>, , jdoe@test  . example")
    == "mary@example.net jdoe@test.example"
}

test outline {
  " "                            => ""
  `"a@x" <b@x> (c@x (d@x))`      => "b@x"
  "a@x <b@x>"                    => "b@x"
  "=?utf-8?Q?a@x,_<c@x>?= <b@x>" => "b@x"
  "[External] A. Lee <a@x>"      => "a@x"
  "a@x; b@x;"                    => "a@x b@x"
  "G: a@x; (end), b@x"           => "[ a@x ] b@x"
  "G:; H: a@x"                   => "[ ] [ a@x ]"
  `root, <>, "a@x", <nobody:;>`  => "? ? ? ?"
  "<@a,@b:c@x>, d@x"             => "c@x d@x"
  "<,@a . b (c),,@[1]:d@x>"      => "d@x"
}

test "a list with a stray bracket, a malformed address or a nested group is refused" {
  expect outline("A <a@x, b@x") fails :unclosed_bracket
  expect outline(each("a@x>", "<a@x> <b@x>", "<a@x> b@x", "> <a@x")) fails :unexpected_character
  expect outline(
    each("a@x b@x", "Ann a@x", "<a@x, b@x>", "<mailto:a@x>", "<:a@x>", "a@", "@x")
  ) fails :bad_address
  expect outline("G: H: a@x;;") fails :nested_group
}

fn readdressed(value: Str, local: Str) -> Text {
  tokens = trusted_tokens(value)
  entries = parse_entries(tokens)
  [:mailbox(mailbox)] = entries else panic("expected one mailbox")
  Mailbox { ..mailbox, new_address: Address { local, domain: "new" } }.spelled().utf8_lossy()
}

test readdressed {
  `"a@old" <"a"@old> (a@old)`, "a"      => `"a@old" <"a"@new> (a@old)`
  "(1)a(2).b@(3)old(4).example(5)", "c" => "(1)c(2)@(3)new(4)(5)"
  "<@old:a@old>", "b c"                 => `<@old:"b c"@new>`
}

fn named_bob(value: Str) -> Text {
  tokens = trusted_tokens(value)
  entries = parse_entries(tokens)
  [:mailbox(mailbox)] = entries else panic("expected one mailbox")
  Mailbox { ..mailbox, borrowed_name: concat(["Bob"]) }.spelled().utf8_lossy()
}

test named_bob {
  " b@x "                      => "Bob <b@x>"
  "<b@x>"                      => "Bob <b@x>"
  `(1) "b" (2) @ X. (3)`       => `(1) Bob <"b" (2) @ X.> (3)`
  "(1)b@[::1](2)"              => "(1) Bob <b@[::1]>(2)"
  `(1) "" (2) " " (3)<b@x>(4)` => "(1) (2) (3) Bob <b@x>(4)"
  "< (1) @relay:b@x >"         => "Bob < (1) @relay:b@x >"
}

import ./address { Address }
import ./doubt { trusted_tokens }
import ./entries { parse_entries }

fn only_mailbox(tokens: [Token]) -> Mailbox {
  [:mailbox(mailbox)] = parse_entries(tokens) else panic("expected one mailbox")
  mailbox
}

fn readdressed(value: Str, local: Str) -> Text {
  tokens = trusted_tokens(value)
  var mailbox = only_mailbox(tokens)
  mailbox.new_address = Address { local, domain: "new" }
  spell_mailbox(mailbox).utf8_lossy()
}

test readdressed {
  `"a@old" <"a"@old> (a@old)`, "a"      => `"a@old" <"a"@new> (a@old)`
  "(1)a(2).b@(3)old(4).example(5)", "c" => "(1)c(2)@(3)new(4)(5)"
  "<@old:a@old>", "b c"                 => `<@old:"b c"@new>`
}

fn named_bob(value: Str) -> Text {
  tokens = trusted_tokens(value)
  var mailbox = only_mailbox(tokens)
  mailbox.borrowed_name = concat(["Bob"])
  spell_mailbox(mailbox).utf8_lossy()
}

test named_bob {
  " b@x "                      => "Bob <b@x>"
  "<b@x>"                      => "Bob <b@x>"
  `(1) "b" (2) @ X. (3)`       => `(1) Bob <"b" (2) @ X.> (3)`
  "(1)b@[::1](2)"              => "(1) Bob <b@[::1]>(2)"
  `(1) "" (2) " " (3)<b@x>(4)` => "(1) (2) (3) Bob <b@x>(4)"
  "< (1) @relay:b@x >"         => "Bob < (1) @relay:b@x >"
}

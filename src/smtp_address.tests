fn reading(text: Str) -> Text {
  match SmtpAddress.parse(text) {
    :mailbox(mailbox) => "{mailbox.address.local} at {mailbox.address.domain}"
    :no_domain(name) => name.utf8_lossy()
  }
}

test reading {
  "Ann@Old.Example."              => "Ann at Old.Example."
  "<ann@old>"                     => "ann at old"
  `<"a \"b\" <c@d>, (e):"@old>`   => `a "b" <c@d>, (e): at old`
  `"a".b..c.@old`                 => "a.b..c. at old"
  "zoë\u{a0}@bücher"              => "zoë\u{a0} at bücher"
  "ann@[IPv6:::1]"                => "ann at [IPv6:::1]"
  "<@a,@[IPv6:::1],@b.c:ann@old>" => "ann at old"
  "=?a?Q?x@y?="                   => "=?a?Q?x at y?="
  `=?a?Q?."?=,"@old`              => "=?a?Q?.?=, at old"
  "root"                          => "root"
  "<Postmaster>"                  => "Postmaster"
  "<@relay:root>"                 => "root"
  `"ann@old"`                     => `"ann@old"`
}

test "an empty address is refused" { expect reading(each("", "<>")) fails :empty }

test "a name, a comment, a group or a second address is refused" {
  text = each(
    "Ann<ann@old>",
    `"Ann"<ann@old>`,
    "<ann@old>x",
    "ann@old(Ann)",
    "(Ann)ann@old",
    "root(x)",
    "<(x)@a:ann@old>",
    "G:ann@old;",
    "G:;",
    "<G:ann@old>",
    "ann@old,bo@old",
    "ann@old,",
    "root;",
    "<ann@old><bo@old>",
    "<ann@old,bo@old>",
    "=?a?Q?x,y?=@old",
    `a@[1\],b@[2]`,
  )

  expect reading(text) fails :malformed
}

test "a malformed address is refused" {
  text = each(
    "<",
    ">",
    "<ann@old",
    "ann@old>",
    "<<ann@old>>",
    "<<>>",
    `<"ann@old>`,
    "@",
    "@old",
    "ann@",
    `""@old`,
    `""`,
    `"a""b"`,
    "[1]",
    "a@b@old",
    "ann@.old",
    "ann@[1",
    `ann@"old"`,
    `a\b@old`,
  )

  expect reading(text) fails :malformed
}

test "a source route is in brackets, names only domains, and leads to an address" {
  text = each(
    "@a:ann@old",
    "<@a:>",
    "<:ann@old>",
    "<@:ann@old>",
    "<@a,:ann@old>",
    "<,@a:ann@old>",
    "<@a,bo@old:ann@old>",
    "<@a@b:ann@old>",
    "<@a:@b:ann@old>",
    "<@a,ann@old>",
  )

  expect reading(text) fails :malformed
}

test "a space is refused anywhere outside quotes" {
  text = "<@a,@b:ann.lee@[1.2]>"
  at = each(0..=text.size)
  expect reading("{text[..at]} {text[at..]}") fails :white_space
}

test "a control character or a bad byte is refused anywhere, even in quotes" {
  text = `<@a:"b\c"@[1]>`
  for at in 0..=text.size {
    for control in "\u{0}\t\n\r\u{1b}\u{7f}\u{85}".chars {
      expect reading("{text[..at]}{control}{text[at..]}") fails :control_character
    }

    expect SmtpAddress.parse(concat([text[..at], [0xff], text[at..]])) fails :not_utf8
  }
}

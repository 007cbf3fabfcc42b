fn doubt_of(value: Str) -> Doubt { Reading.of(value).doubt }

test doubt_of {
  "=?utf-8?Q?Lee,_<a@b>?="           => :clear
  `=?a?Q?"?= <a@x>, B <b@x>`         => :clear
  `=?a?Q?"A?= =?a?Q?B"?= <a@x>`      => :clear
  `=?a?Q?"?= <a@x>, "B" <b@x>`       => :excused
  "=?a?Q?[?= <a@x>, b@[1]"           => :serious
  `=?a?Q?"?= <a@x>, =?a?Q?"?= <b@x>` => :serious
  `=?a?Q?"(?= <a@x>, "B" <b@x>`      => :serious
}

test "punctuation that hides nobody is trusted" {
  expect trusted_tokens(each("[IPv6:::1]", "=?utf-8?Q?Lee,_<a@b>?=", "=?utf-8?Q?a, b?=")) succeeds
}

test "an encoded word can't start a quoted string or a literal that hides a recipient" {
  value = each(
    `=?a?Q?"?=", a@x, "=?a?Q?"?=`,
    "=?a?Q?x@y(?=[), a@x, b@[1]",
    "=?a?Q?x@[?=(], a@x, b@[)=?a?Q?]?=",
  )
  expect trusted_tokens(value) fails :two_readings
}

test "the examples in section 8 of RFC 2047" {
  expect decode_words("=?ISO-8859-1?Q?Keld_J=F8rn_Simonsen?=") == "Keld Jørn Simonsen"
  expect decode_words("=?ISO-8859-1?Q?Andr=E9?= Pirard") == "André Pirard"
  expect decode_words("=?ISO-8859-1?Q?a?=  =?ISO-8859-1?Q?b?=") == "ab"
}

test decode_words {
  "=?UTF-8?b?Wm/Dqw==?="                 => "Zoë"
  "=?utf-8*en?q?Zo=c3?= =?utf-8?q?=ab?=" => "Zoë"
  "=?windows-1252?Q?=80_O=92Neil_=9F?="  => "€ O’Neil Ÿ"
  "=?US-ASCII?Q?a?= =?utf8?Q?b?="        => "ab"
  "=?utf-8?Q?=FF?="                      => "\u{fffd}"
}

test "a word that can't be decoded stays as it's written" {
  word = each("=?koi8-r?Q?=E1?=", "=?utf-8?Q?=4?=", "=?utf-8?Q?=zz?=", "=?utf-8?B?a?=")
  expect decode_words("=?utf-8?Q?a?= {word}") == "a {word}"
}

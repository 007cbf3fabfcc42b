import ./tokens { tokenize }

// Says whether the name counts as none, and how it would be lent.
fn judged(text: Str) -> (Bool, Text?) {
  tokens = tokenize(text)
  name = Name { tokens }
  (name.counts_as_none(), name.as_loan()?.utf8_lossy())
}

test judged {
  ""                     => (true, none)
  `(c) "" `              => (true, none)
  "=?utf-8?Q?_?="        => (true, none)
  "=?utf-8*,eve@x,?Q??=" => (false, none)
  "Bob [HR]"             => (false, none)
  `"bob@old"`            => (false, none)
  "(a) Bob (b) Ng (c) "  => (false, some("Bob (b) Ng"))
}

// Names with quotes and brackets that open or close one another, for the tests of doubt to combine.

// `oddities` counts the quotes and brackets that are in an encoded word.
pub table Name  | text: Str     | oddities: Int {
  word          | "A"           | 0
  quoted        | `"A"`         | 0
  quoted_frown  | `":("`        | 0
  quoted_smile  | `":)"`        | 0
  quoted_square | `"[A]"`       | 0
  square_smile  | "[:)]"        | 0
  comment       | `(7")`        | 0
  quote         | `=?a?Q?"?=`   | 1
  frown         | "=?a?Q?(?="   | 1
  smile         | "=?a?Q?)?="   | 1
  open_square   | "=?a?Q?[?="   | 1
  close_square  | "=?a?Q?]?="   | 1
  pair          | "=?a?Q?()?="  | 2
  escaped_quote | `=?a?Q?\"?=`  | 1
  escaped_frown | `=?a?Q?\(?=`  | 1
  escaped_smile | `=?a?Q?\)?=`  | 1
  after_escape  | `=?a?Q?\\)?=` | 1
}

pub type Names = List<Name> where it.size <= 6

pub fn list_of(names: [Name]) -> Text {
  List.filled_by(names.size, at => "{names[at].text} <u{at}@x>").join(", ")
}

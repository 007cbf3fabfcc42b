// The reasons for refusing a header, which every step of reading and writing one shares.

// Why a header was refused.
pub table HeaderFault  | message: Str {
  unclosed_quote       | "a quotation mark isn't closed"
  unclosed_comment     | "a comment isn't closed"
  unclosed_bracket     | "a bracket isn't closed"
  unexpected_character | "a character is out of place"
  bad_address          | "an address is malformed"
  nested_group         | "a group is inside another"
  not_a_header         | "this isn't a header"
  bare_carriage_return | "a carriage return has no line feed after it"
  cannot_fold          | "a word is too long for a line of 998 bytes"
  two_readings         | "an encoded word overlaps a quoted string or a comment"
  bracketed_address    | "square brackets hold an \"@\" or a \"<\""
}

// The encoded words of RFC 2047, such as =?utf-8?Q?Zo=C3=AB?=.

pub type Encoding = base64 | quoted_printable

// `size` counts the whole word, from its "=?" to its "?=".
pub data EncodedWord { charset: [u8], encoding: Encoding, payload: [u8], size: Size }

// The RFC forbids punctuation such as "," and "@" in a name's payload. Real mailers write it
// anyway, and it's still part of the name, so it's accepted.
pub fn EncodedWord.at_start_of(text: [u8]) -> EncodedWord? {
  claim if result is some(word) { 1 <= word.size <= text.size }

  (charset, after_charset) = try cut_section(try text.strip_prefix("=?"))
  (letter, after_letter) = try cut_section(after_charset)
  (payload, after_payload) = try cut_section(after_letter)
  rest = try after_payload.strip_prefix("=")
  encoding: Encoding = match letter {
    ['B' | 'b'] => :base64
    ['Q' | 'q'] => :quoted_printable
    else => return none
  }

  EncodedWord { charset, encoding, payload, size: text.size - rest.size }
}

// Cuts at the next "?", if there's only visible ASCII before it.
fn cut_section(text: [u8]) -> ([u8], [u8])? {
  claim if result is some((_, rest)) { rest.size < text.size }

  end = try text.find_where(byte => byte == '?' or byte is not '!'..='~')
  if text[end] == '?' { (text[..end], text[end + 1..]) } else { none }
}

// The encoded words of RFC 2047, such as =?utf-8?Q?Zo=C3=AB?=.

import codec

pub type Encoding = base64 | quoted_printable

// `size` counts the whole word, from its "=?" to its "?=".
pub data EncodedWord { charset: [u8], encoding: Encoding, payload: [u8], size: Size }

// The RFC forbids punctuation such as "," and "@" in a name's payload. Real mailers write it
// anyway, and it's still part of the name, so it's accepted.
pub fn EncodedWord.at_start_of(text: [u8]) -> EncodedWord? {
  claim if result is some(word) { 1 <= word.size <= text.size }

  (charset, after_charset) = try cut_section(try text.strip_prefix("=?"))
  (letter, after_letter) = try cut_section(after_charset)
  (payload, after_payload) = try cut_section(after_letter)
  rest = try after_payload.strip_prefix("=")
  encoding: Encoding = match letter {
    ['B' | 'b'] => :base64
    ['Q' | 'q'] => :quoted_printable
    else => return none
  }

  EncodedWord { charset, encoding, payload, size: text.size - rest.size }
}

// Cuts at the next "?", if there's only visible ASCII before it.
fn cut_section(text: [u8]) -> ([u8], [u8])? {
  claim if result is some((_, rest)) { rest.size < text.size }

  end = try text.find_where(byte => byte == '?' or byte is not '!'..='~')
  if text[end] == '?' { (text[..end], text[end + 1..]) } else { none }
}

// Decodes the encoded words in a name, and drops the space between two of them. One that's damaged,
// or is in a character set that isn't known here, stays as it's written.
pub fn decode_words(text: [u8]) -> Text {
  // This holds bytes until the end, since some mailers split a character between two words.
  var decoded = List<u8>(), rest = text
  while rest is [byte, ..] {
    if decode_first_word(rest) is some((bytes, after)) {
      decoded.extend(bytes)
      rest = if decode_first_word(after.trim_start()) is none { after } else { after.trim_start() }
    } else {
      decoded.push(byte)
      rest = rest[1..]
    }
  }

  decoded.utf8_lossy()
}

// Returns the word as UTF-8, and the text after it.
fn decode_first_word(text: [u8]) -> (List<u8>, [u8])? {
  claim if result is some((_, after)) { after.size < text.size }

  word = try EncodedWord.at_start_of(text)
  bytes = try match word.encoding {
    :base64 => codec.from_base64(word.payload)
    :quoted_printable => from_quoted_printable(word.payload)
  }

  (charset, _language) = word.charset.cut('*')
  (try to_utf8(bytes, charset.utf8_lossy().lower_ascii()), text[word.size..])
}

fn from_quoted_printable(payload: [u8]) -> List<u8>? {
  var bytes = List<u8>(), at = 0
  while at < payload.size {
    match payload[at] {
      '=' => bytes.append(try codec.from_hex(try payload.slice(at + 1, at + 3)))
      '_' => bytes.push(' ')
      else => bytes.push(payload[at])
    }

    at += if payload[at] == '=' { 3 } else { 1 }
  }

  bytes
}

// Mail that says it's Latin-1 is usually Windows-1252, which differs only in bytes 0x80 to 0x9F.
const windows_1252_extras: List<Char> =
  "€\u{81}‚ƒ„…†‡ˆ‰Š‹Œ\u{8d}Ž\u{8f}\u{90}‘’“”•–—˜™š›œ\u{9d}žŸ".char_list()

fn to_utf8(bytes: [u8], charset: Str) -> List<u8>? {
  match charset {
    "utf-8" | "utf8" | "us-ascii" => copy bytes
    "iso-8859-1" | "latin1" | "windows-1252" =>
      Text.from_chars(bytes.map(from_windows_1252)).into_bytes()
    else => none
  }
}

fn from_windows_1252(byte: u8) -> Char {
  if byte is 0x80..=0x9f { windows_1252_extras[byte - 0x80] } else { Char(byte) }
}

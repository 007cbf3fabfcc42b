// Splits the value of an address header into the tokens of RFC 5322. A quoted string, a comment or
// an encoded word is one token, so later steps can't mistake what's inside it for an address.
//
// This works on bytes, since real names come in all sorts of character sets.

import ./encoded_words { EncodedWord }
import ./faults { HeaderFault }

pub type Kind =
  | space  // This includes the line breaks of a folded header.
  | comment
  | atom        // This includes dots.
  | loose_word  // An encoded word that has punctuation which no atom may have.
  | quoted
  | literal  // As in [192.0.2.1].
  | at_sign
  | comma
  | colon
  | semicolon
  | open_angle
  | close_angle

pub data Token { kind: Kind, text: [u8] }

const white_space = ascii_set(" \t\r\n")
const atom_punctuation = ascii_set(".!#$%&'*+-/=?^_`\{|}~")

pub fn tokenize(value: [u8]) -> List<Token> fails HeaderFault {
  var tokens = List<Token>(), rest = value
  while not rest.is_empty() {
    (kind, size) = first_token(rest)
    tokens.push(Token { kind, text: rest[..size] })
    rest = rest[size..]
  }

  tokens
}

fn first_token(text: [u8]) -> (Kind, Size) fails HeaderFault {
  require not text.is_empty()
  claim if succeeds { 1 <= result.1 <= text.size }

  match text[0] {
    ' ' | '\t' | '\r' | '\n' => (:space, text.skip(1, white_space))
    '(' => (:comment, comment_size(text) else fail :unclosed_comment)
    '"' => (:quoted, size_through(text, '"') else fail :unclosed_quote)
    '[' => (:literal, size_through(text, ']') else fail :unclosed_bracket)
    '@' => (:at_sign, 1)
    ',' => (:comma, 1)
    ':' => (:colon, 1)
    ';' => (:semicolon, 1)
    '<' => (:open_angle, 1)
    '>' => (:close_angle, 1)
    else => {
      size = word_size(text)
      if size == 0 { fail :unexpected_character }
      (if text[..size].all(is_atom_byte) { :atom } else { :loose_word }, size)
    }
  }
}

// Bytes above ASCII are allowed by RFC 6532.
pub fn is_atom_byte(byte: u8) -> Bool {
  byte.is_letter() or byte.is_digit() or byte >= 128 or atom_punctuation.has(byte)
}

// This counts the depth and doesn't recurse, so no sender can use up the relay's stack.
fn comment_size(text: [u8]) -> Size? {
  claim if result is some(size) { 1 <= size <= text.size }

  var depth = 0, is_escaped = false
  for at, byte in text {
    if not is_escaped {
      if byte == '(' { depth += 1 }
      if byte == ')' { depth -= 1 }
      if depth == 0 { return at + 1 }
    }

    is_escaped = byte == '\\' and not is_escaped
  }

  none
}

fn size_through(text: [u8], closer: u8) -> Size? {
  claim if result is some(size) { 2 <= size <= text.size }

  var at = 1
  while at < text.size {
    if text[at] == closer { return at + 1 }
    at += if text[at] == '\\' { 2 } else { 1 }
  }

  none
}

fn word_size(text: [u8]) -> Size {
  claim result <= text.size

  var at = 0
  while at < text.size and is_atom_byte(text[at]) {
    at += if EncodedWord.at_start_of(text[at..]) is some(word) { word.size } else { 1 }
  }

  at
}

// Whether this is space or a comment, which may stand between any two tokens.
pub fn Token.is_filler(self) -> Bool { @kind is :space | :comment }

pub fn find_kind(tokens: [Token], kind: Kind) -> Size? {
  claim if result is some(at) { at < tokens.size }

  tokens.find_where(token => token.kind == kind)
}

// Returns what the token says: a quoted string loses its quotes, escapes and line breaks.
pub fn Token.content(self) -> List<u8> {
  if @kind is not :quoted { return @text }

  var content = List<u8>(), is_escaped = false
  for byte in @text {
    if byte is '\r' | '\n' { continue }
    if is_escaped or byte is not '\\' | '"' { content.push(byte) }
    is_escaped = byte == '\\' and not is_escaped
  }

  content
}

// Writes tokens on one line, with no space at its ends and a single one for each gap.
pub fn spell(tokens: [Token]) -> List<u8> {
  var line = List<u8>(), has_gap = false
  for token in tokens {
    if token.kind is not :space {
      if has_gap and not line.is_empty() { line.push(' ') }
      for byte in token.text {
        if byte is not '\r' | '\n' { line.push(byte) }
      }
    }

    has_gap = token.kind is :space
  }

  line
}

// Splits the value of an address header into the tokens of RFC 5322. A quoted string, a comment or
// an encoded word is one token, so later steps can't mistake what's inside it for an address.
//
// This works on bytes, since real names come in all sorts of character sets. It only splits, and
// doubt.stet says whether the tokens can be trusted.

import ./encoded_words { EncodedWord }
import ./faults { HeaderFault }

pub type Kind =
  | space  // This includes the line breaks of a folded header.
  | comment
  | atom        // This includes dots.
  | loose_word  // An encoded word that has punctuation which no atom may have.
  | quoted
  | literal  // As in [192.0.2.1].
  | at_sign
  | comma
  | colon
  | semicolon
  | open_angle
  | close_angle

pub data Token { kind: Kind, text: [u8] }

pub const at_sign = Token { kind: :at_sign, text: "@" }

const white_space = ascii_set(" \t\r\n")
const atom_punctuation = ascii_set(".!#$%&'*+-/=?^_`\{|}~")

pub fn tokenize(value: [u8]) -> List<Token> fails HeaderFault {
  claim if succeeds { text_of(result) == value }

  // **A comment or a quoted string is one token,** so nothing in it can be read as an address.
  claim if succeeds {
    every token in result { is_whole(token.kind, token.text) }
  }

  var tokens = List<Token>(), rest = value
  while not rest.is_empty() {
    (kind, size) = first_token(rest)
    tokens.push(Token { kind, text: rest[..size] })
    rest = rest[size..]
  }

  tokens
}

// The same for an envelope, which has no encoded words, so "=?" is ordinary text.
pub fn tokenize_smtp(value: [u8]) -> List<Token> fails HeaderFault {
  claim if succeeds { text_of(result) == value }
  claim if succeeds {
    every token in result { is_whole(token.kind, token.text) }
  }

  var tokens = List<Token>(), rest = value
  while not rest.is_empty() {
    atom_size = rest.find_where(byte => not is_atom_byte(byte)) else rest.size
    (kind, size) = if atom_size > 0 { (Kind.atom, atom_size) } else { first_token(rest) }
    tokens.push(Token { kind, text: rest[..size] })
    rest = rest[size..]
  }

  tokens
}

fn first_token(text: [u8]) -> (Kind, Size) fails HeaderFault {
  require not text.is_empty()
  claim if succeeds {
    1 <= result.1 <= text.size and is_whole(result.0, text[..result.1])
  }

  match text[0] {
    ' ' | '\t' | '\r' | '\n' => (:space, text.skip(1, white_space))
    '(' => (:comment, comment_size(text) else fail :unclosed_comment)
    '"' => (:quoted, size_through(text, '"') else fail :unclosed_quote)
    '[' => (:literal, size_through(text, ']') else fail :unclosed_bracket)
    '@' => (:at_sign, 1)
    ',' => (:comma, 1)
    ':' => (:colon, 1)
    ';' => (:semicolon, 1)
    '<' => (:open_angle, 1)
    '>' => (:close_angle, 1)
    else => {
      size = word_size(text)
      if size == 0 { fail :unexpected_character }
      (if text[..size].all(is_atom_byte) { :atom } else { :loose_word }, size)
    }
  }
}

// Bytes above ASCII are allowed by RFC 6532.
pub fn is_atom_byte(byte: u8) -> Bool {
  byte.is_letter() or byte.is_digit() or byte >= 128 or atom_punctuation.has(byte)
}

// This counts the depth and doesn't recurse, so no sender can use up the relay's stack.
fn comment_size(text: [u8]) -> Size? {
  require text is ['(', ..]
  claim if result is some(size) { 1 <= size <= text.size and is_comment(text[..size]) }

  var depth = 0, is_escaped = false
  for at, byte in text {
    invariant depth == open_comments(text[..at]) and is_escaped == escapes_next(text[..at])

    if not is_escaped {
      if byte == '(' { depth += 1 }
      if byte == ')' { depth -= 1 }
      if depth == 0 { return at + 1 }
    }

    is_escaped = byte == '\\' and not is_escaped
  }

  none
}

fn size_through(text: [u8], closer: u8) -> Size? {
  require text is ['"' | '[', ..] and closer != '\\'
  claim if result is some(size) {
    2 <= size <= text.size and ends_at_first(text[..size], closer)
  }

  var at = 1
  while at < text.size {
    invariant at >= 1 and (at > text.size or not escapes_next(text[..at]))

    if text[at] == closer { return at + 1 }
    at += if text[at] == '\\' { 2 } else { 1 }
  }

  none
}

fn word_size(text: [u8]) -> Size {
  claim result <= text.size

  var at = 0
  while at < text.size and is_atom_byte(text[at]) {
    at += if EncodedWord.at_start_of(text[at..]) is some(word) { word.size } else { 1 }
  }

  at
}

// Whether this is space or a comment, which may stand between any two tokens.
pub fn Token.is_filler(self) -> Bool { @kind is :space | :comment }

pub fn find_kind(tokens: [Token], kind: Kind) -> Size? {
  claim if result is some(at) { at < tokens.size }

  tokens.find_where(token => token.kind == kind)
}

// From the first word to the last, which leaves out the comments and spaces around them.
pub fn word_range(tokens: [Token]) -> (Size, Size) {
  claim result.0 <= result.1 <= tokens.size
  claim words(tokens[..result.0]).is_empty() and words(tokens[result.1..]).is_empty()

  start = tokens.find_where(token => not token.is_filler()) else return (0, 0)
  last = tokens.find_last_where(token => not token.is_filler()) else start
  (start, last + 1)
}

// Returns what the token says: a quoted string loses its quotes, escapes and line breaks.
pub fn Token.content(self) -> List<u8> {
  if @kind is not :quoted { return @text }

  var content = List<u8>(), is_escaped = false
  for byte in @text {
    if byte is '\r' | '\n' { continue }
    if is_escaped or byte is not '\\' | '"' { content.push(byte) }
    is_escaped = byte == '\\' and not is_escaped
  }

  content
}

// Writes tokens on one line, with no space at its ends and a single one for each gap.
pub fn spell(tokens: [Token]) -> List<u8> {
  claim result == spelling(tokens)

  var line = List<u8>(), has_gap = false
  for at, token in tokens {
    invariant line == spelling(tokens[..at])
      and has_gap == (at > 0 and tokens[at - 1].kind is :space)

    if token.kind is not :space {
      if has_gap and not line.is_empty() { line.push(' ') }
      spec start = line
      for done, byte in token.text {
        invariant line == start + unfolded(token.text[..done])

        if byte is not '\r' | '\n' { line.push(byte) }
      }
    }

    has_gap = token.kind is :space
  }

  line
}

// Each token that isn't a space is written just as it came, apart from its line breaks.
pub spec fn spelling(tokens: [Token]) -> [u8] {
  claim is_one_line(result)

  last = tokens.last() else return []
  earlier = tokens[..tokens.size - 1]
  line = spelling(earlier)
  if last.kind is :space { return line }

  has_gap = not line.is_empty() and earlier.last()?.kind is some(:space)
  (if has_gap { line + " " } else { line }) + unfolded(last.text)
}

pub spec fn unfolded(text: [u8]) -> [u8] { text.filter(byte => byte is not '\r' | '\n') }

pub spec fn is_one_line(text: [u8]) -> Bool {
  every byte in text { byte is not '\r' | '\n' }
}

pub spec fn text_of(tokens: [Token]) -> [u8] { tokens.flat_map(token => token.text) }

pub spec fn words(tokens: [Token]) -> [Token] {
  tokens.filter(token => token.kind is not :space | :comment)
}

// Whether this text is all of one token of that kind. An atom has no quote or parenthesis, so no
// quoted string or comment starts inside one. Where an encoded word ends is only tested.
pub spec fn is_whole(kind: Kind, text: [u8]) -> Bool {
  match kind {
    :space => text.size > 0 and every byte in text { byte is ' ' | '\t' | '\r' | '\n' }
    :comment => is_comment(text)
    :quoted => text is ['"', ..] and ends_at_first(text, '"')
    :literal => text is ['[', ..] and ends_at_first(text, ']')
    :atom => text.size > 0 and every byte in text { not is_special(byte) }
    :loose_word => text.size > 0 and not is_special(text[0])
    :at_sign => text == "@"
    :comma => text == ","
    :colon => text == ":"
    :semicolon => text == ";"
    :open_angle => text == "<"
    :close_angle => text == ">"
  }
}

spec fn is_special(byte: u8) -> Bool {
  byte is 0..=' ' | '(' | ')' | '<' | '>' | '[' | ']' | ':' | ';' | '@' | '\\' | ',' | '"'
}

// A comment goes on until every comment that's nested in it has been closed.
spec fn is_comment(text: [u8]) -> Bool {
  text is ['(', ..]
    and open_comments(text) == 0
    and every size in 1..text.size { open_comments(text[..size]) > 0 }
}

spec fn open_comments(text: [u8]) -> Int {
  if text.is_empty() { return 0 }

  last = text.size - 1
  change = if is_unescaped(text, last, '(') {
    1
  } else if is_unescaped(text, last, ')') {
    -1
  } else {
    0
  }

  open_comments(text[..last]) + change
}

// Whether the text ends at the first `closer` after its first byte that isn't escaped.
spec fn ends_at_first(text: [u8], closer: u8) -> Bool {
  text.size >= 2
    and every at in 1..text.size { is_unescaped(text, at, closer) == (at == text.size - 1) }
}

spec fn is_unescaped(text: [u8], at: Int, byte: u8) -> Bool {
  0 <= at < text.size and text[at] == byte and not escapes_next(text[..at])
}

// Whether the text ends with a backslash that isn't itself escaped.
spec fn escapes_next(text: [u8]) -> Bool {
  text.last() == '\\' and not escapes_next(text[..text.size - 1])
}

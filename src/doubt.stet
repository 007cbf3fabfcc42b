// Judges whether a header leaves any doubt about who it lists.
//
// This library reads an encoded word as one token, even a loose one that has raw punctuation. A
// plain reader keeps to RFC 5322, and lets a quotation mark or a bracket in such a word open
// something. If that closes beyond an address, the two readers find different people.
//
// A header is judged when it's read. Merging and borrowing change what closes where, so it's judged
// again after each of those.

import ./faults { HeaderFault }
import ./plain_reading { PlainReading }
import ./tokens { Token, find_kind, is_whole, text_of, tokenize }

// What a plain reader makes of the quotation marks and brackets in a header's loose words.
type Doubt =
  | clear    // What they open never closes, or holds only more words, as a long name's pieces do.
  | excused  // It closes beyond an address, but there's just one, and something stays unclosed.
  | serious  // It closes beyond an address, and there's no such excuse.

// A header's value as this library splits it, and how far a plain reader disagrees.
type Reading { tokens: List<Token>, doubt: Doubt }

// Splits a value, and refuses it if its tokens could hide somebody.
pub fn trusted_tokens(value: [u8]) -> List<Token> fails HeaderFault {
  claim if succeeds { text_of(result) == value }
  claim if succeeds {
    every token in result { is_whole(token.kind, token.text) }
  }

  // **Only quotes, comments and encoded words can hide an address.**
  claim if succeeds {
    every token in result { hides_no_address(token) }
  }

  reading = Reading.of(value)
  if reading.refusal() is some(fault) { fail fault }
  reading.tokens
}

// Whether merging has put this list in serious doubt. A duplicate may have been all that kept an
// encoded word's bracket from closing beyond an address.
pub fn is_in_doubt_after_merging(list: [u8]) -> Bool {
  if not list.contains("=?") { return false }

  // A move can leave a list that can't be split, and NOTES.md says that it's made anyway.
  reading = Reading.of(list) catch _ { return false }
  reading.doubt is :serious
}

// Whether a list can go out with the names that it has borrowed. That asks more than merging does,
// since the only price of a "no" is the names. `without_names` writes the same list without them.
pub fn is_loan_harmless(list: [u8], without_names: fn() -> List<u8>) -> Bool {
  after = accepted_reading(list) else return false
  if find_kind(after.tokens, :loose_word) is none { return true }

  unnamed = without_names()
  before = accepted_reading(unnamed) else return false

  // With the same punctuation, whatever a loose word opens closes in the same token as before. So
  // any doubt that's excused was there already, and the loan has added none.
  (before.doubt is :clear and after.doubt is :clear) or before.punctuation() == after.punctuation()
}

// Returns none if a second pass would refuse the list.
fn accepted_reading(list: [u8]) -> Reading? {
  reading = Reading.of(list) catch _ { return none }
  if reading.refusal() is none { reading } else { none }
}

fn Reading.of(value: [u8]) -> Reading fails HeaderFault {
  tokens = tokenize(value)
  doubt = doubt_about(value, tokens)
  Reading { tokens, doubt }
}

fn Reading.refusal(self) -> HeaderFault? {
  if @doubt is :serious { return :two_readings }
  if @tokens.any(has_bracketed_address) { :bracketed_address } else { none }
}

// Leaves out all that a name of atoms adds to an entry, none of which can open or close a quoted
// string, a comment or a literal.
fn Reading.punctuation(self) -> List<Token> {
  @tokens.filter(token => token.kind is not :space | :atom | :open_angle | :close_angle)
}

fn doubt_about(value: [u8], tokens: [Token]) -> Doubt {
  proved require text_of(tokens) == value
  proved require every token in tokens { token.text.size > 0 }

  if find_kind(tokens, :loose_word) is none { return :clear }
  plain = PlainReading.of(value)
  if not encloses_more_than_words(plain, tokens) { return :clear }

  // A lone quote or bracket may close in a later quoted name, as in =?a?Q?12"?= <a@x>, "B" <b@x>.
  // That only leaves the name's other quote open in its place.
  loose = tokens.filter(token => token.kind is :loose_word).flat_map(token => copy token.text)
  is_lone = loose.count(byte => byte is '"' | '(' | ')' | '[' | ']') == 1
  if is_lone and plain.has_unclosed { :excused } else { :serious }
}

// Whether the plain reader has something open at any token that isn't a space or a word.
fn encloses_more_than_words(plain: PlainReading, tokens: [Token]) -> Bool {
  proved require text_of(tokens).size == plain.is_enclosed.size
  proved require every token in tokens { token.text.size > 0 }

  var start = 0
  for at, token in tokens {
    invariant start + text_of(tokens[at..]).size == plain.is_enclosed.size

    if plain.is_enclosed[start] and token.kind is not :space | :atom | :loose_word { return true }
    start += token.text.size
  }

  false
}

// A "[" that's left open in one entry can close in a later one, and take in everyone between them.
// That needs no encoded word.
fn has_bracketed_address(token: Token) -> Bool {
  token.kind is :literal and token.text.any(byte => byte is '@' | '<')
}

// Whether each "@" and "<" in the token is read as one, or else is quoted, commented or encoded.
spec fn hides_no_address(token: Token) -> Bool {
  token.kind is :at_sign | :open_angle | :quoted | :comment | :loose_word
    or every byte in token.text { byte is not '@' | '<' }
}

// The rules for a mailbox's display name: how it reads, whether it may be replaced, and whether it
// may be lent.

import ./encoded_words { decode_words }
import ./folding { can_fold }
import ./tokens { Token, spell, word_range }

// All that's before a mailbox's "<". It has no tokens if there's no "<".
pub data Name { tokens: [Token] }

// Returns the name as a person would read it. Encoded words are decoded even inside quotes, where
// some mailers put them.
pub fn Name.decoded(self) -> Text {
  runs = @tokens.split_where(token => token.is_filler()).filter(run => not run.is_empty())
  decode_words(runs.map(run => run.flat_map(token => token.content())).join(" "))
}

// Writes the name from its first word to its last, with any comments between them.
pub fn Name.spelled(self) -> List<u8> {
  (start, end) = word_range(@tokens)
  spell(@tokens[start..end])
}

// Whether a borrowed name may take this one's place. It has to read as empty or all spaces, as ""
// does. Even then it stays if it has bare punctuation, as =?utf-8*,eve@x,?Q??= has, since another
// mail reader may find a recipient in that, who would be lost with it.
pub fn Name.counts_as_none(self) -> Bool {
  @tokens.is_empty() or (not @has_bare_punctuation() and @decoded().is_blank())
}

// Returns the name as another entry would borrow it, or none if it mustn't be lent.
pub fn Name.as_loan(self) -> List<u8>? {
  if @tokens.is_empty() or @has_bare_punctuation() { return none }

  // A name with an "@" is usually the old address.
  decoded = @decoded()
  if decoded.is_blank() or decoded.has('@') { return none }

  spelled = @spelled()
  if can_fold(spelled) { spelled } else { none }
}

// Whether the name has punctuation that isn't quoted or commented, even in an encoded word. Other
// mail readers may take it for an address, or for the end of one.
fn Name.has_bare_punctuation(self) -> Bool {
  @tokens.any(token => not token.is_filler() and token.kind is not :atom | :quoted)
}

// Writes one mailbox with its new address and any borrowed name, and all else as it came.

import ./entries { Mailbox }
import ./tokens { Token, at_sign, find_kind, spell, spelling, word_range, words }

const open_angle = Token { kind: :open_angle, text: "<" }
const close_angle = Token { kind: :close_angle, text: ">" }
const space = Token { kind: :space, text: " " }

pub fn spell_mailbox(mailbox: Mailbox) -> List<u8> {
  spec moved = moved_tokens(mailbox, mailbox.new_address.spelled_local())

  claim result
    == spelling(if mailbox.borrowed_name is some(name) { renamed(moved, name) } else { moved })

  new_local = mailbox.new_address.spelled_local()
  tokens = moved_tokens(mailbox, new_local)
  if mailbox.borrowed_name is some(name) { spell(renamed(tokens, name)) } else { spell(tokens) }
}

// A half of the address that hasn't changed keeps its spelling.
fn moved_tokens(mailbox: Mailbox, new_local: Str) -> List<Token> {
  spec is_same_local = mailbox.new_address.local == mailbox.address.local
  spec is_same_domain = mailbox.new_address.domain == mailbox.address.domain
  spec local_words = if is_same_local { words(mailbox.local) } else { [atom(new_local)] }
  spec domain_words = if is_same_domain {
    words(mailbox.domain)
  } else {
    [atom(mailbox.new_address.domain)]
  }

  // **Only the address changes.** The name is in `before`, and every comment is a filler.
  claim mailbox.before.is_prefix_of(result) and fillers(result) == fillers(mailbox.tokens())
  claim words(result)
    == words(mailbox.before) + local_words + [at_sign] + domain_words + words(mailbox.after)

  Mailbox { address, new_address, before, local, domain, after, .. } = mailbox
  new_domain = new_address.domain
  left = if new_address.local == address.local { copy local } else { reworded(local, new_local) }
  right = if new_domain == address.domain { copy domain } else { reworded(domain, new_domain) }
  prove words(left) == local_words and words(right) == domain_words
  prove words(before + left + [at_sign]) == words(before) + local_words + [at_sign]
  before + left + [at_sign] + right + after
}

// Puts `text` in place of all the words, and keeps any comments that are among them.
fn reworded(tokens: [Token], text: [u8]) -> List<Token> {
  claim fillers(result) == fillers(tokens) and words(result) == [atom(text)]

  start = tokens.find_where(token => not token.is_filler()) else panic("an address has words")
  var replaced = copy tokens[..start]
  replaced.push(Token { kind: :atom, text })
  replaced + tokens[start..].filter(token => token.is_filler())
}

// Puts `name` just before a mailbox's "<", in place of any words that are there. It has a space on
// both sides, which RFC 2047 needs around an encoded word.
fn renamed(tokens: [Token], name: [u8]) -> List<Token> {
  // **A borrowed name changes no address,** and no route or comment.
  claim words(result) == [atom(name)] + bracketed_words(tokens)
  claim comments_in(result) == comments_in(tokens)

  (before, rest) = split_at_bracket(tokens)
  before + [space, Token { kind: :atom, text: name }, space] + rest
}

// Returns the comments and spaces before a mailbox's "<", and all that's from there on. An address
// with no brackets gains them.
fn split_at_bracket(tokens: [Token]) -> (List<Token>, List<Token>) {
  claim words(result.0).is_empty() and words(result.1) == bracketed_words(tokens)
  claim comments_in(result.0) + comments_in(result.1) == comments_in(tokens)

  if find_kind(tokens, :open_angle) is some(open) {
    prove comments_in(tokens) == comments_in(tokens[..open]) + comments_in(tokens[open..])
    prove comments_in(fillers(tokens[..open])) == comments_in(tokens[..open])
    return (tokens[..open].filter(token => token.is_filler()), copy tokens[open..])
  }

  (start, end) = word_range(tokens)
  prove tokens == tokens[..start] + tokens[start..end] + tokens[end..]
  prove words(tokens) == words(tokens[start..end])
  prove comments_in(tokens)
    == comments_in(tokens[..start]) + comments_in(tokens[start..end]) + comments_in(tokens[end..])
  (copy tokens[..start], in_brackets(tokens[start..end]) + tokens[end..])
}

fn in_brackets(tokens: [Token]) -> List<Token> {
  claim words(result) == [open_angle] + words(tokens) + [close_angle]
  claim comments_in(result) == comments_in(tokens)

  [open_angle] + tokens + [close_angle]
}

spec fn fillers(tokens: [Token]) -> [Token] {
  tokens.filter(token => token.kind is :space | :comment)
}

spec fn comments_in(tokens: [Token]) -> [Token] { tokens.filter(token => token.kind is :comment) }

// A mailbox's words from its "<" on, as if it had brackets.
spec fn bracketed_words(tokens: [Token]) -> [Token] {
  open = tokens.find_where(token => token.kind is :open_angle)
    else return [open_angle] + words(tokens) + [close_angle]
  words(tokens[open..])
}

spec fn atom(text: [u8]) -> Token { Token { kind: :atom, text } }

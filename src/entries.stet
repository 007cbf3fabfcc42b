// The grammar of an address list. Each entry keeps its tokens, so that its name and comments are
// written back as they came.

import ./address { Address }
import ./faults { HeaderFault }
import ./headers { Field }
import ./names { Name }
import ./tokens { Kind, Token, at_sign, find_kind, is_whole }

// Groups can't nest, so a list is flat, with an entry for each end of a group.
pub type Entry =
  | mailbox(Mailbox)
  | no_domain([Token])  // As in "root" or "<>", which no rule can match.
  | comments([Token])
  | group_start([Token])  // This holds the group's name.
  | group_end([Token])    // This holds any comments after the ";".

// Its tokens are `before`, `local`, an "@", `domain` and `after`. `name` is a part of `before`.
pub type Mailbox {
  pub readonly address: Address,
  pub new_address: Address,
  pub merged_into: Field? = none,  // If it's a duplicate, this is the header that still lists it.
  pub borrowed_name: List<u8>? = none,  // This is written in place of its own, which is blank.
  pub readonly name: Name,
  pub readonly before: [Token],
  pub readonly local: [Token],
  pub readonly domain: [Token],
  pub readonly after: [Token],
}

// Outside a group, a ";" is read as a comma, which is what people who type one mean.
pub fn parse_entries(tokens: [Token]) -> List<Entry> fails HeaderFault {
  proved require every token in tokens { is_whole(token.kind, token.text) }

  // Every word and comment is in just one entry, and they're still in order.
  claim if succeeds { wording(tokens_of(result)) == wording(tokens) }
  claim if succeeds {
    every entry in result { entry.is_as_read() }
  }

  claim if tokens.is_empty() { succeeds and result.is_empty() }

  var entries = List<Entry>(), rest = tokens, is_in_group = false
  while not rest.is_empty() {
    invariant wording(tokens_of(entries)) + wording(rest) == wording(tokens)

    piece = rest[..piece_size(rest)]
    separator = rest.get(piece.size)?.kind
    prove wording(rest) == wording(piece) + wording(rest[min(piece.size + 1, rest.size)..])
    rest = rest[min(piece.size + 1, rest.size)..]
    spec read_before = wording(tokens_of(entries))

    if separator is some(:colon) {
      if is_in_group { fail :nested_group }

      // That would be a recipient whose comma is missing, and not a part of the group's name.
      if find_kind(piece, :open_angle) is not none { fail :unexpected_character }
      entries.push(:group_start(piece))
      is_in_group = true
    } else if piece.any(token => token.kind is not :space) {
      entries.push(parse_member(piece))
    }

    prove wording(tokens_of(entries)) == read_before + wording(piece)
    if separator is some(:semicolon) and is_in_group {
      end = rest.find_where(token => not token.is_filler()) else rest.size
      entries.push(:group_end(rest[..end]))
      prove wording(rest) == wording(rest[..end]) + wording(rest[end..])
      rest = rest[end..]
      is_in_group = false
    }
  }

  if is_in_group { entries.push(:group_end(rest)) }
  entries
}

// Counts the tokens before the first separator that's outside angle brackets.
fn piece_size(tokens: [Token]) -> Size {
  claim result <= tokens.size
  claim result == tokens.size or tokens[result].kind is :comma | :colon | :semicolon

  var is_in_brackets = false
  for at, token in tokens {
    if token.kind is :comma | :colon | :semicolon and not is_in_brackets { return at }
    if token.kind is :open_angle | :close_angle { is_in_brackets = token.kind is :open_angle }
  }

  tokens.size
}

fn parse_member(tokens: [Token]) -> Entry fails HeaderFault {
  proved require every token in tokens { is_whole(token.kind, token.text) }
  claim if succeeds { result.tokens() == tokens and result.is_as_read() }

  if tokens.all(token => token.is_filler()) { return :comments(tokens) }

  (start, end) = address_range(tokens)
  written = tokens[start..end]
  at = find_kind(written, :at_sign) else return :no_domain(tokens)
  local = written[..at]
  domain = written[at + 1..]
  address = Address.parse(local, domain)
  :mailbox(Mailbox {
    address,
    new_address: address,
    name: Name { tokens: tokens[..find_kind(tokens, :open_angle) else 0] },
    before: tokens[..start],
    local,
    domain,
    after: tokens[end..],
  })
}

// If there are angle brackets, the address is in them, and all that's before them is a name, even
// if it has an "@" that should have been quoted.
fn address_range(tokens: [Token]) -> (Size, Size) fails HeaderFault {
  claim if succeeds { result.0 <= result.1 <= tokens.size }
  claim if succeeds and has_angle(tokens) { has_angle(tokens[..result.0]) }

  match (find_kind(tokens, :open_angle), find_kind(tokens, :close_angle)) {
    (none, none) => (0, tokens.size)
    (some(_), none) => fail :unclosed_bracket
    (some(open), some(close)) if open < close => {
      // More words could be a second recipient, whose comma is missing.
      if tokens[close + 1..].any(token => not token.is_filler()) { fail :unexpected_character }
      (open + 1 + route_size(tokens[open + 1..close]), close)
    }
    else => fail :unexpected_character
  }
}

// Counts the tokens of an obsolete source route, as in <@relay.example:ann@old.example>.
fn route_size(tokens: [Token]) -> Size {
  claim result <= tokens.size

  colon = find_kind(tokens, :colon) else return 0
  kinds = tokens[..colon].filter(token => not token.is_filler()).map(token => token.kind)
  is_route = not kinds.is_empty() and kinds.split_where(kind => kind is :comma).all(is_hop)
  if is_route { colon + 1 } else { 0 }
}

// A route names only domains, so no recipient can be passed over in one.
fn is_hop(kinds: [Kind]) -> Bool {
  kinds.is_empty() or (kinds[0] is :at_sign and kinds[1..].all(kind => kind is :atom | :literal))
}

pub fn Mailbox.has_moved(self) -> Bool { @new_address != @address }

pub fn Entry.has_borrowed(self) -> Bool {
  self is :mailbox(mailbox) and mailbox.borrowed_name is not none
}

pub fn Entry.is_duplicate(self) -> Bool {
  self is :mailbox(mailbox) and mailbox.merged_into is not none
}

// The tokens that an entry was read from.
pub spec fn Entry.tokens(self) -> [Token] {
  match self {
    :mailbox(mailbox) => mailbox.tokens()
    :no_domain(tokens) | :comments(tokens) | :group_start(tokens) | :group_end(tokens) => tokens
  }
}

pub spec fn Mailbox.tokens(self) -> [Token] { @before + @local + [at_sign] + @domain + @after }

spec fn tokens_of(entries: [Entry]) -> [Token] { entries.flat_map(entry => entry.tokens()) }

// Leaves out the spaces and the separators.
spec fn wording(tokens: [Token]) -> [Token] {
  tokens.filter(token => token.kind is not :space | :comma | :colon | :semicolon)
}

// **A name is never taken for the address.** If a mailbox has a "<", everything up to the first is
// in `before`, and the address is read from `local` and `domain` alone. Nor is an address in angle
// brackets ever taken for a group's name.
pub spec fn Entry.is_as_read(self) -> Bool {
  match self {
    :mailbox(mailbox) => has_angle(mailbox.before) == has_angle(mailbox.tokens())
      and Address.parse(mailbox.local, mailbox.domain) returns address
      and mailbox.address == address
      and mailbox.new_address == address
      and mailbox.merged_into is none
      and mailbox.borrowed_name is none
    :comments(tokens) | :group_end(tokens) => every token in tokens {
      token.kind is :space | :comment
    }
    :group_start(name) => not has_angle(name)
    :no_domain(_) => true
  }
}

spec fn has_angle(tokens: [Token]) -> Bool {
  any token in tokens { token.kind is :open_angle }
}

pub spec fn Entry.is_merged(self) -> Bool {
  self is :mailbox(mailbox) and mailbox.merged_into is not none
}

// The same entry, with another outcome if it's a mailbox.
pub spec fn Entry.moved_to(self, new_address: Address) -> Entry {
  if self is :mailbox(mailbox) { :mailbox(Mailbox { ..mailbox, new_address }) } else { self }
}

pub spec fn Entry.merged(self, merged_into: Field?) -> Entry {
  if self is :mailbox(mailbox) { :mailbox(Mailbox { ..mailbox, merged_into }) } else { self }
}

pub spec fn Entry.named(self, borrowed_name: List<u8>?) -> Entry {
  if self is :mailbox(mailbox) { :mailbox(Mailbox { ..mailbox, borrowed_name }) } else { self }
}

// The grammar of an address list. Each entry keeps its tokens, so that its name and comments are
// written back as they came.

import ./address { Address }
import ./faults { HeaderFault }
import ./folding { spaced }
import ./headers { Field }
import ./names { Name }
import ./tokens {
  Kind, Token, find_kind, is_one_line, is_whole, spell, spelling, word_range, words,
}

// Groups can't nest, so a list is flat, with an entry for each end of a group.
pub type Entry =
  | mailbox(Mailbox)
  | no_domain([Token])  // As in "root" or "<>", which no rule can match.
  | comments([Token])
  | group_start([Token])  // This holds the group's name.
  | group_end([Token])    // This holds any comments after the ";".

// Its tokens are `before`, `local`, an "@", `domain` and `after`. `name` is a part of `before`.
pub type Mailbox {
  pub readonly address: Address,
  pub new_address: Address,
  pub merged_into: Field? = none,  // If it's a duplicate, this is the header that still lists it.
  pub borrowed_name: List<u8>? = none,  // This is written in place of its own, which is blank.
  pub readonly name: Name,
  before: [Token],
  local: [Token],
  domain: [Token],
  after: [Token],
}

// Outside a group, a ";" is read as a comma, which is what people who type one mean.
pub fn parse_entries(tokens: [Token]) -> List<Entry> fails HeaderFault {
  proved require every token in tokens { is_whole(token.kind, token.text) }

  // Every word and comment is in just one entry, and they're still in order.
  claim if succeeds { wording(tokens_of(result)) == wording(tokens) }
  claim if succeeds {
    every entry in result { entry.is_as_read() }
  }

  claim if tokens.is_empty() { succeeds and result.is_empty() }

  var entries = List<Entry>(), rest = tokens, is_in_group = false
  while not rest.is_empty() {
    invariant wording(tokens_of(entries)) + wording(rest) == wording(tokens)

    piece = rest[..piece_size(rest)]
    separator = rest.get(piece.size)?.kind
    prove wording(rest) == wording(piece) + wording(rest[min(piece.size + 1, rest.size)..])
    rest = rest[min(piece.size + 1, rest.size)..]
    spec read_before = wording(tokens_of(entries))

    if separator is some(:colon) {
      if is_in_group { fail :nested_group }

      // That would be a recipient whose comma is missing, and not a part of the group's name.
      if find_kind(piece, :open_angle) is not none { fail :unexpected_character }
      entries.push(:group_start(piece))
      is_in_group = true
    } else if piece.any(token => token.kind is not :space) {
      entries.push(parse_member(piece))
    }

    prove wording(tokens_of(entries)) == read_before + wording(piece)
    if separator is some(:semicolon) and is_in_group {
      end = rest.find_where(token => not token.is_filler()) else rest.size
      entries.push(:group_end(rest[..end]))
      prove wording(rest) == wording(rest[..end]) + wording(rest[end..])
      rest = rest[end..]
      is_in_group = false
    }
  }

  if is_in_group { entries.push(:group_end(rest)) }
  entries
}

// Counts the tokens before the first separator that's outside angle brackets.
fn piece_size(tokens: [Token]) -> Size {
  claim result <= tokens.size
  claim result == tokens.size or tokens[result].kind is :comma | :colon | :semicolon

  var is_in_brackets = false
  for at, token in tokens {
    if token.kind is :comma | :colon | :semicolon and not is_in_brackets { return at }
    if token.kind is :open_angle | :close_angle { is_in_brackets = token.kind is :open_angle }
  }

  tokens.size
}

fn parse_member(tokens: [Token]) -> Entry fails HeaderFault {
  proved require every token in tokens { is_whole(token.kind, token.text) }
  claim if succeeds { result.tokens() == tokens and result.is_as_read() }

  if tokens.all(token => token.is_filler()) { return :comments(tokens) }

  (start, end) = address_range(tokens)
  written = tokens[start..end]
  at = find_kind(written, :at_sign) else return :no_domain(tokens)
  local = written[..at]
  domain = written[at + 1..]
  address = Address.parse(local, domain)
  :mailbox(Mailbox {
    address,
    new_address: address,
    name: Name { tokens: tokens[..find_kind(tokens, :open_angle) else 0] },
    before: tokens[..start],
    local,
    domain,
    after: tokens[end..],
  })
}

// If there are angle brackets, the address is in them, and all that's before them is a name, even
// if it has an "@" that should have been quoted.
fn address_range(tokens: [Token]) -> (Size, Size) fails HeaderFault {
  claim if succeeds { result.0 <= result.1 <= tokens.size }
  claim if succeeds and has_angle(tokens) { has_angle(tokens[..result.0]) }

  match (find_kind(tokens, :open_angle), find_kind(tokens, :close_angle)) {
    (none, none) => (0, tokens.size)
    (some(_), none) => fail :unclosed_bracket
    (some(open), some(close)) if open < close => {
      // More words could be a second recipient, whose comma is missing.
      if tokens[close + 1..].any(token => not token.is_filler()) { fail :unexpected_character }
      (open + 1 + route_size(tokens[open + 1..close]), close)
    }
    else => fail :unexpected_character
  }
}

// Counts the tokens of an obsolete source route, as in <@relay.example:ann@old.example>.
fn route_size(tokens: [Token]) -> Size {
  claim result <= tokens.size

  colon = find_kind(tokens, :colon) else return 0
  kinds = tokens[..colon].filter(token => not token.is_filler()).map(token => token.kind)
  is_route = not kinds.is_empty() and kinds.split_where(kind => kind is :comma).all(is_hop)
  if is_route { colon + 1 } else { 0 }
}

// A route names only domains, so no recipient can be passed over in one.
fn is_hop(kinds: [Kind]) -> Bool {
  kinds.is_empty() or (kinds[0] is :at_sign and kinds[1..].all(kind => kind is :atom | :literal))
}

pub fn Mailbox.has_moved(self) -> Bool { @new_address != @address }

pub fn Entry.has_borrowed(self) -> Bool {
  self is :mailbox(mailbox) and mailbox.borrowed_name is not none
}

pub fn Entry.is_duplicate(self) -> Bool {
  self is :mailbox(mailbox) and mailbox.merged_into is not none
}

// Whether merging has left nothing but comments.
pub fn is_emptied(entries: [Entry]) -> Bool {
  // Such a header is dropped, so it mustn't have anyone left, even with no domain, or any group.
  claim if result {
    any entry in entries { entry.is_merged() }
  }

  claim if result {
    every entry in entries { entry.is_merged() or entry is :comments(_) }
  }

  entries.any(entry => entry.is_duplicate())
    and entries.all(entry => entry.is_duplicate() or entry is :comments(_))
}

// Writes a list as items for folding, each with the punctuation that follows it. Duplicates are
// left out.
pub fn spell_entries(entries: [Entry]) -> List<List<u8>> {
  claim spaced(result) == list_text(entries)

  var list = Items {}
  for at, entry in entries {
    invariant spaced(list.items) == list_text(entries[..at])
    invariant list.needs_comma == needs_comma(entries[..at])

    match entry {
      :mailbox(mailbox) => if not entry.is_duplicate() { list.add(mailbox.spelled()) }
      :no_domain(tokens) | :comments(tokens) => list.add(spell(tokens))
      :group_start(name) => {
        // This keeps any gap before the colon, which RFC 2047 needs after an encoded word.
        list.add(spell(name + [group_colon]))
        list.needs_comma = false
      }
      :group_end(comments) => {
        list.attach(";")
        if find_kind(comments, :comment) is not none { list.items.push(spell(comments)) }
        list.needs_comma = true
      }
    }
  }

  list.items
}

type Items { items: List<List<u8>> = [], needs_comma: Bool = false }

fn Items.add(edit self, take item: List<u8>) {
  claim spaced(@items)
    == spaced(old @items) + (if old @needs_comma { ", " } else { " " }) + old item
  claim @needs_comma

  if @needs_comma { @attach(",") }
  @items.push(item)
  @needs_comma = true
}

fn Items.attach(edit self, punctuation: [u8]) {
  claim spaced(@items) == spaced(old @items) + punctuation and @needs_comma == old @needs_comma

  edit last = @items.last() else panic("punctuation follows an item")
  last.extend(punctuation)
}

// Writes the mailbox with its new address, and any name that it has borrowed.
fn Mailbox.spelled(self) -> List<u8> {
  spec moved = @new_tokens(@new_address.spelled_local())

  claim result == spelling(if @borrowed_name is some(name) { renamed(moved, name) } else { moved })

  new_local = @new_address.spelled_local()
  tokens = @new_tokens(new_local)
  if @borrowed_name is some(name) { spell(renamed(tokens, name)) } else { spell(tokens) }
}

// A half of the address that hasn't changed keeps its spelling.
fn Mailbox.new_tokens(self, new_local: Str) -> List<Token> {
  spec is_same_local = @new_address.local == @address.local
  spec is_same_domain = @new_address.domain == @address.domain
  spec local_words = if is_same_local { words(@local) } else { [atom(new_local)] }
  spec domain_words = if is_same_domain { words(@domain) } else { [atom(@new_address.domain)] }

  // **Only the address changes.** The name is in `before`, and every comment is a filler.
  claim @before.is_prefix_of(result) and fillers(result) == fillers(@tokens())
  claim words(result) == words(@before) + local_words + [at_sign] + domain_words + words(@after)

  new_domain = @new_address.domain
  local = if @new_address.local == @address.local {
    copy @local
  } else {
    reworded(@local, new_local)
  }

  domain = if new_domain == @address.domain { copy @domain } else { reworded(@domain, new_domain) }
  prove words(local) == local_words and words(domain) == domain_words
  prove words(@before + local + [at_sign]) == words(@before) + local_words + [at_sign]
  @before + local + [at_sign] + domain + @after
}

const at_sign = Token { kind: :at_sign, text: "@" }
const group_colon = Token { kind: :colon, text: ":" }
const open_angle = Token { kind: :open_angle, text: "<" }
const close_angle = Token { kind: :close_angle, text: ">" }
const space = Token { kind: :space, text: " " }

// Puts `text` in place of all the words, and keeps any comments that are among them.
fn reworded(tokens: [Token], text: [u8]) -> List<Token> {
  claim fillers(result) == fillers(tokens) and words(result) == [atom(text)]

  start = tokens.find_where(token => not token.is_filler()) else panic("an address has words")
  var replaced = copy tokens[..start]
  replaced.push(Token { kind: :atom, text })
  replaced + tokens[start..].filter(token => token.is_filler())
}

// Puts `name` just before a mailbox's "<", in place of any words that are there. It has a space on
// both sides, which RFC 2047 needs around an encoded word.
fn renamed(tokens: [Token], name: [u8]) -> List<Token> {
  // **A borrowed name changes no address,** and no route or comment.
  claim words(result) == [atom(name)] + bracketed_words(tokens)
  claim comments_in(result) == comments_in(tokens)

  (before, rest) = split_at_bracket(tokens)
  before + [space, Token { kind: :atom, text: name }, space] + rest
}

// Returns the comments and spaces before a mailbox's "<", and all that's from there on. An address
// with no brackets gains them.
fn split_at_bracket(tokens: [Token]) -> (List<Token>, List<Token>) {
  claim words(result.0).is_empty() and words(result.1) == bracketed_words(tokens)
  claim comments_in(result.0) + comments_in(result.1) == comments_in(tokens)

  if find_kind(tokens, :open_angle) is some(open) {
    prove comments_in(tokens) == comments_in(tokens[..open]) + comments_in(tokens[open..])
    prove comments_in(fillers(tokens[..open])) == comments_in(tokens[..open])
    return (tokens[..open].filter(token => token.is_filler()), copy tokens[open..])
  }

  (start, end) = word_range(tokens)
  prove tokens == tokens[..start] + tokens[start..end] + tokens[end..]
  prove words(tokens) == words(tokens[start..end])
  prove comments_in(tokens)
    == comments_in(tokens[..start]) + comments_in(tokens[start..end]) + comments_in(tokens[end..])
  (copy tokens[..start], in_brackets(tokens[start..end]) + tokens[end..])
}

fn in_brackets(tokens: [Token]) -> List<Token> {
  claim words(result) == [open_angle] + words(tokens) + [close_angle]
  claim comments_in(result) == comments_in(tokens)

  [open_angle] + tokens + [close_angle]
}

// The tokens that an entry was read from.
pub spec fn Entry.tokens(self) -> [Token] {
  match self {
    :mailbox(mailbox) => mailbox.tokens()
    :no_domain(tokens) | :comments(tokens) | :group_start(tokens) | :group_end(tokens) => tokens
  }
}

spec fn Mailbox.tokens(self) -> [Token] { @before + @local + [at_sign] + @domain + @after }

spec fn tokens_of(entries: [Entry]) -> [Token] { entries.flat_map(entry => entry.tokens()) }

// Leaves out the spaces and the separators.
spec fn wording(tokens: [Token]) -> [Token] {
  tokens.filter(token => token.kind is not :space | :comma | :colon | :semicolon)
}

// **A name is never taken for the address.** If a mailbox has a "<", everything up to the first is
// in `before`, and the address is read from `local` and `domain` alone. Nor is an address in angle
// brackets ever taken for a group's name.
pub spec fn Entry.is_as_read(self) -> Bool {
  match self {
    :mailbox(mailbox) => has_angle(mailbox.before) == has_angle(mailbox.tokens())
      and Address.parse(mailbox.local, mailbox.domain) returns address
      and mailbox.address == address
      and mailbox.new_address == address
      and mailbox.merged_into is none
      and mailbox.borrowed_name is none
    :comments(tokens) | :group_end(tokens) => every token in tokens {
      token.kind is :space | :comment
    }
    :group_start(name) => not has_angle(name)
    :no_domain(_) => true
  }
}

spec fn has_angle(tokens: [Token]) -> Bool {
  any token in tokens { token.kind is :open_angle }
}

spec fn fillers(tokens: [Token]) -> [Token] {
  tokens.filter(token => token.kind is :space | :comment)
}

spec fn comments_in(tokens: [Token]) -> [Token] { tokens.filter(token => token.kind is :comment) }

// A mailbox's words from its "<" on, as if it had brackets.
spec fn bracketed_words(tokens: [Token]) -> [Token] {
  open = tokens.find_where(token => token.kind is :open_angle)
    else return [open_angle] + words(tokens) + [close_angle]
  words(tokens[open..])
}

spec fn atom(text: [u8]) -> Token { Token { kind: :atom, text } }

pub spec fn Entry.is_merged(self) -> Bool {
  self is :mailbox(mailbox) and mailbox.merged_into is not none
}

// How an entry is written, apart from the punctuation around it.
pub spec fn Entry.text(self) -> [u8] {
  claim is_one_line(result)

  match self {
    :mailbox(mailbox) => if mailbox.spelled() returns _ { mailbox.spelled() } else { [] }
    else => spelling(@tokens())
  }
}

// An address list on one line: each entry that wasn't merged, and punctuation.
pub spec fn list_text(entries: [Entry]) -> [u8] {
  claim is_one_line(result)

  last = entries.last() else return []
  earlier = entries[..entries.size - 1]
  if last.is_merged() { return list_text(earlier) }

  gap: [u8] = if needs_comma(earlier) { ", " } else { " " }
  list_text(earlier) + match last {
    :group_start(name) => gap + spelling(name + [group_colon])
    :group_end(tokens) if tokens.any(token => token.kind is :comment) => "; " + last.text()
    :group_end(_) => ";"
    else => gap + last.text()
  }
}

spec fn needs_comma(earlier: [Entry]) -> Bool {
  last = earlier.last() else return false
  if last.is_merged() {
    needs_comma(earlier[..earlier.size - 1])
  } else {
    last is not :group_start(_)
  }
}

// Everyone who wasn't merged is in the list, with or without a domain.
pub proof fn is_in_list(entries: [Entry], at: Size) {
  require at < entries.size and entries[at] is :mailbox(_) | :no_domain(_)
  require not entries[at].is_merged()

  claim list_text(entries).contains(" " + entries[at].text())
}

// The same entry, with another outcome if it's a mailbox.
pub spec fn Entry.moved_to(self, new_address: Address) -> Entry {
  if self is :mailbox(mailbox) { :mailbox(Mailbox { ..mailbox, new_address }) } else { self }
}

pub spec fn Entry.merged(self, merged_into: Field?) -> Entry {
  if self is :mailbox(mailbox) { :mailbox(Mailbox { ..mailbox, merged_into }) } else { self }
}

pub spec fn Entry.named(self, borrowed_name: List<u8>?) -> Entry {
  if self is :mailbox(mailbox) { :mailbox(Mailbox { ..mailbox, borrowed_name }) } else { self }
}

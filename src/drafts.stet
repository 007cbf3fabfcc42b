// Works out what happens to each entry of each header: where it moves, and whether it's merged.

part proofs/drafts

import ./doubt { trusted_tokens }
import ./entries { Entry, Mailbox, parse_entries }
import ./faults { HeaderFault }
import ./headers { BadHeader, Field, Header }
import ./merging { Identity, Listing, Role, choose_keepers }
import ./moves { Table }
import ./tokens { Token, is_whole }

// A header that's being rewritten. It has no entries unless it holds addresses.
pub data Draft { header: Header, entries: List<Entry> }

pub fn tokenize_headers(headers: [Header]) -> List<List<Token>> fails BadHeader {
  claim if succeeds { are_tokens_of(headers, result) }

  var tokens = List<List<Token>>()
  for header in headers {
    tokens.push(tokens_of(header) catch fault { fail BadHeader { line: header.line, fault } })
  }

  tokens
}

fn tokens_of(header: Header) -> List<Token> fails HeaderFault {
  if header.field is none { [] } else { trusted_tokens(header.value) }
}

// The drafts borrow from `tokens`, which has each header's.
pub fn moved_drafts(moves: Table, headers: [Header], tokens: [List<Token>]) -> List<Draft>
    fails BadHeader {
  require tokens.size == headers.size
  proved require are_tokens_of(headers, tokens)

  claim if succeeds { are_drafts_of(moves, headers, result) }

  var drafts = List<Draft>()
  for at, header in headers {
    invariant are_drafts_of(moves, headers[..at], drafts)

    entries = moved_entries(moves, tokens[at]) catch fault {
      fail BadHeader { line: header.line, fault }
    }

    drafts.push(Draft { header, entries })
  }

  drafts
}

fn moved_entries(moves: Table, tokens: [Token]) -> List<Entry> fails HeaderFault {
  proved require every token in tokens { is_whole(token.kind, token.text) }

  claim if succeeds {
    parse_entries(tokens) returns _ and are_moved(moves, parse_entries(tokens), result)
  }

  var entries = parse_entries(tokens)
  for edit entry in entries {
    if edit entry is :mailbox(mailbox) { mailbox.new_address = moves.new_address(mailbox.address) }
  }

  entries
}

// Where a mailbox is: its header's place in the message, and its own among that header's entries.
pub data Position { field: Field, header: Size, entry: Size }

pub fn mark_duplicates(take drafts: List<Draft>) -> List<Draft> {
  claim are_marked(old drafts, result)

  duplicates = find_duplicates(drafts)
  var marked = drafts
  for header, edit draft in marked { draft.mark(header, duplicates) }
  marked
}

fn Draft.mark(edit self, header: Size, duplicates: Map<Position, Field>) {
  claim is_marked(old self, header, duplicates, self)

  field = @header.field else return
  for at, edit entry in @entries {
    if edit entry is :mailbox(mailbox) {
      mailbox.merged_into = duplicates.get(Position { field, header, entry: at })
    }
  }
}

// Returns each mailbox that's merged, with the header that still lists it.
fn find_duplicates(drafts: [Draft]) -> Map<Position, Field> {
  claim every position: Position { is_outcome(drafts, position, result.get(position)) }

  (listings, positions) = list_mailboxes(drafts)
  keepers = choose_keepers(listings)
  var duplicates = Map<Position, Field>()
  for at, keeper in keepers {
    invariant every done in 0..at {
      duplicates.get(positions[done])
        == if keepers[done] == done { none } else { some(positions[keepers[done]].field) }
    }

    invariant every position, _ in duplicates { positions[..at].has(position) }

    if keeper != at { duplicates[positions[at]] = positions[keeper].field }
  }

  duplicates
}

fn list_mailboxes(drafts: [Draft]) -> (List<Listing>, List<Position>) {
  claim result.0.size == result.1.size
  claim are_listed(drafts, result.0, result.1)
  claim every position: Position {
    listing_at(drafts, position) is none or result.1.has(position)
  }

  var listings = List<Listing>(), positions = List<Position>()
  for header, draft in drafts {
    field = draft.header.field else continue
    for at, entry in draft.entries {
      invariant are_listed(drafts, listings, positions)
      invariant every position: Position {
        positions.has(position)
          == (listing_at(drafts, position) is not none
            and position.is_before(Position { field, header, entry: at }))
      }

      :mailbox(mailbox) = entry else continue
      listings.push(listing(field, header, mailbox))
      positions.push(Position { field, header, entry: at })
    }
  }

  (listings, positions)
}

fn listing(field: Field, header: Size, mailbox: Mailbox) -> Listing {
  role: Role = if field.is_blind { :blind } else if field is :cc { :copied } else { :direct }
  who = Identity {
    audience: if field is :to | :cc | :bcc { :recipients } else { :header(header) },
    mailbox: mailbox.new_address.key(),
  }

  Listing { who, role, has_moved: mailbox.has_moved() }
}

spec fn are_tokens_of(headers: [Header], tokens: [List<Token>]) -> Bool {
  tokens.size == headers.size
    and every at, header in headers {
      tokens_of(header) returns _ and tokens_of(header) returns found and tokens[at] == found
    }
    and every list in tokens {
      every token in list { is_whole(token.kind, token.text) }
    }
}

// Whether each draft has its header's entries, at the addresses that the table gives.
pub spec fn are_drafts_of(moves: Table, headers: [Header], drafts: [Draft]) -> Bool {
  drafts.size == headers.size and every at, header in headers {
    drafts[at].header == header
      and is_readable(header)
      and are_moved(moves, entries_of(header), drafts[at].entries)
  }
}

pub spec fn is_readable(header: Header) -> Bool {
  tokens_of(header) returns _
    and tokens_of(header) returns tokens
    and parse_entries(tokens) returns _
}

// A header's entries as they're read, before any move.
pub spec fn entries_of(header: Header) -> [Entry] {
  opaque

  claim every entry in result { entry.is_as_read() }
  claim if header.field is none { result.is_empty() }

  if is_readable(header)
      and tokens_of(header) returns tokens
      and parse_entries(tokens) returns entries {
    entries
  } else {
    []
  }
}

pub spec fn are_moved(moves: Table, entries: [Entry], moved: [Entry]) -> Bool {
  moved.size == entries.size and every at, entry in entries {
    if entry is :mailbox(mailbox) {
      moved[at] == entry.moved_to(moves.new_address(mailbox.address))
    } else {
      moved[at] == entry
    }
  }
}

// Whether the two differ only in which mailboxes are marked as merged, and those are the right
// ones.
pub spec fn are_marked(drafts: [Draft], marked: [Draft]) -> Bool {
  marked.size == drafts.size
    and (every at, draft in drafts { differs_only_in_marks(draft, marked[at]) })
    and every position: Position {
      if mailbox_at(marked, position) is some(mailbox) {
        is_outcome(drafts, position, mailbox.merged_into)
      }
    }
}

pub spec fn differs_only_in_marks(draft: Draft, marked: Draft) -> Bool {
  marked.header == draft.header
    and marked.entries.size == draft.entries.size
    and every at, entry in marked.entries { entry.merged(none) == draft.entries[at].merged(none) }
}

spec fn is_marked(
  draft: Draft,
  header: Size,
  duplicates: Map<Position, Field>,
  marked: Draft,
) -> Bool {
  field = draft.header.field else return marked == draft
  marked.header == draft.header
    and marked.entries.size == draft.entries.size
    and every at, entry in draft.entries {
      marked.entries[at] == entry.merged(duplicates.get(Position { field, header, entry: at }))
    }
}

spec fn Position.is_before(self, other: Position) -> Bool {
  @header < other.header or (@header == other.header and @entry < other.entry)
}

pub spec fn mailbox_at(drafts: [Draft], position: Position) -> Mailbox? {
  draft = try drafts.get(position.header)
  :mailbox(mailbox) = try draft.entries.get(position.entry) else return none
  if draft.header.field == position.field { mailbox } else { none }
}

pub spec fn listing_at(drafts: [Draft], position: Position) -> Listing? {
  listing(position.field, position.header, try mailbox_at(drafts, position))
}

spec fn are_listed(drafts: [Draft], listings: [Listing], positions: [Position]) -> Bool {
  listings.size == positions.size
    and (every at, position in positions { listing_at(drafts, position) == listings[at] })
    and every one in 0..positions.size {
      every other in one + 1..positions.size { positions[one].is_before(positions[other]) }
    }
}

// Whether a move that this mailbox's readers may know of has led to it.
pub spec fn is_affected(drafts: [Draft], position: Position) -> Bool {
  listed = listing_at(drafts, position) else return false
  any other: Position {
    listing_at(drafts, other) is some(rival)
      and rival.who == listed.who
      and rival.has_moved
      and (listed.role is :blind or rival.role is not :blind)
  }
}

// Whether `keeper` is the first of the most direct entries for the mailbox at `position`.
pub spec fn is_keeper(drafts: [Draft], position: Position, keeper: Position) -> Bool {
  kept = listing_at(drafts, keeper) else return false
  listing_at(drafts, position)?.who == kept.who and every other: Position {
    if listing_at(drafts, other) is some(rival) and rival.who == kept.who {
      kept.role.rank < rival.role.rank or (kept.role == rival.role and not other.is_before(keeper))
    }
  }
}

pub spec fn is_outcome(drafts: [Draft], position: Position, merged_into: Field?) -> Bool {
  if is_affected(drafts, position) and not is_keeper(drafts, position, position) {
    any keeper: Position {
      is_keeper(drafts, position, keeper) and merged_into == keeper.field
    }
  } else {
    merged_into is none
  }
}

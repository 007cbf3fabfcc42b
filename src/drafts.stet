// Works out what happens to each entry of each header: where it moves, and whether it's merged.

import ./entries { Entry, Mailbox, parse_entries }
import ./faults { HeaderFault }
import ./headers { BadHeader, Field, Header }
import ./merging { Identity, Listing, Role, choose_keepers }
import ./moves { Table }
import ./tokens { Token, is_whole, tokenize }

// A header that's being rewritten. It has no entries unless it holds addresses.
pub data Draft { header: Header, entries: List<Entry> }

pub fn tokenize_headers(headers: [Header]) -> List<List<Token>> fails BadHeader {
  claim if succeeds { are_tokens_of(headers, result) }

  var tokens = List<List<Token>>()
  for at, header in headers {
    invariant are_tokens_of(headers[..at], tokens)

    tokens.push(tokens_of(header) catch fault { fail BadHeader { line: header.line, fault } })
  }

  tokens
}

fn tokens_of(header: Header) -> List<Token> fails HeaderFault {
  if header.field is none { [] } else { tokenize(header.value) }
}

// The drafts borrow from `tokens`, which has each header's.
pub fn moved_drafts(moves: Table, headers: [Header], tokens: [List<Token>]) -> List<Draft>
    fails BadHeader {
  require tokens.size == headers.size
  proved require are_tokens_of(headers, tokens)

  var drafts = List<Draft>()
  for at, header in headers {
    entries = moved_entries(moves, tokens[at]) catch fault {
      fail BadHeader { line: header.line, fault }
    }

    drafts.push(Draft { header, entries })
  }

  drafts
}

fn moved_entries(moves: Table, tokens: [Token]) -> List<Entry> fails HeaderFault {
  proved require every token in tokens { is_whole(token.kind, token.text) }

  var entries = parse_entries(tokens)
  for edit entry in entries {
    if edit entry is :mailbox(mailbox) { mailbox.new_address = moves.new_address(mailbox.address) }
  }

  entries
}

// Where a mailbox is: its header's place in the message, and its own among that header's entries.
data Position { field: Field, header: Size, entry: Size }

pub fn mark_duplicates(take drafts: List<Draft>) -> List<Draft> {
  duplicates = find_duplicates(drafts)
  var marked = drafts
  for header, edit draft in marked {
    field = draft.header.field else continue
    for at, edit entry in draft.entries {
      if edit entry is :mailbox(mailbox) {
        mailbox.merged_into = duplicates.get(Position { field, header, entry: at })
      }
    }
  }

  marked
}

// Returns each mailbox that's merged, with the header that still lists it.
fn find_duplicates(drafts: [Draft]) -> Map<Position, Field> {
  (listings, positions) = list_mailboxes(drafts)
  var duplicates = Map<Position, Field>()
  for at, keeper in choose_keepers(listings) {
    if keeper != at { duplicates[positions[at]] = positions[keeper].field }
  }

  duplicates
}

fn list_mailboxes(drafts: [Draft]) -> (List<Listing>, List<Position>) {
  claim result.0.size == result.1.size

  var listings = List<Listing>(), positions = List<Position>()
  for header, draft in drafts {
    invariant positions.size == listings.size

    field = draft.header.field else continue
    for at, entry in draft.entries {
      :mailbox(mailbox) = entry else continue
      listings.push(listing(field, header, mailbox))
      positions.push(Position { field, header, entry: at })
    }
  }

  (listings, positions)
}

fn listing(field: Field, header: Size, mailbox: Mailbox) -> Listing {
  role: Role = if field.is_blind { :blind } else if field is :cc { :copied } else { :direct }
  who = Identity {
    audience: if field is :to | :cc | :bcc { :recipients } else { :header(header) },
    mailbox: mailbox.new_address.key(),
  }

  Listing { who, role, has_moved: mailbox.has_moved() }
}

spec fn are_tokens_of(headers: [Header], tokens: [List<Token>]) -> Bool {
  tokens.size == headers.size
    and every at, header in headers { tokens_of(header) returns found and tokens[at] == found }
    and every list in tokens {
      every token in list { is_whole(token.kind, token.text) }
    }
}

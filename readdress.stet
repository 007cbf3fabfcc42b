// Moves the mailboxes in a message's address headers to their new domains.

import ./src/address { Address }
import ./src/entries { Entry, mailboxes, parse_entries, spell_entries }
import ./src/faults { HeaderFault }
import ./src/folding { fold, is_well_folded }
import ./src/headers { BadHeader, Field, Header, split_headers }
import ./src/merging { Identity, Listing, Role, choose_keepers }
import ./src/moves { Table }
import ./src/tokens { Token, tokenize }

// What happened to one mailbox in one header: it moved, or was merged, or both.
pub data Change {
  field: Field,
  // Its display name, decoded and safe to log. This is empty if it has none.
  name: Text = "",
  old_address: Text,
  // This is the same as `old_address` if the mailbox didn't move.
  new_address: Text,
  // If it was removed as a duplicate, this is the header that still lists it.
  merged_into: Field? = none,
}

// Some headers, each with its line ending, and the changes that were made to them, both in order.
pub data Part { headers: List<u8> = [], changes: List<Change> = [] }

pub data Rewritten {
  // Every header but Bcc and Resent-Bcc, on which nothing here depends. This is the part to send.
  visible: Part,
  // Bcc and Resent-Bcc. This part is for delivery, and no recipient may see it.
  blind: Part,
  // How many bytes of the input were headers. What follows is the empty line and the body.
  size_read: Size,
}

// Rewrites the headers at the top of `message`, which may be followed by its body.
export fn rewrite(moves: Table, message: [u8]) -> Rewritten fails BadHeader {
  (headers, size_read) = split_headers(message)
  tokens = headers.map(header => tokens_of(header))
  entries = List.filled_by(headers.size, at => entries_of(headers[at], tokens[at]))
  outcomes = decide(moves, headers, entries)

  usual_ending = headers.first_where(header => not header.is_blind())?.line_ending() else "\r\n"
  var visible = Part {}, blind = Part {}
  for at, header in headers {
    edit part = if header.is_blind() { blind } else { visible }
    part.add(
      header,
      entries[at],
      outcomes[at],
      header.line_ending() else usual_ending,
    ) catch fault {
      fail BadHeader { line: header.line, fault }
    }
  }

  Rewritten { visible, blind, size_read }
}

fn tokens_of(header: Header) -> List<Token> fails BadHeader {
  if header.field is none { return [] }
  tokenize(header.value) catch fault { fail BadHeader { line: header.line, fault } }
}

fn entries_of(header: Header, tokens: [Token]) -> List<Entry> fails BadHeader {
  parse_entries(tokens) catch fault { fail BadHeader { line: header.line, fault } }
}

// What's to be done with one mailbox.
data Outcome { address: Address, merged_into: Field? = none }

// Where a mailbox is: which header, and which of that header's mailboxes.
data Position { field: Field, header: Size, mailbox: Size }

// Returns an outcome for each mailbox of each header.
fn decide(moves: Table, headers: [Header], entries: [List<Entry>]) -> List<List<Outcome>> {
  var outcomes = List.filled(headers.size, List<Outcome>())
  var listings = List<Listing>(), positions = List<Position>()
  for at, header in headers {
    field = header.field else continue
    for index, mailbox in mailboxes(entries[at]) {
      address = moves.new_address(mailbox.address)
      listings.push(listing(field, header.line, mailbox.address, address))
      positions.push(Position { field, header: at, mailbox: index })
      outcomes[at].push(Outcome { address })
    }
  }

  for at, keeper in choose_keepers(listings) {
    position = positions[at]
    if keeper != at {
      outcomes[position.header][position.mailbox].merged_into = positions[keeper].field
    }
  }

  outcomes
}

fn listing(field: Field, line: Int, old_address: Address, new_address: Address) -> Listing {
  role: Role = if field.is_blind { :blind } else if field is :cc { :copied } else { :direct }
  who = Identity {
    audience: if field is :to | :cc | :bcc { :recipients } else { :header(line) },
    mailbox: new_address.key(),
  }

  Listing { who, role, has_moved: new_address != old_address }
}

fn Part.add(edit self, header: Header, entries: [Entry], outcomes: [Outcome], ending: Str)
    fails HeaderFault {
  field = header.field else return @add_lines(header.text, ending)
  changes = list_changes(field, entries, outcomes)

  // Leaving a header alone keeps any signature over it valid.
  if changes.is_empty() and is_well_folded(header.text) { return @add_lines(header.text, ending) }
  @changes.append(changes)

  kept =
    outcomes.map(outcome => if outcome.merged_into is none { some(outcome.address) } else { none })
  if is_emptied(entries, kept) { return }
  for line in fold(header.name, spell_entries(entries, kept)) { @add_lines(line, ending) }
}

fn Part.add_lines(edit self, text: [u8], ending: Str) {
  @headers.extend(text)
  if not text.ends_with("\n") { @headers.extend(ending) }
}

fn list_changes(field: Field, entries: [Entry], outcomes: [Outcome]) -> List<Change> {
  var changes = List<Change>()
  for index, mailbox in mailboxes(entries) {
    Outcome { address, merged_into } = outcomes[index]
    if address == mailbox.address and merged_into is none { continue }
    changes.push(Change {
      field,
      name: mailbox.display_name(),
      old_address: mailbox.address.spelled(),
      new_address: address.spelled(),
      merged_into,
    })
  }

  changes
}

// Whether merging has left nothing but comments. Such a header is dropped, since an empty Cc is
// illegal, and an empty Bcc says that there were blind copies.
fn is_emptied(entries: [Entry], kept: [Address?]) -> Bool {
  not kept.is_empty()
    and kept.all(address => address is none)
    and entries.all(entry => entry is :mailbox(_) | :comments(_))
}

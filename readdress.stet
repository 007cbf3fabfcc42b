// Moves the mailboxes in a message's address headers to their new domains.

// Anyone can send the relay a message, so no index or sum may be left to chance.
must only panic explicitly

import ./src/entries { Entry, Mailbox, is_emptied, parse_entries, spell_entries }
import ./src/faults { HeaderFault }
import ./src/folding { fold, is_well_folded }
import ./src/headers { BadHeader, Field, Header, split_headers }
import ./src/merging { Identity, Listing, Role, choose_keepers }
import ./src/moves { Table }
import ./src/tokens { Token, is_whole, tokenize }

// What happened to one mailbox in one header: it moved, or was merged, or both.
pub data Change {
  field: Field,
  // Its display name, decoded and safe to log. This is empty if it has none.
  name: Text = "",
  old_address: Text,
  // This is the same as `old_address` if the mailbox didn't move.
  new_address: Text,
  // If it was removed as a duplicate, this is the header that still lists it.
  merged_into: Field? = none,
}

// Some headers, each with its line ending, and the changes that were made to them, both in order.
pub data Part { headers: List<u8> = [], changes: List<Change> = [] }

pub data Rewritten {
  // Every header but Bcc and Resent-Bcc, on which nothing here depends. This is the part to send.
  visible: Part,
  // Bcc and Resent-Bcc. This part is for delivery, and no recipient may see it.
  blind: Part,
  // How many bytes of the input were headers. What follows is the empty line and the body.
  size_read: Size,
}

// Rewrites the headers at the top of `message`, which may be followed by its body.
export fn rewrite(moves: Table, message: [u8]) -> Rewritten fails BadHeader {
  claim terminates
  claim if succeeds { result.size_read <= message.size }

  (headers, size_read) = split_headers(message)
  tokens = headers.map(header => tokens_of(header))
  var drafts = List.filled_by(headers.size, at => Draft.parse(headers[at], tokens[at]))

  for edit draft in drafts { draft.apply(moves) }
  mark_duplicates(edit drafts)

  usual_ending = headers.first_where(header => not header.is_blind())?.line_ending() else "\r\n"
  var visible = Part {}, blind = Part {}
  for draft in drafts {
    edit part = if draft.header.is_blind() { blind } else { visible }
    part.add(draft, usual_ending) catch fault { fail BadHeader { line: draft.header.line, fault } }
  }

  Rewritten { visible, blind, size_read }
}

fn tokens_of(header: Header) -> List<Token> fails BadHeader {
  if header.field is none { return [] }
  tokenize(header.value) catch fault { fail BadHeader { line: header.line, fault } }
}

// A header that's being rewritten. It has no entries unless it holds addresses.
data Draft { header: Header, entries: List<Entry> }

fn Draft.parse(header: Header, tokens: [Token]) -> Draft fails BadHeader {
  proved require every token in tokens { is_whole(token.kind, token.text) }

  entries = parse_entries(tokens) catch fault { fail BadHeader { line: header.line, fault } }
  Draft { header, entries }
}

fn Draft.apply(edit self, moves: Table) {
  for edit entry in @entries {
    if edit entry is :mailbox(mailbox) { mailbox.new_address = moves.new_address(mailbox.address) }
  }
}

// Where a mailbox is: its header, and its place among that header's entries.
data Position { field: Field, line: Int, entry: Size }

fn mark_duplicates(edit drafts: [Draft]) {
  var listings = List<Listing>(), positions = List<Position>()
  for draft in drafts {
    invariant positions.size == listings.size

    field = draft.header.field else continue
    for at, entry in draft.entries {
      :mailbox(mailbox) = entry else continue
      listings.push(listing(field, draft.header.line, mailbox))
      positions.push(Position { field, line: draft.header.line, entry: at })
    }
  }

  var merged_into = Map<Position, Field>()
  for at, keeper in choose_keepers(listings) {
    if keeper != at { merged_into[positions[at]] = positions[keeper].field }
  }

  for edit draft in drafts {
    field = draft.header.field else continue
    for at, edit entry in draft.entries {
      if edit entry is :mailbox(mailbox) {
        mailbox.merged_into =
          merged_into.get(Position { field, line: draft.header.line, entry: at })
      }
    }
  }
}

fn listing(field: Field, line: Int, mailbox: Mailbox) -> Listing {
  role: Role = if field.is_blind { :blind } else if field is :cc { :copied } else { :direct }
  who = Identity {
    audience: if field is :to | :cc | :bcc { :recipients } else { :header(line) },
    mailbox: mailbox.new_address.key(),
  }

  Listing { who, role, has_moved: mailbox.has_moved() }
}

fn Part.add(edit self, draft: Draft, usual_ending: Str) fails HeaderFault {
  Draft { header, entries } = draft
  ending = header.line_ending() else usual_ending
  field = header.field else return @add_lines(header.text, ending)
  changes = entries.filter_map(entry => change_to(field, entry))

  // Leaving a header alone keeps any signature over it valid.
  if changes.is_empty() and is_well_folded(header.text) { return @add_lines(header.text, ending) }

  @changes.append(changes)

  // An empty Cc is illegal, and an empty Bcc says that there were blind copies.
  if is_emptied(entries) { return }
  for line in fold(header.name, spell_entries(entries)) { @add_lines(line, ending) }
}

fn Part.add_lines(edit self, text: [u8], ending: Str) {
  @headers.extend(text)
  if not text.ends_with("\n") { @headers.extend(ending) }
}

fn change_to(field: Field, entry: Entry) -> Change? {
  :mailbox(mailbox) = entry else return none
  if not mailbox.has_moved() and mailbox.merged_into is none { return none }

  Change {
    field,
    name: mailbox.display_name(),
    old_address: mailbox.address.spelled(),
    new_address: mailbox.new_address.spelled(),
    merged_into: mailbox.merged_into,
  }
}

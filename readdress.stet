// Moves the mailboxes in a message's address headers to their new domains.

import ./src/address { Address }
import ./src/entries { Entry, mailboxes, parse_entries, spell_entries }
import ./src/folding { fold, is_well_folded }
import ./src/headers { BadHeader, Field, Header, split_headers }
import ./src/moves { Table }
import ./src/tokens { Token, tokenize }
import ./src/faults

// What happened to one mailbox in one header.
pub data Change { field: Field, old_address: Text, new_address: Text }

// Some headers, each with its line ending, and the changes that were made to them, both in order.
pub data Part { headers: List<u8> = [], changes: List<Change> = [] }

pub data Rewritten {
  // Every header but Bcc and Resent-Bcc, on which nothing here depends. This is the part to send.
  visible: Part,
  // Bcc and Resent-Bcc. This part is for delivery, and no recipient may see it.
  blind: Part,
  // How many bytes of the input were headers. What follows is the empty line and the body.
  size_read: Size,
}

// Rewrites the headers at the top of `message`, which may be followed by its body.
export fn rewrite(moves: Table, message: [u8]) -> Rewritten fails BadHeader {
  (headers, size_read) = split_headers(message)
  usual_ending = headers.first_where(header => not header.is_blind())?.line_ending() else "\r\n"

  var visible = Part {}, blind = Part {}
  for header in headers {
    tokens = tokens_of(header)
    entries = entries_of(header, tokens)
    addresses = mailboxes(entries).map(mailbox => moves.new_address(mailbox.address))

    edit part = if header.is_blind() { blind } else { visible }
    part.add(header, entries, addresses, header.line_ending() else usual_ending) catch fault {
      fail BadHeader { line: header.line, fault }
    }
  }

  Rewritten { visible, blind, size_read }
}

fn tokens_of(header: Header) -> List<Token> fails BadHeader {
  if header.field is none { return [] }
  tokenize(header.value) catch fault { fail BadHeader { line: header.line, fault } }
}

fn entries_of(header: Header, tokens: [Token]) -> List<Entry> fails BadHeader {
  parse_entries(tokens) catch fault { fail BadHeader { line: header.line, fault } }
}

fn Part.add(edit self, header: Header, entries: [Entry], addresses: [Address], ending: Str)
    fails faults.HeaderFault {
  field = header.field else return @add_lines(header.text, ending)

  var changes = List<Change>()
  for index, mailbox in mailboxes(entries) {
    address = addresses[index]
    if address == mailbox.address { continue }
    changes.push(Change {
      field,
      old_address: mailbox.address.spelled(),
      new_address: address.spelled(),
    })
  }

  // Leaving a header alone keeps any signature over it valid.
  if changes.is_empty() and is_well_folded(header.text) { return @add_lines(header.text, ending) }

  for line in fold(header.name, spell_entries(entries, addresses)) { @add_lines(line, ending) }
  @changes.append(changes)
}

fn Part.add_lines(edit self, text: [u8], ending: Str) {
  @headers.extend(text)
  if not text.ends_with("\n") { @headers.extend(ending) }
}

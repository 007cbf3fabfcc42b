// Moves the mailboxes in a message's address headers, and in its envelope, to their new domains.

// Anyone can send the relay a message, so no index or sum may be left to chance.
must only panic explicitly

part proofs/readdress, proofs/envelope

import ./src/borrowing { are_named, borrow_names }
import ./src/doubt { is_in_doubt_after_merging }
import ./src/drafts {
  Draft, are_drafts_of, are_marked, mark_duplicates, moved_drafts, tokenize_headers,
}
import ./src/entries { Entry }
import ./src/envelope {
  Move, Moved, Outcome, is_sent_as, serve_in_order, move_recipient, move_sender, plan_deliveries,
}
import ./src/faults { HeaderFault }
import ./src/folding { continues, fold, is_well_folded, joined }
import ./src/headers { BadHeader, Field, Header, is_one_header, split_headers }
import ./src/list_writing { is_emptied, list_text, spell_entries }
import ./src/log_text { for_log, is_safe_to_log }
import ./src/moves { Table }
import ./src/smtp_address { AddressFault, SmtpAddress }
import ./src/tokens { is_one_line, unfolded }

// What happened to one mailbox in one header: it moved, or was merged, or both. Its text has U+FFFD
// for anything that could forge a line in a log.
pub data Change {
  field: Field,
  // The display name that it came with, decoded. This is empty if it had none.
  name: Text = "",
  old_address: Text,
  // This is the same as `old_address` if the mailbox didn't move.
  new_address: Text,
  // If it was removed as a duplicate, this is the header that still lists it.
  merged_into: Field? = none,
}

// Some headers, each with its line ending, and the changes that were made to them, both in order.
pub data Part { headers: List<u8> = [], changes: List<Change> = [] }

pub data Rewritten {
  // Every header but Bcc and Resent-Bcc, on which nothing here depends. This is the part to send.
  visible: Part,
  // Bcc and Resent-Bcc. This part is for delivery, and no recipient may see it.
  blind: Part,
  // How many bytes of the input were headers. What follows is the empty line and the body.
  size_read: Size,
}

// It names the blind recipients, so no recipient may see it.
pub data Envelope {
  // The sender to give in MAIL FROM.
  sender: List<u8>,
  sender_move: Move,
  // The addresses to give in RCPT TO: the recipients that stay, at their new addresses, in order.
  deliveries: List<List<u8>>,
  // There's one for each recipient that was given, in order.
  outcomes: List<Outcome>,
}

// Rewrites the headers at the top of `message`, which may be followed by its body.
export fn rewrite(moves: Table, message: [u8]) -> Rewritten fails BadHeader {
  claim terminates
  claim if succeeds { result.size_read <= message.size }

  // proofs/readdress.stet goes on from this to the rules in NOTES.md.
  claim if succeeds { is_rewrite_of(moves, message, result) }

  (headers, size_read) = split_headers(message)
  tokens = tokenize_headers(headers)
  moved = moved_drafts(moves, headers, tokens)
  marked = mark_duplicates(moved)
  named = borrow_names(marked)
  (visible, blind) = write_parts(named)
  Rewritten { visible, blind, size_read }
}

// Rewrites an envelope. Each item is one address as SMTP gives it, with or without "<" and ">", and
// without parameters. It fails only if the sender is unreadable.
export fn rewrite_envelope(moves: Table, sender: [u8], recipients: [[u8]]) -> Envelope
    fails AddressFault {
  claim terminates
  claim succeeds == (sender == "" or sender == "<>" or SmtpAddress.parse(sender) returns _)
  claim if succeeds {
    is_sent_as(moves, sender, result.sender) and result.sender_move.is_about(moves, sender)
  }

  // proofs/envelope.stet spells these out, as the rules in NOTES.md.
  claim if succeeds { result.outcomes.size == recipients.size }
  claim if succeeds { serve_in_order(result.deliveries, result.outcomes) }
  claim if succeeds {
    every at in 0..recipients.size { is_served_or_refused(moves, recipients, result, at) }
  }

  claim if succeeds { has_no_delivery_twice(moves, recipients, result) }
  claim if succeeds {
    every at in 0..recipients.size { is_merged_only_by_move(moves, recipients, result, at) }
  }

  Moved { text, move, .. } = move_sender(moves, sender)
  (deliveries, outcomes) = plan_deliveries(recipients.map(item => move_recipient(moves, item)))
  Envelope { sender: text, sender_move: move, deliveries, outcomes }
}

// Returns the visible part and the blind one.
fn write_parts(drafts: [Draft]) -> (Part, Part) fails BadHeader {
  claim if succeeds {
    are_parts_of(drafts, usual_ending(drafts), result.0, result.1)
  }

  ending = usual_ending(drafts)
  var visible = Part {}, blind = Part {}
  for at, draft in drafts {
    invariant are_parts_of(drafts[..at], ending, visible, blind)

    part = write(draft, ending) catch fault { fail BadHeader { line: draft.header.line, fault } }
    prove part == written(draft, ending)
    if draft.header.is_blind() { blind.append(part) } else { visible.append(part) }
  }

  (visible, blind)
}

// The line ending for a header that has none.
fn usual_ending(drafts: [Draft]) -> Str {
  claim is_ending(result)

  drafts.first_where(draft => not draft.header.is_blind())?.header.line_ending() else "\r\n"
}

fn Part.append(edit self, take other: Part) {
  @headers.append(take other.headers)
  @changes.append(take other.changes)
}

// Returns one header's lines and its changes.
fn write(draft: Draft, usual_ending: Str) -> Part fails HeaderFault {
  proved require is_ending(usual_ending)
  claim if succeeds and draft.header.is_as_read() { is_written_as(draft, result.headers) }

  Draft { header, entries } = draft
  ending = header.line_ending() else usual_ending
  field = header.field else return Part { headers: ended(header.text, ending) }
  changes = entries.filter_map(entry => change_to(field, entry))

  // Leaving a header alone keeps any signature over it valid.
  is_changed = not changes.is_empty() or entries.any(entry => entry.has_borrowed())
  if not is_changed and is_well_folded(header.text) {
    return Part { headers: ended(header.text, ending) }
  }

  // An empty Cc is illegal, and an empty Bcc says that there were blind copies.
  if is_emptied(entries) { return Part { changes } }

  items = spell_entries(entries)
  if entries.any(entry => entry.is_duplicate()) and is_in_doubt_after_merging(items.join(" ")) {
    fail :two_readings
  }

  Part { headers: join_lines(fold(header.name, items), ending), changes }
}

fn ended(text: [u8], ending: Str) -> List<u8> {
  if text.ends_with("\n") { text } else { concat([text, ending]) }
}

fn join_lines(lines: [List<u8>], ending: Str) -> List<u8> {
  proved require is_ending(ending) and lines.size > 0 and continues(lines[1..])
  claim if is_one_line(joined(lines)) {
    unfolded(result) == joined(lines) and is_one_header(result)
  }

  claim result.last() == '\n'

  var text = List<u8>()
  for at, line in lines {
    invariant unfolded(text) == unfolded(joined(lines[..at]))
    invariant if at == 0 { text.is_empty() } else { text.last() == '\n' }

    text.extend(line)
    text.extend(ending)
  }

  text
}

fn change_to(field: Field, entry: Entry) -> Change? {
  claim (result is none) == is_untouched(entry)

  // Changes go to the relay's log, where no sender may forge a line or reverse one.
  claim if result is some(change) {
    is_safe_to_log(change.name)
      and is_safe_to_log(change.old_address)
      and is_safe_to_log(change.new_address)
  }

  :mailbox(mailbox) = entry else return none
  if not mailbox.has_moved() and mailbox.merged_into is none { return none }

  Change {
    field,
    name: for_log(mailbox.name.decoded()),
    old_address: for_log(mailbox.address.spelled()),
    new_address: for_log(mailbox.new_address.spelled()),
    merged_into: mailbox.merged_into,
  }
}

// Whether the result is what the steps give, each by its own claims.
spec fn is_rewrite_of(moves: Table, message: [u8], rewritten: Rewritten) -> Bool {
  split_headers(message) returns (headers, _) and any moved: List<Draft> {
    any marked: List<Draft> {
      any named: List<Draft> { are_steps(moves, headers, moved, marked, named, rewritten) }
    }
  }
}

spec fn are_steps(
  moves: Table,
  headers: [Header],
  moved: [Draft],
  marked: [Draft],
  named: [Draft],
  rewritten: Rewritten,
) -> Bool {
  (every header in headers { header.is_as_read() })
    and are_drafts_of(moves, headers, moved)
    and are_marked(moved, marked)
    and are_named(marked, named)
    and are_parts_of(named, usual_ending(named), rewritten.visible, rewritten.blind)
}

spec fn is_ending(ending: [u8]) -> Bool { ending == "\n" or ending == "\r\n" }

spec fn is_untouched(entry: Entry) -> Bool {
  if entry is :mailbox(mailbox) {
    mailbox.new_address == mailbox.address and mailbox.merged_into is none
  } else {
    true
  }
}

// The three ways in which a header can go out: copied, dropped, or written again.
spec fn is_written_as(draft: Draft, text: [u8]) -> Bool {
  Draft { header, entries } = draft
  is_copied = text.last() == '\n'
    and (text == header.text or text == header.text + "\n" or text == header.text + "\r\n")
  if header.field is none { return is_copied }
  if text.is_empty() {
    return (any entry in entries { entry.is_merged() })
      and every entry in entries { entry.is_merged() or entry is :comments(_) }
  }

  (is_copied and every entry in entries { is_untouched(entry) and not entry.has_borrowed() })
    or (unfolded(text) == header.name + ":" + list_text(entries)
      and is_one_header(text)
      and text.last() == '\n')
}

// Whether each part is just its own headers, written in order.
spec fn are_parts_of(drafts: [Draft], ending: Str, visible: Part, blind: Part) -> Bool {
  is_ending(ending)
    and (every draft in drafts { write(draft, ending) returns _ })
    and is_part_of(drafts.filter(draft => not draft.header.is_blind()), ending, visible)
    and is_part_of(drafts.filter(draft => draft.header.is_blind()), ending, blind)
}

spec fn is_part_of(drafts: [Draft], ending: Str, part: Part) -> Bool {
  part.headers == drafts.flat_map(draft => written(draft, ending).headers)
    and part.changes == drafts.flat_map(draft => written(draft, ending).changes)
}

// What `write` returns, for a draft that it doesn't refuse.
spec fn written(draft: Draft, ending: Str) -> Part {
  opaque

  if is_ending(ending) and write(draft, ending) returns _ and write(draft, ending) returns part {
    part
  } else {
    Part {}
  }
}

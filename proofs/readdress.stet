part of readdress

// The rules in NOTES.md, for a whole call of `rewrite`.

// Whether the result has this entry of this header, at the address that the table gives. Either the
// header was copied, or the entry is in the header that was written for it.
spec fn is_sent(moves: Table, rewritten: Rewritten, header: Header, entry: Entry) -> Bool {
  part = if header.is_blind() { rewritten.blind } else { rewritten.visible }
  moved = if entry is :mailbox(mailbox) {
    entry.moved_to(moves.new_address(mailbox.address))
  } else {
    entry
  }

  any text: List<u8> { part.headers.contains(text) and lists(text, header, moved) }
}

spec fn lists(text: [u8], header: Header, entry: Entry) -> Bool {
  (is_untouched(entry) and header.text.is_prefix_of(text))
    or (is_one_header(text)
      and (header.name + ":").is_prefix_of(unfolded(text))
      and unfolded(text).contains(" " + entry.text()))
}

// Whether someone at `keeper` has the same new address as `mailbox`, and is in the result.
spec fn is_sent_for(
  moves: Table,
  headers: [Header],
  rewritten: Rewritten,
  keeper: Position,
  address: Address,
) -> Bool {
  header = headers.get(keeper.header) else return false
  entry = entries_of(header).get(keeper.entry) else return false
  header.field == keeper.field
    and entry is :mailbox(kept)
    and moves.new_address(kept.address).key() == moves.new_address(address).key()
    and is_sent(moves, rewritten, header, entry)
}

spec fn is_not_lost(
  moves: Table,
  headers: [Header],
  rewritten: Rewritten,
  at: Size,
  index: Size,
) -> Bool {
  header = headers.get(at) else return true
  field = header.field else return true
  entry = entries_of(header).get(index) else return true
  match entry {
    :mailbox(mailbox) => any keeper: Position {
      can_stand_for(keeper, Position { field, header: at, entry: index })
        and is_sent_for(moves, headers, rewritten, keeper, mailbox.address)
    }
    :no_domain(_) => is_sent(moves, rewritten, header, entry)
    else => true
  }
}

// **Nobody is lost.** This holds for each entry of each header.
pub proof fn nobody_is_lost(moves: Table, message: [u8], at: Size, index: Size) {
  claim if rewrite(moves, message) returns rewritten {
    is_not_lost(moves, split_headers(message).0, rewritten, at, index)
  }

  if rewrite(moves, message) returns rewritten {
    spec headers = split_headers(message).0
    prove every moved: List<Draft> {
      every marked: List<Draft> {
        if are_steps(moves, headers, moved, marked, rewritten) {
          is_not_lost(moves, headers, rewritten, at, index)
        }
      }
    } by {
      steps_lose_nobody(moves, headers, moved, marked, rewritten, at, index)
    }
  }
}

proof fn steps_lose_nobody(
  moves: Table,
  headers: [Header],
  moved: [Draft],
  marked: [Draft],
  rewritten: Rewritten,
  at: Size,
  index: Size,
) {
  require are_steps(moves, headers, moved, marked, rewritten)

  claim is_not_lost(moves, headers, rewritten, at, index)

  if at < headers.size
      and headers[at].field is some(field)
      and entries_of(headers[at]).get(index) is some(entry) {
    prove are_moved(moves, entries_of(headers[at]), moved[at].entries)
    spec position = Position { field, header: at, entry: index }
    if entry is :mailbox(mailbox) {
      someone_stays(moved, marked, position)
      prove every keeper: Position {
        if stands_for(marked, keeper, position) {
          is_sent_for(moves, headers, rewritten, keeper, mailbox.address)
        }
      } by {
        prove are_moved(moves, entries_of(headers[keeper.header]), moved[keeper.header].entries)
        what_stays_is_sent(moves, headers, moved, marked, rewritten, keeper.header, keeper.entry)
      }
    } else if entry is :no_domain(_) {
      what_stays_is_sent(moves, headers, moved, marked, rewritten, at, index)
    }
  }
}

proof fn what_stays_is_sent(
  moves: Table,
  headers: [Header],
  moved: [Draft],
  marked: [Draft],
  rewritten: Rewritten,
  at: Size,
  index: Size,
) {
  require are_steps(moves, headers, moved, marked, rewritten)
  require at < marked.size and index < marked[at].entries.size
  require marked[at].entries[index] is :mailbox(_) | :no_domain(_)
    and not marked[at].entries[index].is_merged()

  claim index < entries_of(headers[at]).size
    and is_sent(moves, rewritten, headers[at], entries_of(headers[at])[index])

  spec draft = marked[at]
  spec ending = usual_ending(marked)
  spec text = written(draft, ending).headers
  prove are_moved(moves, entries_of(headers[at]), moved[at].entries)
  prove draft.entries[index] == moved[at].entries[index]
  prove is_written_as(draft, text)
  written_header_lists(draft, text, index)
  if draft.header.is_blind() {
    is_in_part(marked.filter(other => other.header.is_blind()), ending, rewritten.blind, draft)
  } else {
    is_in_part(
      marked.filter(other => not other.header.is_blind()),
      ending,
      rewritten.visible,
      draft,
    )
  }
}

proof fn written_header_lists(draft: Draft, text: [u8], index: Size) {
  require is_written_as(draft, text)
    and draft.header.field is not none
    and index < draft.entries.size
  require draft.entries[index] is :mailbox(_) | :no_domain(_)
    and not draft.entries[index].is_merged()

  claim lists(text, draft.header, draft.entries[index])

  is_in_list(draft.entries, index)
}

proof fn is_in_part(drafts: [Draft], ending: Str, part: Part, draft: Draft) {
  require is_part_of(drafts, ending, part) and drafts.has(draft)

  claim part.headers.contains(written(draft, ending).headers)

  if drafts.find(draft) is some(at) {
    spec before = drafts[..at].flat_map(other => written(other, ending).headers)
    spec after = drafts[at + 1..].flat_map(other => written(other, ending).headers)
    prove drafts == drafts[..at] + [draft] + drafts[at + 1..]
    prove part.headers == before + written(draft, ending).headers + after
    prove appears_at(part.headers, written(draft, ending).headers, before.size)
  }
}

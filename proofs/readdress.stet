part of readdress

// The rules in NOTES.md, for a whole call of `rewrite`.

import /src/address { Address }
import /src/borrowing { blind_headers_lend_nothing, only_names_change }
import /src/drafts {
  Position, are_alike, are_moved, are_visible_drafts, blind_headers_mark_nothing, can_stand_for,
  entries_of, someone_stays, stands_for,
}
import /src/headers { are_whole, texts, there_is_one_way_to_split }
import /src/list_writing { entry_text, is_in_list }

// Whether the result has this entry of this header, at the address that the table gives. Either the
// header was copied, or the entry is in the header that was written for it, maybe with a borrowed
// name.
spec fn is_sent(moves: Table, rewritten: Rewritten, header: Header, entry: Entry) -> Bool {
  part = if header.is_blind() { rewritten.blind } else { rewritten.visible }
  moved = if entry is :mailbox(mailbox) {
    entry.moved_to(moves.new_address(mailbox.address))
  } else {
    entry
  }

  any text: List<u8> {
    part.headers.contains(text) and any name: List<u8>? { lists(text, header, moved.named(name)) }
  }
}

spec fn lists(text: [u8], header: Header, entry: Entry) -> Bool {
  (is_untouched(entry) and header.text.is_prefix_of(text))
    or (is_one_header(text)
      and (header.name + ":").is_prefix_of(unfolded(text))
      and unfolded(text).contains(" " + entry_text(entry)))
}

// Whether someone at `keeper` goes to the same mailbox as `address` does, and is in the result.
spec fn is_sent_for(
  moves: Table,
  headers: [Header],
  rewritten: Rewritten,
  keeper: Position,
  address: Address,
) -> Bool {
  header = headers.get(keeper.header) else return false
  entry = entries_of(header).get(keeper.entry) else return false
  header.field == keeper.field
    and entry is :mailbox(kept)
    and moves.new_address(kept.address).key() == moves.new_address(address).key()
    and is_sent(moves, rewritten, header, entry)
}

spec fn is_not_lost(
  moves: Table,
  headers: [Header],
  rewritten: Rewritten,
  at: Size,
  index: Size,
) -> Bool {
  header = headers.get(at) else return true
  field = header.field else return true
  entry = entries_of(header).get(index) else return true
  match entry {
    :mailbox(mailbox) => any keeper: Position {
      can_stand_for(keeper, Position { field, header: at, entry: index })
        and is_sent_for(moves, headers, rewritten, keeper, mailbox.address)
    }
    :no_domain(_) => is_sent(moves, rewritten, header, entry)
    else => true
  }
}

// **Nobody is lost.** This holds for each entry of each header.
pub proof fn nobody_is_lost(moves: Table, message: [u8], at: Size, index: Size) {
  claim if rewrite(moves, message) returns rewritten {
    is_not_lost(moves, split_headers(message).0, rewritten, at, index)
  }

  if rewrite(moves, message) returns rewritten {
    spec headers = split_headers(message).0
    prove every moved: List<Draft> {
      every marked: List<Draft> {
        every named: List<Draft> {
          if are_steps(moves, headers, moved, marked, named, rewritten) {
            is_not_lost(moves, headers, rewritten, at, index)
          }
        }
      }
    } by {
      steps_lose_nobody(moves, headers, moved, marked, named, rewritten, at, index)
    }
  }
}

proof fn steps_lose_nobody(
  moves: Table,
  headers: [Header],
  moved: [Draft],
  marked: [Draft],
  named: [Draft],
  rewritten: Rewritten,
  at: Size,
  index: Size,
) {
  require are_steps(moves, headers, moved, marked, named, rewritten)

  claim is_not_lost(moves, headers, rewritten, at, index)

  if at < headers.size
      and headers[at].field is some(field)
      and entries_of(headers[at]).get(index) is some(entry) {
    prove are_moved(moves, entries_of(headers[at]), moved[at].entries)
    spec position = Position { field, header: at, entry: index }
    if entry is :mailbox(mailbox) {
      someone_stays(moved, marked, position)
      prove every keeper: Position {
        if stands_for(marked, keeper, position) {
          is_sent_for(moves, headers, rewritten, keeper, mailbox.address)
        }
      } by {
        prove are_moved(moves, entries_of(headers[keeper.header]), moved[keeper.header].entries)
        what_stays_is_sent(
          moves, headers, moved, marked, named, rewritten, keeper.header, keeper.entry,
        )
      }
    } else if entry is :no_domain(_) {
      what_stays_is_sent(moves, headers, moved, marked, named, rewritten, at, index)
    }
  }
}

proof fn what_stays_is_sent(
  moves: Table,
  headers: [Header],
  moved: [Draft],
  marked: [Draft],
  named: [Draft],
  rewritten: Rewritten,
  at: Size,
  index: Size,
) {
  require are_steps(moves, headers, moved, marked, named, rewritten)
  require at < marked.size and index < marked[at].entries.size
  require marked[at].entries[index] is :mailbox(_) | :no_domain(_)
    and not marked[at].entries[index].is_merged()

  claim index < entries_of(headers[at]).size
    and is_sent(moves, rewritten, headers[at], entries_of(headers[at])[index])

  spec draft = named[at]
  spec ending = usual_ending(named)
  spec text = written(draft, ending).headers
  prove are_moved(moves, entries_of(headers[at]), moved[at].entries)
  only_names_change(marked, named, at)
  spec name = if draft.entries[index] is :mailbox(mailbox) { mailbox.borrowed_name } else { none }
  prove draft.entries[index] == moved[at].entries[index].named(name)
  written_header_lists(draft, text, index)
  if draft.header.is_blind() {
    is_in_part(named.filter(other => other.header.is_blind()), ending, rewritten.blind, draft)
  } else {
    is_in_part(named.filter(other => not other.header.is_blind()), ending, rewritten.visible, draft)
  }
}

proof fn written_header_lists(draft: Draft, text: [u8], index: Size) {
  require is_written_as(draft, text)
    and draft.header.field is not none
    and index < draft.entries.size
  require draft.entries[index] is :mailbox(_) | :no_domain(_)
    and not draft.entries[index].is_merged()

  claim lists(text, draft.header, draft.entries[index])

  is_in_list(draft.entries, index)
}

proof fn is_in_part(drafts: [Draft], ending: Str, part: Part, draft: Draft) {
  require is_part_of(drafts, ending, part) and drafts.has(draft)

  claim part.headers.contains(written(draft, ending).headers)

  if drafts.find(draft) is some(at) {
    spec before = drafts[..at].flat_map(other => written(other, ending).headers)
    spec after = drafts[at + 1..].flat_map(other => written(other, ending).headers)
    prove drafts == drafts[..at] + [draft] + drafts[at + 1..]
    prove part.headers == before + written(draft, ending).headers + after
    prove appears_at(part.headers, written(draft, ending).headers, before.size)
  }
}

// **A blind copy is never revealed.** `without` has just the visible headers of `message`, so there
// may be any number of blind ones, anywhere, with anything in them.
pub proof fn blind_copies_are_never_revealed(moves: Table, message: [u8], without: [u8]) {
  claim if rewrite(moves, message) returns rewritten
      and rewrite(moves, without) returns alone
      and are_visible_headers(split_headers(message).0, split_headers(without).0) {
    rewritten.visible == alone.visible
  }

  if rewrite(moves, message) returns rewritten and rewrite(moves, without) returns alone {
    spec headers = split_headers(message).0
    spec shown = split_headers(without).0
    if are_visible_headers(headers, shown) {
      prove every moved: List<Draft> {
        every marked: List<Draft> {
          every named: List<Draft> {
            if are_steps(moves, headers, moved, marked, named, rewritten) {
              rewritten.visible == alone.visible
            }
          }
        }
      } by {
        prove every shown_moved: List<Draft> {
          every shown_marked: List<Draft> {
            every shown_named: List<Draft> {
              if are_steps(moves, shown, shown_moved, shown_marked, shown_named, alone) {
                rewritten.visible == alone.visible
              }
            }
          }
        } by {
          spec places = visible_places(headers)
          drafts_are_alike(moves, headers, moved, shown, shown_moved)
          blind_headers_mark_nothing(moved, marked, places, shown_moved, shown_marked)
          blind_headers_lend_nothing(marked, named, places, shown_marked, shown_named)
          parts_are_alike(named, places, shown_named, rewritten, alone)
        }
      }
    }
  }
}

// Cutting the blind headers out of a message's text leaves such a `without`.
pub proof fn cutting_leaves_the_visible_headers(message: [u8], without: [u8]) {
  claim if split_headers(message) returns (headers, _)
      and without == texts(headers.filter(header => not header.is_blind()))
      and split_headers(without) returns (shown, _) {
    are_visible_headers(headers, shown)
  }

  if split_headers(message) returns (headers, _) and split_headers(without) returns (shown, size) {
    spec visible = headers.filter(header => not header.is_blind())
    if without == texts(visible) {
      spec places = visible_places(headers)
      there_is_one_way_to_split(visible, shown, without[size..])
    }
  }
}

spec fn are_visible_headers(headers: [Header], shown: [Header]) -> Bool {
  shown.map(header => header.text)
    == headers.filter(header => not header.is_blind()).map(header => header.text)
}

spec fn visible_places(headers: [Header]) -> [Size] {
  claim result.size == headers.filter(header => not header.is_blind()).size
  claim every at, place in result {
    0 <= place < headers.size
      and headers.filter(header => not header.is_blind())[at] == headers[place]
  }

  claim every one, place in result {
    every other in one + 1..result.size { place < result[other] }
  }

  claim every place, header in headers { header.is_blind() or result.has(place) }

  last = headers.last() else return []
  earlier = visible_places(headers[..headers.size - 1])
  if last.is_blind() { earlier } else { earlier + [headers.size - 1] }
}

proof fn drafts_are_alike(
  moves: Table,
  headers: [Header],
  drafts: [Draft],
  shown: [Header],
  shown_drafts: [Draft],
) {
  require are_visible_headers(headers, shown)
    and every header in headers + shown { header.is_as_read() }
  require are_drafts_of(moves, headers, drafts) and are_drafts_of(moves, shown, shown_drafts)

  claim are_visible_drafts(drafts, visible_places(headers), shown_drafts)

  prove every at, place in visible_places(headers) {
    are_alike(drafts[place], shown_drafts[at])
  } by {
    prove headers[place].text == shown[at].text
    prove Header { ..headers[place], line: 0 } == Header { ..shown[at], line: 0 }
    prove entries_of(headers[place]) == entries_of(shown[at])
    prove are_moved(moves, entries_of(shown[at]), drafts[place].entries)
  }
}

proof fn parts_are_alike(
  drafts: [Draft],
  places: [Size],
  shown: [Draft],
  rewritten: Rewritten,
  alone: Rewritten,
) {
  require are_visible_drafts(drafts, places, shown)
  require are_parts_of(drafts, usual_ending(drafts), rewritten.visible, rewritten.blind)
  require are_parts_of(shown, usual_ending(shown), alone.visible, alone.blind)

  claim rewritten.visible == alone.visible

  spec ending = usual_ending(shown)
  spec visible = drafts.filter(draft => not draft.header.is_blind())
  filter_has_the_places(drafts, places)
  filter_all(shown, draft => not draft.header.is_blind())
  prove usual_ending(drafts) == ending
  prove every at, draft in visible { written(draft, ending) == written(shown[at], ending) }
}

proof fn filter_has_the_places(drafts: [Draft], places: [Size]) {
  require every place in places {
    0 <= place < drafts.size and not drafts[place].header.is_blind()
  }

  require every one, place in places {
    every other in one + 1..places.size { place < places[other] }
  }

  require every place, draft in drafts { draft.header.is_blind() or places.has(place) }

  spec visible = drafts.filter(draft => not draft.header.is_blind())

  claim visible.size == places.size and every at, place in places { visible[at] == drafts[place] }

  if drafts.last() is some(last) {
    filter_has_the_places(
      drafts[..drafts.size - 1],
      if last.header.is_blind() { places } else { places[..places.size - 1] },
    )
  }
}

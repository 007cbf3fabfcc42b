part of drafts

// The rules of merging, for the entries of a message. They name the headers themselves, and not
// `listing`, so that a slip there breaks them. A bold heading marks a proof that carries one of
// README.md's promises. Those about a whole call are in proofs/readdress.stet.

// Whether the mailbox at `position` is still listed by the entry at `keeper`.
pub spec fn stands_for(drafts: [Draft], keeper: Position, position: Position) -> Bool {
  kept = mailbox_at(drafts, keeper) else return false
  mailbox = mailbox_at(drafts, position) else return false
  kept.merged_into is none
    and kept.new_address.key() == mailbox.new_address.key()
    and (mailbox.merged_into else position.field) == keeper.field
    and can_stand_for(keeper, position)
}

// A mailbox is kept in its own header, or in one of To, Cc and Bcc that's at least as direct.
pub spec fn can_stand_for(keeper: Position, position: Position) -> Bool {
  keeper.header == position.header
    or (keeper.field, position.field) is (:to, :to | :cc | :bcc) | (:cc, :cc | :bcc) | (:bcc, :bcc)
}

// Each mailbox has an entry that stays for it. This is a step toward `nobody_is_lost`.
pub proof fn someone_stays(drafts: [Draft], marked: [Draft], position: Position) {
  require are_marked(drafts, marked) and mailbox_at(drafts, position) is not none

  claim any keeper: Position { stands_for(marked, keeper, position) }

  spec merged_into = mailbox_at(marked, position)?.merged_into
  prove is_outcome(drafts, position, merged_into)
  if merged_into is not none {
    prove every keeper: Position {
      if is_keeper(drafts, position, keeper) and merged_into == keeper.field {
        stands_for(marked, keeper, position)
      }
    } by {
      // A keeper is its own keeper, so it's never merged away in its turn.
      prove is_keeper(drafts, keeper, keeper)
    }
  }
}

spec fn are_merged_together(one: Position, other: Position) -> Bool {
  one.header == other.header or (one.field is :to | :cc | :bcc and other.field is :to | :cc | :bcc)
}

// Whether these are one mailbox once they've moved, in headers that are merged together.
pub spec fn are_rivals(drafts: [Draft], one: Position, other: Position) -> Bool {
  are_merged_together(one, other)
    and mailbox_at(drafts, one) is some(first)
    and mailbox_at(drafts, other) is some(second)
    and first.new_address.key() == second.new_address.key()
}

// **A move lists nobody twice.** Only a move in Bcc can leave two entries, and only visible ones.
pub proof fn a_move_leaves_one_entry(
  drafts: [Draft],
  marked: [Draft],
  moved: Position,
  one: Position,
  other: Position,
) {
  require mailbox_at(drafts, moved) is some(mailbox) and mailbox.new_address != mailbox.address
  require are_rivals(drafts, moved, one) and are_rivals(drafts, moved, other) and one != other
  require moved.field is not :bcc or one.field is :bcc
  require are_marked(drafts, marked)

  claim mailbox_at(marked, one)?.merged_into is not none
    or mailbox_at(marked, other)?.merged_into is not none

  prove listing_at(drafts, other)?.who == listing_at(drafts, moved)?.who

  // A mailbox has only one keeper.
  prove not (is_keeper(drafts, one, one) and is_keeper(drafts, other, other))
}

// **Nothing is merged without a move.**
pub proof fn only_a_move_merges(drafts: [Draft], marked: [Draft], position: Position) {
  require are_marked(drafts, marked) and mailbox_at(marked, position)?.merged_into is not none

  claim any moved: Position {
    are_rivals(drafts, moved, position)
      and mailbox_at(drafts, moved) is some(mailbox)
      and mailbox.new_address != mailbox.address
  }
}

// Whether `places` lists the positions of the visible headers, and `shown` has their drafts.
pub spec fn are_visible_drafts(drafts: [Draft], places: [Size], shown: [Draft]) -> Bool {
  shown.size == places.size
    and (every at, place in places {
      place < drafts.size
        and not drafts[place].header.is_blind()
        and are_alike(drafts[place], shown[at])
    })
    and (every one, place in places {
      every other in one + 1..places.size { place < places[other] }
    })
    and every place, draft in drafts { draft.header.is_blind() or places.has(place) }
}

// Taking a header out changes the line numbers of those after it, and nothing else.
pub spec fn are_alike(one: Draft, other: Draft) -> Bool {
  one.entries == other.entries
    and Header { ..one.header, line: 0 } == Header { ..other.header, line: 0 }
}

// The visible entries are merged just as they would be with no blind headers. This is a step toward
// `blind_copies_are_never_revealed`.
pub proof fn blind_headers_mark_nothing(
  drafts: [Draft],
  marked: [Draft],
  places: [Size],
  shown: [Draft],
  shown_marked: [Draft],
) {
  require are_visible_drafts(drafts, places, shown)
  require are_marked(drafts, marked) and are_marked(shown, shown_marked)
  require every draft in drafts { draft.header.field is not none or draft.entries.is_empty() }

  claim are_visible_drafts(marked, places, shown_marked)

  prove every header, place in places { are_alike(marked[place], shown_marked[header]) } by {
    prove every entry in 0..shown[header].entries.size {
      marked[place].entries[entry] == shown_marked[header].entries[entry]
    } by {
      if shown[header].header.field is some(field) {
        spec position = Position { field, header, entry }
        if mailbox_at(shown_marked, position) is some(alone)
            and mailbox_at(marked, among_all(places, position)) is some(together) {
          has_same_outcome(drafts, places, shown, position, together.merged_into, alone.merged_into)
        }
      }
    }
  }
}

// Where an entry of the visible headers is among all the headers.
spec fn among_all(places: [Size], position: Position) -> Position {
  Position { ..position, header: places.get(position.header) else 0 }
}

spec fn among_visible(places: [Size], position: Position) -> Position {
  Position { ..position, header: places.find(position.header) else 0 }
}

proof fn has_same_outcome(
  drafts: [Draft],
  places: [Size],
  shown: [Draft],
  position: Position,
  together: Field?,
  alone: Field?,
) {
  require are_visible_drafts(drafts, places, shown) and listing_at(shown, position) is not none
  require is_outcome(drafts, among_all(places, position), together)
    and is_outcome(shown, position, alone)

  claim together == alone

  spec placed = among_all(places, position)
  is_affected_alike(drafts, places, shown, position)
  has_same_keeper(drafts, places, shown, position, position)
  prove every keeper: Position {
    if is_keeper(shown, position, keeper) { is_keeper(drafts, placed, among_all(places, keeper)) }
  }

  prove every one: Position {
    every other: Position {
      if is_keeper(drafts, placed, one) and is_keeper(drafts, placed, other) {
        one.field == other.field
      }
    }
  }
}

proof fn is_affected_alike(drafts: [Draft], places: [Size], shown: [Draft], position: Position) {
  require are_visible_drafts(drafts, places, shown) and listing_at(shown, position) is not none

  claim is_affected(drafts, among_all(places, position)) == is_affected(shown, position)

  rivals_correspond(drafts, places, shown, position)
}

proof fn has_same_keeper(
  drafts: [Draft],
  places: [Size],
  shown: [Draft],
  position: Position,
  keeper: Position,
) {
  require are_visible_drafts(drafts, places, shown)
  require listing_at(shown, position) is not none and listing_at(shown, keeper) is not none

  claim is_keeper(drafts, among_all(places, position), among_all(places, keeper))
    == is_keeper(shown, position, keeper)

  rivals_correspond(drafts, places, shown, keeper)
  compare_alike(drafts, places, shown, keeper, position)
}

// Each entry of the visible headers is one of the whole message's, and each of the whole message's
// is one of those or is blind.
proof fn rivals_correspond(drafts: [Draft], places: [Size], shown: [Draft], position: Position) {
  require are_visible_drafts(drafts, places, shown) and listing_at(shown, position) is not none

  claim corresponds(drafts, places, shown, position, position)
  claim every other: Position {
    if listing_at(shown, other) is not none { corresponds(drafts, places, shown, position, other) }
  }

  claim every other: Position {
    if listing_at(drafts, other) is some(rival) and rival.role is not :blind {
      listing_at(shown, among_visible(places, other)) is not none
        and among_all(places, among_visible(places, other)) == other
    }
  }
}

spec fn corresponds(
  drafts: [Draft],
  places: [Size],
  shown: [Draft],
  position: Position,
  other: Position,
) -> Bool {
  spec placed = among_all(places, position)
  spec other_placed = among_all(places, other)
  listing_at(shown, other) is some(alone)
    and listing_at(drafts, other_placed) is some(together)
    and alone.role == together.role
    and alone.role is not :blind
    and alone.has_moved == together.has_moved
    and (listing_at(shown, position)?.who == alone.who)
      == (listing_at(drafts, placed)?.who == together.who)
    and other.is_before(position) == other_placed.is_before(placed)
}

proof fn compare_alike(
  drafts: [Draft],
  places: [Size],
  shown: [Draft],
  position: Position,
  other: Position,
) {
  require are_visible_drafts(drafts, places, shown)
  require listing_at(shown, position) is not none and listing_at(shown, other) is not none

  claim corresponds(drafts, places, shown, position, other)
}

part of drafts

// The rules of merging, for the entries of a message. They name the headers themselves, and not
// `listing`, so that a slip there breaks them.

// Whether the mailbox at `position` is still listed by the entry at `keeper`.
pub spec fn stands_for(drafts: [Draft], keeper: Position, position: Position) -> Bool {
  kept = mailbox_at(drafts, keeper) else return false
  mailbox = mailbox_at(drafts, position) else return false
  kept.merged_into is none
    and kept.new_address.key() == mailbox.new_address.key()
    and (mailbox.merged_into else position.field) == keeper.field
    and can_stand_for(keeper, position)
}

// A mailbox is kept in its own header, or in one of To, Cc and Bcc that's at least as direct.
pub spec fn can_stand_for(keeper: Position, position: Position) -> Bool {
  keeper.header == position.header
    or (keeper.field, position.field) is (:to, :to | :cc | :bcc) | (:cc, :cc | :bcc) | (:bcc, :bcc)
}

pub proof fn someone_stays(drafts: [Draft], marked: [Draft], position: Position) {
  require are_marked(drafts, marked) and mailbox_at(drafts, position) is not none

  claim any keeper: Position { stands_for(marked, keeper, position) }

  prove mailbox_at(marked, position) is not none

  spec merged_into = mailbox_at(marked, position)?.merged_into
  prove is_outcome(drafts, position, merged_into)
  if merged_into is none {
    prove stands_for(marked, position, position)
  } else {
    prove every keeper: Position {
      if is_keeper(drafts, position, keeper) and merged_into == keeper.field {
        stands_for(marked, keeper, position)
      }
    } by {
      prove is_keeper(drafts, keeper, keeper)
      prove mailbox_at(marked, keeper) is some(kept)
        and is_outcome(drafts, keeper, kept.merged_into)
    }
  }
}

spec fn are_merged_together(one: Position, other: Position) -> Bool {
  one.header == other.header or (one.field is :to | :cc | :bcc and other.field is :to | :cc | :bcc)
}

// Whether these are one mailbox once they've moved, in headers that are merged together.
spec fn are_rivals(drafts: [Draft], one: Position, other: Position) -> Bool {
  are_merged_together(one, other)
    and mailbox_at(drafts, one) is some(first)
    and mailbox_at(drafts, other) is some(second)
    and first.new_address.key() == second.new_address.key()
}

// **A move lists nobody twice.** Only a move in Bcc can leave two entries, and only visible ones.
pub proof fn a_move_leaves_one_entry(
  drafts: [Draft],
  marked: [Draft],
  moved: Position,
  one: Position,
  other: Position,
) {
  require mailbox_at(drafts, moved) is some(mailbox) and mailbox.new_address != mailbox.address
  require are_rivals(drafts, moved, one) and are_rivals(drafts, moved, other) and one != other
  require moved.field is not :bcc or one.field is :bcc
  require are_marked(drafts, marked)

  claim mailbox_at(marked, one)?.merged_into is not none
    or mailbox_at(marked, other)?.merged_into is not none

  prove listing_at(drafts, moved) is some(listed) and listed.has_moved
  prove listing_at(drafts, one)?.who == listing_at(drafts, moved)?.who
  prove listing_at(drafts, other)?.who == listing_at(drafts, moved)?.who
  prove is_affected(drafts, one)
  prove is_affected(drafts, other) or not is_keeper(drafts, one, one)
  prove not (is_keeper(drafts, one, one) and is_keeper(drafts, other, other))
  prove mailbox_at(marked, one) is some(first) and is_outcome(drafts, one, first.merged_into)
  prove mailbox_at(marked, other) is some(second) and is_outcome(drafts, other, second.merged_into)
}

// Duplicates that no move caused are left.
pub proof fn only_a_move_merges(drafts: [Draft], marked: [Draft], position: Position) {
  require are_marked(drafts, marked) and mailbox_at(marked, position)?.merged_into is not none

  claim any moved: Position {
    are_rivals(drafts, moved, position)
      and mailbox_at(drafts, moved) is some(mailbox)
      and mailbox.new_address != mailbox.address
  }

  prove is_outcome(drafts, position, mailbox_at(marked, position)?.merged_into)
  prove is_affected(drafts, position)
  prove every moved: Position {
    if listing_at(drafts, moved) is some(rival)
        and rival.has_moved
        and listing_at(drafts, position)?.who == rival.who {
      are_rivals(drafts, moved, position)
        and mailbox_at(drafts, moved) is some(mailbox)
        and mailbox.new_address != mailbox.address
    }
  }
}

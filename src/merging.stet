// Decides which entry stays when a move has left someone listed more than once.

import ./address { MailboxKey }

// The lowest rank is the one that's kept.
pub table Role | rank: Int {
  direct       | 0
  copied       | 1
  blind        | 2
}

// Entries are merged only within an audience. To, Cc and Bcc share one, and any other header has
// its own, which is known by its place in the message.
pub type Audience = recipients | header(Int)

pub data Identity { audience: Audience, mailbox: MailboxKey }

// One appearance of a mailbox, at its new address.
pub data Listing { who: Identity, role: Role, has_moved: Bool }

// Returns, for each listing, the position of the one that's kept for it, which is its own if it
// stays.
pub fn choose_keepers(listings: [Listing]) -> List<Size> {
  claim result.size == listings.size
  claim every keeper in result { keeper < listings.size }
  claim every at, keeper in result { is_keeper_for(listings, at, keeper) }

  best = best_positions(listings)

  // A move in Bcc mustn't cause a merge that others can see.
  moved = Set.of(listings.filter(listing => listing.has_moved).map(listing => listing.who))
  moved_in_sight = Set.of(
    listings
      .filter(listing => listing.has_moved and listing.role is not :blind)
      .map(listing => listing.who)
  )

  var keepers = List<Size>()
  for at, listing in listings {
    invariant keepers.size == at
    invariant every done, keeper in keepers { is_keeper_for(listings, done, keeper) }

    is_affected = (if listing.role is :blind { moved } else { moved_in_sight }).has(listing.who)
    keepers.push(if is_affected { best[listing.who] } else { at })
  }

  keepers
}

fn best_positions(listings: [Listing]) -> Map<Identity, Size> {
  claim every listing in listings { result.has(listing.who) }
  claim every who, position in result { is_best(listings, who, position) }

  var best = Map<Identity, Size>()
  for at, listing in listings {
    invariant every done in 0..at { best.has(listings[done].who) }
    invariant every who, position in best { is_best(listings[..at], who, position) }

    if best.get(listing.who) is some(rival) and listings[rival].role.rank <= listing.role.rank {
      continue
    }

    best[listing.who] = at
  }

  best
}

// Whether this is the first of someone's most direct listings.
spec fn is_best(listings: [Listing], who: Identity, position: Int) -> Bool {
  0 <= position < listings.size and listings[position].who == who and every at, other in listings {
    other.who != who
      or listings[position].role.rank < other.role.rank
      or (listings[position].role == other.role and position <= at)
  }
}

spec fn is_affected_by_move(listings: [Listing], listing: Listing) -> Bool {
  any other in listings {
    other.who == listing.who
      and other.has_moved
      and (listing.role is :blind or other.role is not :blind)
  }
}

spec fn is_keeper_for(listings: [Listing], at: Int, keeper: Int) -> Bool {
  0 <= at < listings.size
    and if is_affected_by_move(listings, listings[at]) {
      is_best(listings, listings[at].who, keeper)
    } else {
      keeper == at
    }
}

// **Nobody is lost.** Each listing has one for the same mailbox that stays.
pub proof fn nobody_is_lost(listings: [Listing], at: Size) {
  require at < listings.size

  spec keepers = choose_keepers(listings)

  claim listings[keepers[at]].who == listings[at].who
  claim keepers[keepers[at]] == keepers[at]
}

// **A move lists nobody twice.** Only a move in Bcc can leave two listings, and only visible ones.
pub proof fn nobody_is_moved_into_a_duplicate(
  listings: [Listing],
  moved: Size,
  one: Size,
  other: Size,
) {
  require moved < listings.size and one < other < listings.size
  require listings[moved].has_moved
  require listings[one].who == listings[moved].who and listings[other].who == listings[moved].who

  spec keepers = choose_keepers(listings)

  claim if keepers[one] == one and keepers[other] == other {
    listings[moved].role is :blind
      and listings[one].role is not :blind
      and listings[other].role is not :blind
  }
}

// Someone who was addressed directly still is, and someone who was in sight isn't hidden.
pub proof fn nobody_is_demoted(listings: [Listing], at: Size) {
  require at < listings.size

  spec kept = listings[choose_keepers(listings)[at]]

  claim if listings[at].role is :direct { kept.role is :direct }
  claim if listings[at].role is :copied { kept.role is not :blind }
}

// **A blind copy is never revealed.** Whoever the blind copies are for, and whether or not they
// moved, the visible listings are merged the same way.
pub proof fn blind_copies_make_no_difference(listings: [Listing], others: [Listing], at: Size) {
  require at < listings.size and listings[at].role is not :blind
  require others.size == listings.size
  require every index, listing in listings {
    if listing.role is :blind { others[index].role is :blind } else { others[index] == listing }
  }

  claim choose_keepers(listings)[at] == choose_keepers(others)[at]
}

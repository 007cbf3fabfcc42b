// Decides which entry stays when a move has left someone listed more than once.
// src/proofs/drafts.stet and proofs/envelope.stet go on from its claims to the rules of merging.

import ./address { MailboxKey }

// The lowest rank is the one that's kept.
pub table Role | rank: Int {
  direct       | 0
  copied       | 1
  blind        | 2
}

// Entries are merged only within an audience. To, Cc and Bcc share one, and any other header has
// its own, which is known by its place in the message.
pub type Audience = recipients | header(Int)

pub data Identity { audience: Audience, mailbox: MailboxKey }

// One appearance of a mailbox, at its new address.
pub data Listing { who: Identity, role: Role, has_moved: Bool }

// Returns, for each listing, the position of the one that's kept for it, which is its own if it
// stays.
pub fn choose_keepers(listings: [Listing]) -> List<Size> {
  claim result.size == listings.size
  claim every keeper in result { keeper < listings.size }
  claim every at, keeper in result { is_keeper_for(listings, at, keeper) }

  best = best_positions(listings)

  // A move in Bcc mustn't cause a merge that others can see.
  moved = Set.of(listings.filter(listing => listing.has_moved).map(listing => listing.who))
  moved_in_sight = Set.of(
    listings
      .filter(listing => listing.has_moved and listing.role is not :blind)
      .map(listing => listing.who)
  )

  var keepers = List<Size>()
  for at, listing in listings {
    invariant keepers.size == at
    invariant every done, keeper in keepers { is_keeper_for(listings, done, keeper) }

    is_affected = (if listing.role is :blind { moved } else { moved_in_sight }).has(listing.who)
    keepers.push(if is_affected { best[listing.who] } else { at })
  }

  keepers
}

fn best_positions(listings: [Listing]) -> Map<Identity, Size> {
  claim every listing in listings { result.has(listing.who) }
  claim every who, position in result { is_best(listings, who, position) }

  var best = Map<Identity, Size>()
  for at, listing in listings {
    invariant every done in 0..at { best.has(listings[done].who) }
    invariant every who, position in best { is_best(listings[..at], who, position) }

    if best.get(listing.who) is some(rival) and listings[rival].role.rank <= listing.role.rank {
      continue
    }

    best[listing.who] = at
  }

  best
}

// Whether this is the first of someone's most direct listings.
spec fn is_best(listings: [Listing], who: Identity, position: Int) -> Bool {
  0 <= position < listings.size and listings[position].who == who and every at, other in listings {
    other.who != who
      or listings[position].role.rank < other.role.rank
      or (listings[position].role == other.role and position <= at)
  }
}

spec fn is_affected_by_move(listings: [Listing], listing: Listing) -> Bool {
  any other in listings {
    other.who == listing.who
      and other.has_moved
      and (listing.role is :blind or other.role is not :blind)
  }
}

spec fn is_keeper_for(listings: [Listing], at: Int, keeper: Int) -> Bool {
  0 <= at < listings.size
    and if is_affected_by_move(listings, listings[at]) {
      is_best(listings, listings[at].who, keeper)
    } else {
      keeper == at
    }
}

part of readdress

// The rules in NOTES.md, for a whole call of `rewrite_envelope`.

import /src/envelope { destination, is_moved_by, own_delivery }

// **The envelope loses nobody.** A recipient is refused only if it's unreadable. Otherwise its
// delivery is its own new address, or if it's merged, that of an earlier recipient whom the table
// sends to the same mailbox.
spec fn is_served_or_refused(
  moves: Table,
  recipients: [[u8]],
  envelope: Envelope,
  at: Int,
) -> Bool {
  text = recipients.get(at) else return false
  outcome = envelope.outcomes.get(at) else return false
  :served(service) = outcome else return not (SmtpAddress.parse(text) returns _)
  delivery = envelope.deliveries.get(service.delivery) else return false
  SmtpAddress.parse(text) returns _
    and service.move.is_about(moves, text)
    and if service.is_merged {
      any keeper in 0..at {
        own_delivery(envelope.outcomes, keeper) == service.delivery
          and are_one_mailbox(moves, recipients[keeper], text)
          and is_sent_as(moves, recipients[keeper], delivery)
      }
    } else {
      is_sent_as(moves, text, delivery)
    }
}

// **A move never causes two deliveries to one mailbox.** Whoever shares a mailbox with a recipient
// that moved shares its delivery too.
spec fn has_no_delivery_twice(moves: Table, recipients: [[u8]], envelope: Envelope) -> Bool {
  every moved in 0..recipients.size {
    every other in 0..recipients.size {
      if is_moved_by(moves, recipients[moved])
          and are_one_mailbox(moves, recipients[moved], recipients[other]) {
        envelope.outcomes.get(moved) is some(:served(first))
          and envelope.outcomes.get(other) is some(:served(second))
          and first.delivery == second.delivery
      }
    }
  }
}

// Duplicates that no move caused are left.
spec fn is_merged_only_by_move(
  moves: Table,
  recipients: [[u8]],
  envelope: Envelope,
  at: Int,
) -> Bool {
  text = recipients.get(at) else return false
  if envelope.outcomes.get(at) is some(:served(service)) and service.is_merged {
    any other in recipients {
      is_moved_by(moves, other) and are_one_mailbox(moves, other, text)
    }
  } else {
    true
  }
}

// Whether the table sends both to one mailbox. An address with no domain has none.
spec fn are_one_mailbox(moves: Table, one: [u8], other: [u8]) -> Bool {
  destination(moves, one) is not none and destination(moves, one) == destination(moves, other)
}

// Works out what happens to each address of an envelope: where it moves, and which delivery serves
// it.

import ./address { MailboxKey }
import ./log_text { for_log, is_safe_to_log }
import ./merging { Identity, Listing, choose_keepers }
import ./moves { Table }
import ./smtp_address { AddressFault, SmtpAddress, is_empty_address }

// What the table did to one address. Its text has no brackets or route, and has U+FFFD for anything
// that could forge a line in a log, so it's for people to read, and not for sending to.
pub data Move {
  has_moved: Bool = false,
  old_address: Text = "",
  // This is the same as `old_address` if it didn't move.
  new_address: Text = "",
}

// How a recipient gets the message.
pub data Service {
  // This is an index into the envelope's deliveries, counting from 0.
  delivery: Size,
  // Whether it was removed as a duplicate, so that it shares an earlier recipient's delivery.
  is_merged: Bool,
  move: Move,
}

// What happened to one recipient of an envelope. One that's refused has no delivery.
pub type Outcome = served(Service) | refused(AddressFault)

// An address once the table has been applied. `text` is what to send, and `key` is its mailbox,
// which is none if it has no domain.
pub data Moved { text: List<u8>, key: MailboxKey? = none, move: Move = Move {} }

pub type Recipient = accepted(Moved) | refused(AddressFault)

pub fn move_sender(moves: Table, text: [u8]) -> Moved fails AddressFault {
  claim succeeds == (text == "" or text == "<>" or SmtpAddress.parse(text) returns _)
  claim if succeeds { is_moved_from(moves, text, result) }

  if is_empty_address(text) { Moved { text } } else { move_address(moves, text) }
}

pub fn move_recipient(moves: Table, text: [u8]) -> Recipient {
  claim (result is :accepted(_)) == (SmtpAddress.parse(text) returns _)
  claim if result is :accepted(moved) { is_moved_from(moves, text, moved) }

  :accepted(move_address(moves, text) catch fault { return :refused(fault) })
}

fn move_address(moves: Table, text: [u8]) -> Moved fails AddressFault {
  claim succeeds == (SmtpAddress.parse(text) returns _)
  claim if succeeds { is_moved_from(moves, text, result) }

  match SmtpAddress.parse(text) {
    :no_domain(name) => {
      logged = for_log(name.utf8_lossy())
      Moved { text, move: Move { old_address: logged, new_address: logged } }
    }
    :mailbox(mailbox) => {
      new_address = moves.new_address(mailbox.address)
      move = Move {
        has_moved: new_address != mailbox.address,
        old_address: for_log(mailbox.address.spelled()),
        new_address: for_log(new_address.spelled()),
      }

      Moved { text: mailbox.spelled_as(new_address), key: new_address.key(), move }
    }
  }
}

// Returns the deliveries, and an outcome for each recipient.
pub fn plan_deliveries(recipients: [Recipient]) -> (List<List<u8>>, List<Outcome>) {
  claim result.1.size == recipients.size and are_planned(recipients, result.0, result.1)

  keepers = find_keepers(recipients)
  var deliveries = List<List<u8>>(), outcomes = List<Outcome>()
  for at, recipient in recipients {
    invariant outcomes.size == at
    invariant every done in 0..at {
      is_outcome(recipients, deliveries, outcomes, done, keepers[done])
    }

    match recipient {
      :refused(fault) => outcomes.push(:refused(fault))
      :accepted(moved) if keepers[at] == at => {
        outcomes.push(:served(Service {
          delivery: deliveries.size,
          is_merged: false,
          move: moved.move,
        }))

        deliveries.push(moved.text)
      }
      :accepted(moved) => {
        :served(kept) = outcomes[keepers[at]] else panic("a refused recipient is never a keeper")
        outcomes.push(:served(Service {
          delivery: kept.delivery,
          is_merged: true,
          move: moved.move,
        }))
      }
    }
  }

  (deliveries, outcomes)
}

// Returns, for each recipient, the position of the one that's kept for it, which is its own unless
// it's merged.
fn find_keepers(recipients: [Recipient]) -> List<Size> {
  claim result.size == recipients.size
  claim every at, keeper in result { is_keeper_for(recipients, at, keeper) }

  (listings, positions) = list_mailboxes(recipients)
  var keepers: List<Size> = List.filled_by(recipients.size, at => at)
  chosen = choose_keepers(listings)
  for at, keeper in chosen {
    invariant keepers.size == recipients.size
    invariant every done in 0..at { keepers[positions[done]] == positions[chosen[done]] }
    invariant every position, kept in keepers { kept == position or positions.has(position) }

    keepers[positions[at]] = positions[keeper]
  }

  keepers
}

fn list_mailboxes(recipients: [Recipient]) -> (List<Listing>, List<Size>) {
  claim are_listed(recipients, result.0, result.1)

  var listings = List<Listing>(), positions = List<Size>()
  for at, recipient in recipients {
    listings.push(recipient.listing() else continue)
    positions.push(at)
  }

  (listings, positions)
}

// Recipients are merged as the entries of one To header are.
fn Recipient.listing(self) -> Listing? {
  :accepted(moved) = self else return none
  who = Identity { audience: :recipients, mailbox: try moved.key }
  Listing { who, role: :direct, has_moved: moved.move.has_moved }
}

// The mailbox that the table gives an address, if it's readable and has a domain.
pub spec fn destination(moves: Table, text: [u8]) -> MailboxKey? {
  if SmtpAddress.parse(text) returns :mailbox(mailbox) {
    moves.new_address(mailbox.address).key()
  } else {
    none
  }
}

pub spec fn is_moved_by(moves: Table, text: [u8]) -> Bool {
  SmtpAddress.parse(text) returns :mailbox(mailbox)
    and moves.new_address(mailbox.address) != mailbox.address
}

// Whether `sent` is the address `text`, where the table sends it. **One that doesn't move comes
// back byte for byte.**
pub spec fn is_sent_as(moves: Table, text: [u8], sent: [u8]) -> Bool {
  if is_moved_by(moves, text) and SmtpAddress.parse(text) returns :mailbox(mailbox) {
    sent == mailbox.spelled_as(moves.new_address(mailbox.address))
  } else {
    sent == text
  }
}

pub spec fn Move.is_about(self, moves: Table, text: [u8]) -> Bool {
  @has_moved == is_moved_by(moves, text)
    and is_safe_to_log(@old_address)
    and is_safe_to_log(@new_address)
}

pub spec fn is_moved_from(moves: Table, text: [u8], moved: Moved) -> Bool {
  is_sent_as(moves, text, moved.text)
    and moved.key == destination(moves, text)
    and moved.move.is_about(moves, text)
}

spec fn are_listed(recipients: [Recipient], listings: [Listing], positions: [Size]) -> Bool {
  listings.size == positions.size
    and (every at, position in positions {
      position < recipients.size and recipients[position].listing() == listings[at]
    })
    and (every at, recipient in recipients { recipient.listing() is none or positions.has(at) })
    and every one in 0..positions.size {
      every other in one + 1..positions.size { positions[one] < positions[other] }
    }
}

pub spec fn key_at(recipients: [Recipient], at: Int) -> MailboxKey? {
  if recipients.get(at) is some(:accepted(moved)) { moved.key } else { none }
}

// Whether a move has led to the mailbox of the recipient at `at`.
pub spec fn is_affected(recipients: [Recipient], at: Int) -> Bool {
  key_at(recipients, at) is not none and any other in 0..recipients.size {
    key_at(recipients, other) == key_at(recipients, at)
      and recipients[other] is :accepted(moved)
      and moved.move.has_moved
  }
}

// Where a move has led to a mailbox, its first recipient is kept for all the others.
pub spec fn is_keeper_for(recipients: [Recipient], at: Int, keeper: Int) -> Bool {
  0 <= keeper <= at < recipients.size
    and if is_affected(recipients, at) {
      key_at(recipients, keeper) == key_at(recipients, at)
        and every earlier in 0..keeper { key_at(recipients, earlier) != key_at(recipients, at) }
    } else {
      keeper == at
    }
}

// The delivery that's made for the recipient at `at`, unless that's refused or merged.
pub spec fn own_delivery(outcomes: [Outcome], at: Int) -> Size? {
  if outcomes.get(at) is some(:served(service)) and not service.is_merged {
    service.delivery
  } else {
    none
  }
}

// Whether the recipient at `at` is refused for its own fault, or is served by its keeper's
// delivery.
pub spec fn is_outcome(
  recipients: [Recipient],
  deliveries: [List<u8>],
  outcomes: [Outcome],
  at: Int,
  keeper: Int,
) -> Bool {
  0 <= keeper <= at < outcomes.size <= recipients.size and match outcomes[at] {
    :refused(fault) => recipients[at] == :refused(fault)
    :served(service) => recipients[at] is :accepted(moved)
      and service.move == moved.move
      and service.is_merged == (keeper != at)
      and own_delivery(outcomes, keeper) == service.delivery
      and recipients[keeper] is :accepted(kept)
      and service.delivery < deliveries.size
      and deliveries[service.delivery] == kept.text
  }
}

// **Every delivery serves somebody,** and they're in the order of the recipients that stay.
pub spec fn serve_in_order(deliveries: [List<u8>], outcomes: [Outcome]) -> Bool {
  (every delivery in 0..deliveries.size {
    any at in 0..outcomes.size { own_delivery(outcomes, at) == delivery }
  })
    and every at in 0..outcomes.size {
      if own_delivery(outcomes, at) is some(delivery) {
        delivery < deliveries.size and every earlier in 0..at {
          if own_delivery(outcomes, earlier) is some(other) { other < delivery }
        }
      }
    }
}

pub spec fn are_planned(
  recipients: [Recipient],
  deliveries: [List<u8>],
  outcomes: [Outcome],
) -> Bool {
  serve_in_order(deliveries, outcomes) and every at in 0..recipients.size {
    any keeper in 0..=at {
      is_keeper_for(recipients, at, keeper)
        and is_outcome(recipients, deliveries, outcomes, at, keeper)
    }
  }
}

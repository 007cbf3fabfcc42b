// Works out what happens to each address of an envelope: where it moves, and which delivery serves
// it.

import ./address { MailboxKey }
import ./log_text { for_log, is_safe_to_log }
import ./merging { Identity, Listing, choose_keepers }
import ./moves { Table }
import ./smtp_address { AddressFault, SmtpAddress, is_empty_address }

// What the table did to one address. Its text has no brackets or route, and has U+FFFD for anything
// that could forge a line in a log, so it's for people to read, and not for sending to.
pub data Move {
  has_moved: Bool = false,
  old_address: Text = "",
  // This is the same as `old_address` if it didn't move.
  new_address: Text = "",
}

// How a recipient gets the message.
pub data Service {
  // This is an index into the envelope's deliveries, counting from 0.
  delivery: Size,
  // Whether it was removed as a duplicate, so that it shares an earlier recipient's delivery.
  is_merged: Bool,
  move: Move,
}

// What happened to one recipient of an envelope. One that's refused has no delivery.
pub type Outcome = served(Service) | refused(AddressFault)

// An address once the table has been applied. `text` is what to send, and `key` is its mailbox,
// which is none if it has no domain.
pub data Moved { text: List<u8>, key: MailboxKey? = none, move: Move = Move {} }

pub type Recipient = accepted(Moved) | refused(AddressFault)

pub fn move_sender(moves: Table, text: [u8]) -> Moved fails AddressFault {
  claim succeeds == (text == "" or text == "<>" or SmtpAddress.parse(text) returns _)
  claim if succeeds { is_moved_from(moves, text, result) }

  if is_empty_address(text) { Moved { text } } else { move_address(moves, text) }
}

pub fn move_recipient(moves: Table, text: [u8]) -> Recipient {
  claim (result is :accepted(_)) == (SmtpAddress.parse(text) returns _)
  claim if result is :accepted(moved) { is_moved_from(moves, text, moved) }

  :accepted(move_address(moves, text) catch fault { return :refused(fault) })
}

fn move_address(moves: Table, text: [u8]) -> Moved fails AddressFault {
  claim succeeds == (SmtpAddress.parse(text) returns _)
  claim if succeeds { is_moved_from(moves, text, result) }

  match SmtpAddress.parse(text) {
    :no_domain(name) => {
      logged = for_log(name.utf8_lossy())
      Moved { text, move: Move { old_address: logged, new_address: logged } }
    }
    :mailbox(mailbox) => {
      new_address = moves.new_address(mailbox.address)
      move = Move {
        has_moved: new_address != mailbox.address,
        old_address: for_log(mailbox.address.spelled()),
        new_address: for_log(new_address.spelled()),
      }

      Moved { text: mailbox.spelled_as(new_address), key: new_address.key(), move }
    }
  }
}

// Returns the deliveries, and an outcome for each recipient.
pub fn plan_deliveries(recipients: [Recipient]) -> (List<List<u8>>, List<Outcome>) {
  keepers = find_keepers(recipients)
  var deliveries = List<List<u8>>(), outcomes = List<Outcome>()
  for at, recipient in recipients {
    match recipient {
      :refused(fault) => outcomes.push(:refused(fault))
      :accepted(moved) if keepers[at] == at => {
        outcomes.push(:served(Service {
          delivery: deliveries.size,
          is_merged: false,
          move: moved.move,
        }))

        deliveries.push(moved.text)
      }
      :accepted(moved) => {
        :served(kept) = outcomes[keepers[at]] else panic("a refused recipient is never a keeper")
        outcomes.push(:served(Service {
          delivery: kept.delivery,
          is_merged: true,
          move: moved.move,
        }))
      }
    }
  }

  (deliveries, outcomes)
}

// Returns, for each recipient, the position of the one that's kept for it, which is its own unless
// it's merged.
fn find_keepers(recipients: [Recipient]) -> List<Size> {
  (listings, positions) = list_mailboxes(recipients)
  var keepers: List<Size> = List.filled_by(recipients.size, at => at)
  for at, keeper in choose_keepers(listings) { keepers[positions[at]] = positions[keeper] }
  keepers
}

fn list_mailboxes(recipients: [Recipient]) -> (List<Listing>, List<Size>) {
  var listings = List<Listing>(), positions = List<Size>()
  for at, recipient in recipients {
    listings.push(recipient.listing() else continue)
    positions.push(at)
  }

  (listings, positions)
}

// Recipients are merged as the entries of one To header are.
fn Recipient.listing(self) -> Listing? {
  :accepted(moved) = self else return none
  who = Identity { audience: :recipients, mailbox: try moved.key }
  Listing { who, role: :direct, has_moved: moved.move.has_moved }
}

// The mailbox that the table gives an address, if it's readable and has a domain.
pub spec fn destination(moves: Table, text: [u8]) -> MailboxKey? {
  if SmtpAddress.parse(text) returns :mailbox(mailbox) {
    moves.new_address(mailbox.address).key()
  } else {
    none
  }
}

pub spec fn is_moved_by(moves: Table, text: [u8]) -> Bool {
  SmtpAddress.parse(text) returns :mailbox(mailbox)
    and moves.new_address(mailbox.address) != mailbox.address
}

// Whether `sent` is the address `text`, where the table sends it. **One that doesn't move comes
// back byte for byte.**
pub spec fn is_sent_as(moves: Table, text: [u8], sent: [u8]) -> Bool {
  if is_moved_by(moves, text) and SmtpAddress.parse(text) returns :mailbox(mailbox) {
    sent == mailbox.spelled_as(moves.new_address(mailbox.address))
  } else {
    sent == text
  }
}

pub spec fn Move.is_about(self, moves: Table, text: [u8]) -> Bool {
  @has_moved == is_moved_by(moves, text)
    and is_safe_to_log(@old_address)
    and is_safe_to_log(@new_address)
}

pub spec fn is_moved_from(moves: Table, text: [u8], moved: Moved) -> Bool {
  is_sent_as(moves, text, moved.text)
    and moved.key == destination(moves, text)
    and moved.move.is_about(moves, text)
}

// Works out what happens to each address of an envelope: where it moves, and which delivery serves
// it.

import ./address { MailboxKey }
import ./log_text { for_log }
import ./moves { Table }
import ./smtp_address { AddressFault, SmtpAddress, is_empty_address }

// What the table did to one address. Its text has no brackets or route, and has U+FFFD for anything
// that could forge a line in a log, so it's for people to read, and not for sending to.
pub data Move {
  has_moved: Bool = false,
  old_address: Text = "",
  // This is the same as `old_address` if it didn't move.
  new_address: Text = "",
}

// An address once the table has been applied. `text` is what to send, and `key` is its mailbox,
// which is none if it has no domain.
pub data Moved { text: List<u8>, key: MailboxKey? = none, move: Move = Move {} }

pub fn move_sender(moves: Table, text: [u8]) -> Moved fails AddressFault {
  if is_empty_address(text) { Moved { text } } else { move_address(moves, text) }
}

fn move_address(moves: Table, text: [u8]) -> Moved fails AddressFault {
  match SmtpAddress.parse(text) {
    :no_domain(name) => {
      logged = for_log(name.utf8_lossy())
      Moved { text, move: Move { old_address: logged, new_address: logged } }
    }
    :mailbox(mailbox) => {
      new_address = moves.new_address(mailbox.address)
      move = Move {
        has_moved: new_address != mailbox.address,
        old_address: for_log(mailbox.address.spelled()),
        new_address: for_log(new_address.spelled()),
      }

      Moved { text: mailbox.spelled_as(new_address), key: new_address.key(), move }
    }
  }
}

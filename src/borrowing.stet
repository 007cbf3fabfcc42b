// Lets an entry that stays, and has no name, borrow one from the duplicates that are merged into
// it.

import ./address { MailboxKey }
import ./drafts { Draft }
import ./entries { Entry, spell_entries }
import ./folding { can_fold }
import ./headers { Field }
import ./tokens { tokenize }

// The name that a duplicate would lend to whichever entry stays for its mailbox.
data Offer { mailbox: MailboxKey, name: List<u8> }

type Names = Map<MailboxKey, List<u8>>

pub fn borrow_names(take drafts: List<Draft>) -> List<Draft> {
  // Bcc is merged into To and Cc too, but a name from there would reveal the blind copy.
  visible = first_names(offers_in(drafts, :to) + offers_in(drafts, :cc))
  blind = first_names(offers_in(drafts, :bcc))

  var named = drafts
  for edit draft in named {
    match draft.header.field {
      some(:to | :cc) => borrow(edit draft.entries, visible)
      some(:bcc) => borrow(edit draft.entries, blind)
      else => borrow(edit draft.entries, first_names(draft.entries.filter_map(offer)))
    }
  }

  named
}

fn offers_in(drafts: [Draft], field: Field) -> List<Offer> {
  var offers = List<Offer>()
  for draft in drafts {
    if draft.header.field == field { offers.append(draft.entries.filter_map(offer)) }
  }

  offers
}

fn offer(entry: Entry) -> Offer? {
  :mailbox(mailbox) = entry else return none
  if mailbox.merged_into is none or not mailbox.has_name() { return none }

  // Such a name is usually the old address.
  if mailbox.display_name().has('@') { return none }

  name = mailbox.spelled_name()
  if can_fold(name) { Offer { mailbox: mailbox.new_address.key(), name } } else { none }
}

fn first_names(offers: [Offer]) -> Names {
  var names = Names()
  for offer in offers {
    if not names.has(offer.mailbox) { names[offer.mailbox] = offer.name }
  }

  names
}

fn borrow(edit entries: List<Entry>, names: Names) {
  if names.is_empty() { return }

  for edit entry in entries {
    if edit entry is :mailbox(mailbox) and mailbox.merged_into is none and not mailbox.has_name() {
      mailbox.borrowed_name = names.get(mailbox.new_address.key())
    }
  }

  // It's better to go without names than to have the message refused or misread.
  if entries.any(entry => entry.has_borrowed()) and not can_be_sent(entries) {
    for edit entry in entries {
      if edit entry is :mailbox(mailbox) { mailbox.borrowed_name = none }
    }
  }
}

// Brackets can make a word too long to fold. And a quotation mark or a bracket in an encoded word,
// which nothing closed where it was written, can be closed beyond an address in its new company.
fn can_be_sent(entries: [Entry]) -> Bool {
  text = spell_entries(entries).join(" ")
  _ = tokenize(text) catch _ { return false }
  can_fold(text)
}

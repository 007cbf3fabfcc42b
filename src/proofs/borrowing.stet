part of borrowing

// The rules of borrowing, for the entries of a message.

import /src/drafts { Position, are_alike, are_rivals, are_visible_drafts, mailbox_at }

// **Borrowing never changes who is listed,** in which header, or at what address.
pub proof fn only_names_change(drafts: [Draft], named: [Draft], at: Size) {
  require are_named(drafts, named) and at < drafts.size

  claim named[at].header == drafts[at].header and named[at].entries.size == drafts[at].entries.size
  claim every index, entry in drafts[at].entries {
    named[at].entries[index].named(none) == entry.named(none)
  }
}

// Whether the entry at `lender` was merged away, and came with this name for the same mailbox.
spec fn is_lender(drafts: [Draft], lender: Position, borrower: Position, name: [u8]) -> Bool {
  are_rivals(drafts, lender, borrower)
    and lender.field.is_blind == borrower.field.is_blind
    and mailbox_at(drafts, lender) is some(mailbox)
    and mailbox.merged_into is not none
    and mailbox.name.spelled() returns _
    and mailbox.name.spelled() == name
}

// **A borrowed name was written for that same mailbox,** and never replaces a name.
pub proof fn a_name_comes_from_a_duplicate(
  drafts: [Draft],
  named: [Draft],
  borrower: Position,
  name: List<u8>,
) {
  require are_named(drafts, named) and every draft in drafts { has_borrowed_nothing(draft.entries) }
  require mailbox_at(named, borrower) is some(mailbox) and mailbox.borrowed_name == name

  claim any lender: Position { is_lender(drafts, lender, borrower, name) }
  claim mailbox_at(drafts, borrower) is some(given) and given.name.counts_as_none()

  spec draft = drafts[borrower.header]
  prove is_named(drafts, draft, named[borrower.header])
  if mailbox_at(drafts, borrower) is some(given) {
    spec made = Offer { mailbox: given.new_address.key(), name }
    prove offers_to(drafts, draft).has(made)
    an_offer_has_a_place(drafts, :to, made)
    an_offer_has_a_place(drafts, :cc, made)
    an_offer_has_a_place(drafts, :bcc, made)
    an_offer_has_an_entry(draft.entries, made)

    prove every entry in 0..draft.entries.size {
      if is_offer_of(draft.entries[entry], made) {
        makes_offer(drafts, Position { ..borrower, entry }, made)
      }
    }
  }
}

spec fn is_offer_of(entry: Entry, made: Offer) -> Bool {
  offer(entry) returns _ and offer(entry) == made
}

spec fn makes_offer(drafts: [Draft], position: Position, made: Offer) -> Bool {
  mailbox_at(drafts, position) is some(mailbox) and is_offer_of(:mailbox(mailbox), made)
}

proof fn an_offer_has_an_entry(entries: [Entry], made: Offer) {
  claim if offers_of(entries).has(made) {
    any entry in entries { is_offer_of(entry, made) }
  }

  if not entries.is_empty() { an_offer_has_an_entry(entries[..entries.size - 1], made) }
}

proof fn an_offer_has_a_place(drafts: [Draft], field: Field, made: Offer) {
  claim if offers_from(drafts, field).has(made) {
    any lender: Position { lender.field == field and makes_offer(drafts, lender, made) }
  }

  if drafts.last() is some(last) {
    spec header = drafts.size - 1
    an_offer_has_a_place(drafts[..header], field, made)
    an_offer_has_an_entry(last.entries, made)

    prove every entry in 0..last.entries.size {
      if last.header.field == field and is_offer_of(last.entries[entry], made) {
        makes_offer(drafts, Position { field, header, entry }, made)
      }
    }
  }
}

// The visible entries borrow just what they would with no blind headers. This is a step toward
// `blind_copies_are_never_revealed`.
pub proof fn blind_headers_lend_nothing(
  drafts: [Draft],
  named: [Draft],
  places: [Size],
  shown: [Draft],
  shown_named: [Draft],
) {
  require are_visible_drafts(drafts, places, shown)
  require are_named(drafts, named) and are_named(shown, shown_named)

  claim are_visible_drafts(named, places, shown_named)

  // A visible header takes offers only from To, from Cc or from itself.
  offers_are_alike(drafts, places, shown, :to)

  // Those from Cc come after those from To, in both messages.
  offers_are_alike(drafts, places, shown, :cc)
  prove every at, place in places { are_alike(named[place], shown_named[at]) } by {
    spec entries = shown[at].entries
    spec offers = offers_to(shown, shown[at])
    prove every one: Names {
      every other: Names {
        if are_first_names(offers, one) and are_first_names(offers, other) {
          with_names(entries, one) == with_names(entries, other)
        }
      }
    }
  }
}

proof fn offers_are_alike(drafts: [Draft], places: [Size], shown: [Draft], field: Field) {
  require are_visible_drafts(drafts, places, shown) and not field.is_blind

  claim offers_from(drafts, field) == offers_from(shown, field)

  if drafts.last() is some(last) {
    spec count = if last.header.is_blind() { places.size } else { places.size - 1 }
    offers_are_alike(drafts[..drafts.size - 1], places[..count], shown[..count], field)
  }
}

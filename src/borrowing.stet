// Lets an entry that stays, and has no name, borrow one from the duplicates that are merged into
// it. names.stet says which names count as none, and which may be lent.

part proofs/borrowing

import ./address { MailboxKey }
import ./doubt { is_loan_harmless }
import ./drafts { Draft }
import ./entries { Entry }
import ./folding { can_fold }
import ./headers { Field }
import ./list_writing { spell_entries }

// The name that a duplicate would lend to whichever entry stays for its mailbox.
data Offer { mailbox: MailboxKey, name: List<u8> }

type Names = Map<MailboxKey, List<u8>>

pub fn borrow_names(take drafts: List<Draft>) -> List<Draft> {
  proved require every draft in drafts { has_borrowed_nothing(draft.entries) }
  claim are_named(old drafts, result)

  // Bcc is merged into To and Cc too, but a name from there would reveal the blind copy.
  visible = first_names(offers_in(drafts, :to) + offers_in(drafts, :cc))
  blind = first_names(offers_in(drafts, :bcc))

  spec given = drafts
  var named = drafts
  for at, edit draft in named {
    invariant named.size == given.size
      and every done in 0..at { is_named(given, given[done], named[done]) }
    invariant every later in at..named.size { named[later] == given[later] }

    match draft.header.field {
      some(:to | :cc) => borrow(edit draft.entries, visible)
      some(:bcc) => borrow(edit draft.entries, blind)
      else => borrow(edit draft.entries, first_names(offers_by(draft.entries)))
    }
  }

  named
}

fn offers_in(drafts: [Draft], field: Field) -> List<Offer> {
  claim result == offers_from(drafts, field)

  var offers = List<Offer>()
  for draft in drafts {
    if draft.header.field == field { offers.append(offers_by(draft.entries)) }
  }

  offers
}

fn offers_by(entries: [Entry]) -> List<Offer> {
  claim result == offers_of(entries)

  entries.filter_map(offer)
}

fn offer(entry: Entry) -> Offer? {
  :mailbox(mailbox) = entry else return none
  if mailbox.merged_into is none { return none }

  name = try mailbox.name.as_loan()
  Offer { mailbox: mailbox.new_address.key(), name }
}

fn first_names(offers: [Offer]) -> Names {
  claim are_first_names(offers, result)

  var names = Names()
  for offer in offers {
    if not names.has(offer.mailbox) { names[offer.mailbox] = offer.name }
  }

  names
}

fn borrow(edit entries: List<Entry>, names: Names) {
  proved require has_borrowed_nothing(entries)
  claim is_borrowing(old entries, names, entries)

  if names.is_empty() { return }

  for edit entry in entries {
    if edit entry is :mailbox(mailbox)
        and mailbox.merged_into is none
        and mailbox.name.counts_as_none() {
      mailbox.borrowed_name = names.get(mailbox.new_address.key())
    }
  }

  prove entries == with_names(old entries, names)

  // It's better to go without names than to have the message refused or misread.
  if entries.any(entry => entry.has_borrowed()) and not can_keep_names(entries) {
    drop_borrowed_names(edit entries)
  }
}

fn drop_borrowed_names(edit entries: List<Entry>) {
  for edit entry in entries {
    if edit entry is :mailbox(mailbox) { mailbox.borrowed_name = none }
  }
}

fn can_keep_names(entries: [Entry]) -> Bool {
  list = spell_entries(entries).join(" ")

  // The brackets that come with a name can make an address too long to fold.
  can_fold(list) and is_loan_harmless(list, () => spelled_without_names(entries))
}

fn spelled_without_names(entries: [Entry]) -> List<u8> {
  var unnamed = copy entries
  drop_borrowed_names(edit unnamed)
  spell_entries(unnamed).join(" ")
}

pub spec fn has_borrowed_nothing(entries: [Entry]) -> Bool {
  every entry in entries { not entry.has_borrowed() }
}

// Whether each draft has borrowed what it can from those that it's merged with.
pub spec fn are_named(drafts: [Draft], named: [Draft]) -> Bool {
  named.size == drafts.size and every at, draft in drafts { is_named(drafts, draft, named[at]) }
}

spec fn is_named(drafts: [Draft], draft: Draft, named: Draft) -> Bool {
  named.header == draft.header and any names: Names {
    are_first_names(offers_to(drafts, draft), names)
      and is_borrowing(draft.entries, names, named.entries)
  }
}

// The offers that a header may take, from the best to the worst.
spec fn offers_to(drafts: [Draft], draft: Draft) -> [Offer] {
  match draft.header.field {
    some(:to | :cc) => offers_from(drafts, :to) + offers_from(drafts, :cc)
    some(:bcc) => offers_from(drafts, :bcc)
    else => offers_of(draft.entries)
  }
}

spec fn offers_from(drafts: [Draft], field: Field) -> [Offer] {
  last = drafts.last() else return []
  earlier = offers_from(drafts[..drafts.size - 1], field)
  if last.header.field == field { earlier + offers_of(last.entries) } else { earlier }
}

spec fn offers_of(entries: [Entry]) -> [Offer] {
  last = entries.last() else return []
  earlier = offers_of(entries[..entries.size - 1])
  if offer(last) returns _ and offer(last) is some(made) { earlier + [made] } else { earlier }
}

spec fn are_first_names(offers: [Offer], names: Names) -> Bool {
  every key: MailboxKey {
    names.get(key) == offers.first_where(offer => offer.mailbox == key)?.name
  }
}

// Every entry that can borrow does, unless the header couldn't then be sent.
spec fn is_borrowing(entries: [Entry], names: Names, named: [Entry]) -> Bool {
  lent = with_names(entries, names)
  named == if can_keep_names(lent) returns _ and can_keep_names(lent) { lent } else { entries }
}

spec fn with_names(entries: [Entry], names: Names) -> [Entry] {
  entries.map(entry => with_name(entry, names))
}

spec fn with_name(entry: Entry, names: Names) -> Entry {
  if entry is :mailbox(mailbox)
      and mailbox.merged_into is none
      and mailbox.name.counts_as_none() returns _
      and mailbox.name.counts_as_none() {
    entry.named(names.get(mailbox.new_address.key()))
  } else {
    entry
  }
}

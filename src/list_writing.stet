// Writes an address list out again, without the entries that were merged away.

import ./entries { Entry }
import ./folding { spaced }
import ./mailbox_writing { spell_mailbox }
import ./tokens { Token, find_kind, is_one_line, spell, spelling }

const group_colon = Token { kind: :colon, text: ":" }

// Whether merging has left nothing but comments.
pub fn is_emptied(entries: [Entry]) -> Bool {
  // Such a header is dropped, so it mustn't have anyone left, even with no domain, or any group.
  claim if result {
    any entry in entries { entry.is_merged() }
  }

  claim if result {
    every entry in entries { entry.is_merged() or entry is :comments(_) }
  }

  entries.any(entry => entry.is_duplicate())
    and entries.all(entry => entry.is_duplicate() or entry is :comments(_))
}

// Writes a list as items for folding, each with the punctuation that follows it. Duplicates are
// left out.
pub fn spell_entries(entries: [Entry]) -> List<List<u8>> {
  claim spaced(result) == list_text(entries)

  var list = Items {}
  for at, entry in entries {
    invariant spaced(list.items) == list_text(entries[..at])
    invariant list.needs_comma == needs_comma(entries[..at])

    match entry {
      :mailbox(mailbox) => if not entry.is_duplicate() { list.add(spell_mailbox(mailbox)) }
      :no_domain(tokens) | :comments(tokens) => list.add(spell(tokens))
      :group_start(name) => {
        // This keeps any gap before the colon, which RFC 2047 needs after an encoded word.
        list.add(spell(name + [group_colon]))
        list.needs_comma = false
      }
      :group_end(comments) => {
        list.attach(";")
        if find_kind(comments, :comment) is not none { list.items.push(spell(comments)) }
        list.needs_comma = true
      }
    }
  }

  list.items
}

type Items { items: List<List<u8>> = [], needs_comma: Bool = false }

fn Items.add(edit self, take item: List<u8>) {
  claim spaced(@items)
    == spaced(old @items) + (if old @needs_comma { ", " } else { " " }) + old item
  claim @needs_comma

  if @needs_comma { @attach(",") }
  @items.push(item)
  @needs_comma = true
}

fn Items.attach(edit self, punctuation: [u8]) {
  claim spaced(@items) == spaced(old @items) + punctuation and @needs_comma == old @needs_comma

  edit last = @items.last() else panic("punctuation follows an item")
  last.extend(punctuation)
}

// How an entry is written, apart from the punctuation around it.
pub spec fn entry_text(entry: Entry) -> [u8] {
  claim is_one_line(result)

  match entry {
    :mailbox(mailbox) => if spell_mailbox(mailbox) returns _ { spell_mailbox(mailbox) } else { [] }
    else => spelling(entry.tokens())
  }
}

// An address list on one line: each entry that wasn't merged, and punctuation.
pub spec fn list_text(entries: [Entry]) -> [u8] {
  claim is_one_line(result)

  last = entries.last() else return []
  earlier = entries[..entries.size - 1]
  if last.is_merged() { return list_text(earlier) }

  gap: [u8] = if needs_comma(earlier) { ", " } else { " " }
  list_text(earlier) + match last {
    :group_start(name) => gap + spelling(name + [group_colon])
    :group_end(tokens) if tokens.any(token => token.kind is :comment) => "; " + entry_text(last)
    :group_end(_) => ";"
    else => gap + entry_text(last)
  }
}

spec fn needs_comma(earlier: [Entry]) -> Bool {
  last = earlier.last() else return false
  if last.is_merged() {
    needs_comma(earlier[..earlier.size - 1])
  } else {
    last is not :group_start(_)
  }
}

// Everyone who wasn't merged is in the list, with or without a domain.
pub proof fn is_in_list(entries: [Entry], at: Size) {
  require at < entries.size and entries[at] is :mailbox(_) | :no_domain(_)
  require not entries[at].is_merged()

  claim list_text(entries).contains(" " + entry_text(entries[at]))
}

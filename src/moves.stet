// The table of moves and exceptions, and where it sends each address.

import ./address { Address, MailboxKey }
import ./rules { Rule, RuleFault, Source, is_qualified, parse_line }

// A table of moves and exceptions. It never changes, so any number of threads may use it at once.
pub type Table { mailboxes: Map<MailboxKey, Rule> = Map(), domains: Map<Text, Rule> = Map() }
  // A domain's rule never changes a local part, so it can't drop a tag.
  claim every _, rule in @domains { rule is not :to_mailbox(_) }

  // No rule leads from a domain that has a dot to one that has none.
  claim every domain, rule in @domains { rule.keeps_dot(domain) }
  claim every key, rule in @mailboxes { rule.keeps_dot(key.domain) }

// A line of the table that was refused. Lines count from 1.
pub data BadRule { line: Int, fault: RuleFault }

// Says what's wrong, in words for a log.
export fn BadRule.message(self) -> Text { "line {@line}: {@fault.message}" }

// Reads a table that has "move SOURCE TARGET" or "keep SOURCE" on each line, where a source or a
// target is an address or a domain. Blank lines, and lines that begin with "#", are skipped.
export fn Table.parse(text: [u8]) -> Table fails BadRule {
  // The table has each line's rule, and no others.
  claim if succeeds { result.is_made_of(text.parts('\n')) }
  claim succeeds == are_acceptable(text.parts('\n'))

  var moves = Table {}
  lines = text.split('\n').list()
  for index, line in lines {
    invariant moves.is_made_of(lines[..index]) and are_acceptable(lines[..index])

    {
      if parse_line(line) is some((source, rule)) { moves.add(source, rule) }
    } catch fault {
      fail BadRule { line: index + 1, fault }
    }
  }

  moves
}

fn Table.add(edit self, source: Source, rule: Rule) fails RuleFault {
  proved require source is :mailbox(_) or rule is not :to_mailbox(_)
  proved require rule.keeps_dot(source.domain_name())
  claim succeeds == ((old self).rule_for(source) is none or (old self).rule_for(source) == rule)
  claim if succeeds { @rule_for(source) == rule }
  claim every other: Source {
    other == source or @rule_for(other) == (old self).rule_for(other)
  }

  is_consistent = match source {
    :mailbox(key) => @mailboxes.get_or_insert(key, rule) == rule
    :domain(key) => @domains.get_or_insert(key, rule) == rule
  }

  if not is_consistent { fail :conflict }
}

// Returns the address to write in place of `address`. A rule that leads back to the same mailbox
// doesn't even change its spelling.
pub fn Table.new_address(self, address: Address) -> Address {
  claim result.key() == @destination(address).key()
  claim result == address or result == @destination(address)

  // Mail that could cross the Internet is never sent to a bare name, such as bob@robert.
  claim if is_qualified(address.domain) { is_qualified(result.domain) }

  destination = @destination(address)
  if destination.key() == address.key() { address } else { destination }
}

// Only one rule is ever applied.
fn Table.destination(self, address: Address) -> Address {
  spec own_rule = @rule_for(:mailbox(address.key()))
  spec domain_rule = @rule_for(:domain(address.key().domain))

  // **A mailbox's own rule wins.** Then comes its owner's, if it has a tag, and then its domain's.
  claim if own_rule is some(rule) {
    result == rule.apply(address)
  } else if address.split_tag() is some((owner, tag))
      and @rule_for(:mailbox(owner.key())) is some(rule) {
    result.local == rule.apply(owner).local + tag and result.domain == rule.apply(owner).domain
  } else if domain_rule is some(rule) {
    result == rule.apply(address)
  } else {
    result == address
  }

  // Someone who was made an exception is never given an address that may not exist yet.
  claim if own_rule is some(:keep) { result == address }

  key = address.key()
  if @mailboxes.get(key) is some(rule) { return rule.apply(address) }
  if address.split_tag() is some((owner, tag)) and @mailboxes.get(owner.key()) is some(rule) {
    moved = rule.apply(owner)
    return Address { ..moved, local: moved.local + tag }
  }

  rule = @domains.get(key.domain) else return address
  rule.apply(address)
}

spec fn Table.rule_for(self, source: Source) -> Rule? {
  match source {
    :mailbox(key) => @mailboxes.get(key)
    :domain(key) => @domains.get(key)
  }
}

// The rule that a line gives for a source, if it gives one.
spec fn rule_in(line: [u8], source: Source) -> Rule? {
  if parse_line(line) returns some((named, rule)) and named == source { rule } else { none }
}

spec fn Table.is_made_of(self, lines: [[u8]]) -> Bool {
  every source: Source {
    (every line in lines {
      rule_in(line, source) is none or rule_in(line, source) == @rule_for(source)
    }) and (@rule_for(source) is none or any line in lines { rule_in(line, source) is not none })
  }
}

// Whether each line can be read, and no two give a source different rules.
spec fn are_acceptable(lines: [[u8]]) -> Bool {
  (every line in lines { parse_line(line) returns _ }) and every one in lines {
    every other in lines {
      every source: Source {
        rule_in(one, source) is none
          or rule_in(other, source) is none
          or rule_in(one, source) == rule_in(other, source)
      }
    }
  }
}

// **A tagged address follows its owner,** unless it has a rule of its own. Its mail goes wherever
// the owner's does, by any rule or none, and still has its tag.
pub proof fn tags_follow_their_owner(moves: Table, address: Address, owner: Address, tag: Text) {
  require address.is_tagged_as(owner, tag) and moves.rule_for(:mailbox(address.key())) is none

  claim moves.new_address(address).local == moves.new_address(owner).local + tag
  claim moves.new_address(address).domain == moves.new_address(owner).domain
}

// **The order of a table's lines makes no difference,** and nor does repeating one.
pub proof fn order_makes_no_difference(text: [u8], reordered: [u8], address: Address) {
  require every line in text.parts('\n') { reordered.parts('\n').has(line) }
  require every line in reordered.parts('\n') { text.parts('\n').has(line) }

  claim if Table.parse(text) returns moves {
    Table.parse(reordered).new_address(address) == moves.new_address(address)
  }
}

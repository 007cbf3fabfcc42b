// The table of moves and exceptions, and where it sends each address.

import ./address { Address, MailboxKey, domain_key, parse_domain }
import ./faults { HeaderFault }
import ./tokens { Token, find_kind, tokenize }

type Rule = keep | to_domain(Text) | to_mailbox(Address)

// What one word of a rule names.
type Place = domain(Text) | mailbox(Address)

// A table of moves and exceptions. It never changes, so any number of threads may use it at once.
pub type Table { mailboxes: Map<MailboxKey, Rule> = Map(), domains: Map<Text, Rule> = Map() }

pub table RuleFault | message: Str {
  not_a_rule        | "expected \"move SOURCE TARGET\" or \"keep SOURCE\""
  bad_name          | "an address or a domain is malformed"
  domain_to_mailbox | "a whole domain can't move to one mailbox"
  conflict          | "an earlier line has a different rule for the same source"
}

// A line of the table that was refused. Lines count from 1.
pub data BadRule { line: Int, fault: RuleFault }

// Says what's wrong, in words for a log.
export fn BadRule.message(self) -> Text { "line {@line}: {@fault.message}" }

// Reads a table that has "move SOURCE TARGET" or "keep SOURCE" on each line, where a source or a
// target is an address or a domain. Blank lines, and lines that begin with "#", are skipped.
export fn Table.parse(text: [u8]) -> Table fails BadRule {
  var moves = Table {}
  for index, line in text.split('\n').list() {
    rule = line.trim()
    if rule.is_empty() or rule.starts_with("#") { continue }
    moves.add_line(rule) catch fault { fail BadRule { line: index + 1, fault } }
  }

  moves
}

fn Table.add_line(edit self, line: [u8]) fails RuleFault {
  (source, rule) = parse_rule(line) catch HeaderFault(_) { fail RuleFault.bad_name }
  is_consistent = match source {
    :mailbox(address) => @mailboxes.get_or_insert(address.key(), rule) == rule
    // That would merge everyone in the domain into one recipient.
    :domain(_) if rule is :to_mailbox(_) => fail :domain_to_mailbox
    :domain(domain) => @domains.get_or_insert(domain_key(domain), rule) == rule
  }

  if not is_consistent { fail :conflict }
}

fn parse_rule(line: [u8]) -> (Place, Rule) {
  tokens = tokenize(line)
  match tokens.split_where(token => token.kind is :space) {
    [[verb], source] if verb.text == "keep" => (parse_place(source), :keep)
    [[verb], source, target] if verb.text == "move" => match parse_place(target) {
      :domain(domain) => (parse_place(source), :to_domain(domain))
      :mailbox(address) => (parse_place(source), :to_mailbox(address))
    }
    else => fail RuleFault.not_a_rule
  }
}

fn parse_place(tokens: [Token]) -> Place fails HeaderFault {
  at = find_kind(tokens, :at_sign) else return :domain(host_name(parse_domain(tokens)))

  address = Address.parse(tokens[..at], tokens[at + 1..])
  :mailbox(Address { local: address.local, domain: host_name(address.domain) })
}

// The table is held to more than a header is, so that "*.old.example" is an error, and not a rule
// that silently matches nobody.
fn host_name(domain: Str) -> Text fails HeaderFault {
  for byte in domain.bytes {
    if not (byte.is_letter() or byte.is_digit() or byte is '-' | '.' | '_' | 128..=255) {
      fail :bad_address
    }
  }

  domain.trim_suffix(".")
}

// Returns the address to write in place of `address`. A rule that leads back to the same mailbox
// doesn't even change its spelling.
pub fn Table.new_address(self, address: Address) -> Address {
  claim result.key() == @destination(address).key()
  claim result == address or result == @destination(address)

  destination = @destination(address)
  if destination.key() == address.key() { address } else { destination }
}

// Only one rule is ever applied.
fn Table.destination(self, address: Address) -> Address {
  spec own_rule = @mailboxes.get(address.key())
  spec domain_rule = @domains.get(address.key().domain)

  // **A mailbox's own rule wins.**
  claim if own_rule is some(rule) {
    result == rule.apply(address)
  } else if domain_rule is some(rule) {
    result == rule.apply(address)
  } else {
    result == address
  }

  // Someone who was made an exception is never given an address that may not exist yet.
  claim if own_rule is some(:keep) { result == address }

  key = address.key()
  rule = (@mailboxes.get(key) else @domains.get(key.domain)) else return address
  rule.apply(address)
}

fn Rule.apply(self, address: Address) -> Address {
  claim if self is :to_domain(domain) { result.local == address.local and result.domain == domain }
  claim if self is :to_mailbox(target) { result == target }

  match self {
    :keep => address
    :to_domain(domain) => Address { local: address.local, domain }
    :to_mailbox(target) => target
  }
}

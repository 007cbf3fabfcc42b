// Reads one line of the table, as a rule and the source that it's for.

import ./address { Address, MailboxKey, domain_key, parse_domain }
import ./doubt { trusted_tokens }
import ./faults { HeaderFault }
import ./stray_chars { has_stray_char }
import ./tokens { Token, find_kind }

pub type Rule = keep | to_domain(Text) | to_mailbox(Address)

// What one word of a rule names.
type Place = domain(Text) | mailbox(Address)

// What a rule is looked up by.
pub type Source = domain(Text) | mailbox(MailboxKey)

pub table RuleFault | message: Str {
  not_a_rule        | "expected \"move SOURCE TARGET\" or \"keep SOURCE\""
  bad_name          | "an address or a domain is malformed"
  domain_to_mailbox | "a whole domain can't move to one mailbox"
  conflict          | "an earlier line has a different rule for the same source"
  target_has_no_dot | "the target's domain has no dot, though the source's has"
  kept_has_no_dot   | "\"keep\" needs an address, or a domain with a dot"
}

// Returns none for a blank line or a comment. No other line is ever skipped.
pub fn parse_line(line: [u8]) -> (Source, Rule)? fails RuleFault {
  claim (succeeds and result is none)
    == (line.trim() is [] | ['#', ..] and not line.trim().has('\r'))

  words = line.trim()

  // An editor may show that as the end of a comment, with a rule on the next line.
  if words.has('\r') { fail :not_a_rule }
  if words.is_empty() or words.starts_with("#") { return none }

  (place, rule) = parse_rule(words) catch HeaderFault(_) { fail RuleFault.bad_name }
  source: Source = match place {
    :mailbox(address) => :mailbox(address.key())
    // That would merge everyone in the domain into one recipient.
    :domain(_) if rule is :to_mailbox(_) => fail :domain_to_mailbox
    // That's more likely a person whose domain was left off, and who would then move.
    :domain(domain) if rule is :keep and not has_dot(domain) => fail :kept_has_no_dot
    :domain(domain) => :domain(domain_key(domain))
  }

  if rule.loses_dot(source.domain_name()) { fail :target_has_no_dot }
  (source, rule)
}

pub fn Source.domain_name(self) -> Str {
  match self {
    :domain(domain) => domain
    :mailbox(key) => key.domain
  }
}

// Such a move is a slip, as in "move bob@old.example robert", and would send mail nowhere. The
// source's domain is a key, so it has no final dot.
pub fn Rule.loses_dot(self, source_domain: Str) -> Bool {
  source_domain.has('.') and match self {
    :keep => false
    :to_domain(domain) => not has_dot(domain)
    :to_mailbox(target) => not has_dot(target.domain)
  }
}

fn has_dot(domain: Str) -> Bool { domain.trim_suffix(".").has('.') }

fn parse_rule(line: [u8]) -> (Place, Rule) {
  tokens = trusted_tokens(line)
  match tokens.split_where(token => token.kind is :space) {
    [[verb], source] if verb.text == "keep" => (parse_place(source), :keep)
    [[verb], source, target] if verb.text == "move" => match parse_place(target) {
      :domain(domain) => (parse_place(source), :to_domain(domain))
      :mailbox(address) => (parse_place(source), :to_mailbox(address))
    }
    else => fail RuleFault.not_a_rule
  }
}

fn parse_place(tokens: [Token]) -> Place fails HeaderFault {
  // A local part that really has such a character can be quoted.
  if tokens.any(token => token.kind is :atom and has_stray_char(token.text.utf8_lossy())) {
    fail :bad_address
  }

  at = find_kind(tokens, :at_sign) else return :domain(host_name(parse_domain(tokens)))

  address = Address.parse(tokens[..at], tokens[at + 1..])
  :mailbox(Address { local: address.local, domain: host_name(address.domain) })
}

// The table is held to more than a header is, so that "*.old.example" is an error, and not a rule
// that silently matches nobody.
fn host_name(domain: Str) -> Text fails HeaderFault {
  for byte in domain.bytes {
    if not (byte.is_letter() or byte.is_digit() or byte is '-' | '.' | '_' | 128..=255) {
      fail :bad_address
    }
  }

  domain.trim_suffix(".")
}

pub fn Rule.apply(self, address: Address) -> Address {
  claim if self is :to_domain(domain) { result.local == address.local and result.domain == domain }
  claim if self is :to_mailbox(target) { result == target }

  match self {
    :keep => address
    :to_domain(domain) => Address { local: address.local, domain }
    :to_mailbox(target) => target
  }
}

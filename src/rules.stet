// Reads one line of the table, as a rule and the source that it's for.

import ./address { Address, MailboxKey, domain_key, join_dotted, parse_domain }
import ./doubt { trusted_tokens }
import ./faults { HeaderFault }
import ./stray_chars { has_stray_char }
import ./tokens { Token, find_kind }

pub type Rule = keep | to_domain(Text) | to_mailbox(Address)

// What a rule is looked up by.
pub type Source = domain(Text) | mailbox(MailboxKey)

pub table RuleFault | message: Str {
  not_a_rule        | "expected \"move SOURCE TARGET\" or \"keep SOURCE\""
  bad_name          | "an address or a domain is malformed"
  domain_to_mailbox | "a whole domain can't move to one mailbox"
  conflict          | "an earlier line has a different rule for the same source"
  target_has_no_dot | "the target's domain has no dot, though the source's has"
  kept_has_no_dot   | "\"keep\" needs an address, or a domain with a dot"
}

// Returns none for a blank line or a comment. No other line is ever skipped.
pub fn parse_line(line: [u8]) -> (Source, Rule)? fails RuleFault {
  claim (succeeds and result is none)
    == (line.trim() is [] | ['#', ..] and not line.trim().has('\r'))
  claim if succeeds and result is some((source, rule)) {
    (source is :mailbox(_) or rule is not :to_mailbox(_)) and rule.keeps_dot(source.domain_name())
  }

  words = line.trim()

  // An editor may show that as the end of a comment, with a rule on the next line.
  if words.has('\r') { fail :not_a_rule }
  if words.is_empty() or words.starts_with("#") { return none }

  (source, rule) = parse_rule(words) catch HeaderFault(_) { fail RuleFault.bad_name }
  if find_slip(source, rule) is some(fault) { fail fault }
  (source, rule)
}

fn parse_rule(line: [u8]) -> (Source, Rule) {
  tokens = trusted_tokens(line)
  match tokens.split_where(token => token.kind is :space) {
    [[verb], source] if verb.text == "keep" => (parse_source(source), :keep)
    [[verb], source, target] if verb.text == "move" => (parse_source(source), parse_target(target))
    else => fail RuleFault.not_a_rule
  }
}

fn parse_source(word: [Token]) -> Source fails HeaderFault {
  (local, domain) = parse_halves(word)
  if local is some(name) {
    :mailbox(Address { local: name, domain }.key())
  } else {
    :domain(domain_key(domain))
  }
}

fn parse_target(word: [Token]) -> Rule fails HeaderFault {
  (local, domain) = parse_halves(word)
  if local is some(name) {
    :to_mailbox(Address { local: name, domain })
  } else {
    :to_domain(domain)
  }
}

// Returns the local part, if the word has an "@", and the domain.
fn parse_halves(word: [Token]) -> (Text?, Text) fails HeaderFault {
  // A local part that really has such a character can be quoted.
  if word.any(token => token.kind is :atom and has_stray_char(token.text.utf8_lossy())) {
    fail :bad_address
  }

  at = find_kind(word, :at_sign) else return (none, parse_host_name(word))
  (join_dotted(word[..at]), parse_host_name(word[at + 1..]))
}

// The table is held to more than a header is, so that "*.old.example" is an error, and not a rule
// that silently matches nobody.
fn parse_host_name(tokens: [Token]) -> Text fails HeaderFault {
  // A final dot is dropped here, so any dot that's left is between two labels.
  claim if succeeds { not result.ends_with(".") }

  domain = parse_domain(tokens)
  for byte in domain.bytes {
    if not (byte.is_letter() or byte.is_digit() or byte is '-' | '.' | '_' | 128..=255) {
      fail :bad_address
    }
  }

  domain.trim_end_chars(".")
}

// Says why a rule that's well formed can't be what its author meant.
fn find_slip(source: Source, rule: Rule) -> RuleFault? {
  has_dot = source.domain_name().has('.')
  match (source, rule) {
    // That would merge everyone in the domain into one recipient.
    (:domain(_), :to_mailbox(_)) => :domain_to_mailbox
    // That's more likely a person whose domain was left off, and who would then move.
    (:domain(_), :keep) if not has_dot => :kept_has_no_dot
    // That would send mail nowhere, as "move bob@old.example robert" would.
    _ if has_dot and rule.target_domain() is some(target) and not target.has('.') =>
      :target_has_no_dot
    else => none
  }
}

pub fn Source.domain_name(self) -> Str {
  match self {
    :domain(domain) => domain
    :mailbox(key) => key.domain
  }
}

fn Rule.target_domain(self) -> Str? {
  match self {
    :keep => none
    :to_domain(domain) => domain
    :to_mailbox(target) => target.domain
  }
}

pub fn Rule.apply(self, address: Address) -> Address {
  claim if self is :to_domain(domain) { result.local == address.local and result.domain == domain }
  claim if self is :to_mailbox(target) { result == target }

  match self {
    :keep => address
    :to_domain(domain) => Address { local: address.local, domain }
    :to_mailbox(target) => target
  }
}

// Whether the rule, if its source's domain has a dot, leads to a domain that has one too.
pub spec fn Rule.keeps_dot(self, source_domain: Str) -> Bool {
  not source_domain.has('.') or match self {
    :keep => true
    :to_domain(domain) => is_qualified(domain)
    :to_mailbox(target) => is_qualified(target.domain)
  }
}

// Whether the domain has a dot with something after it.
pub spec fn is_qualified(domain: [u8]) -> Bool {
  any at in 0..domain.size - 1 { domain[at] == '.' }
}

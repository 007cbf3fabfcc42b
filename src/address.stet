// An email address, apart from how a header happens to spell it.

import ./faults { HeaderFault }
import ./tokens { Token, is_atom_byte }

// `local` is the part before the "@", without quotes or escapes.
pub data Address { local: Text, domain: Text }

// All the spellings of one mailbox have the same key.
pub data MailboxKey { local: Text, domain: Text }

// Other people's servers may tell Ann from ann. That's safe to ignore here, since keys only decide
// what happens to the mailboxes that the table moves.
pub fn Address.key(self) -> MailboxKey {
  MailboxKey { local: @local.lower_ascii(), domain: domain_key(@domain) }
}

pub fn domain_key(domain: Str) -> Text { domain.trim_suffix(".").lower_ascii() }

// Splits ann+news@x into its owner, ann@x, and its tag, "+news".
pub fn Address.split_tag(self) -> (Address, Text)? {
  // A local part that begins with "+" has no tag, since it would have no owner.
  claim (result is not none) == (@local.has('+') and not @local.starts_with("+"))
  claim if result is some((owner, tag)) { @is_tagged_as(owner, tag) }

  (name, rest) = @local.cut('+')
  if name.is_empty() { return none }
  (Address { local: name, domain: @domain }, "+{try rest}")
}

// Reads the tokens on each side of an "@".
pub fn Address.parse(local: [Token], domain: [Token]) -> Address fails HeaderFault {
  Address { local: join_dotted(local), domain: parse_domain(domain) }
}

pub fn parse_domain(tokens: [Token]) -> Text fails HeaderFault {
  words = tokens.filter(token => not token.is_filler())
  if words is [word] and word.kind is :literal {
    return printable_text(word.text.filter(byte => not byte.is_space()))
  }

  if words.any(word => word.kind is not :atom) { fail :bad_address }
  domain = join_dotted(words)
  if domain.starts_with(".") or domain.contains("..") { fail :bad_address }
  domain
}

// Joins words that have a dot between each pair. Extra dots, as in "a..b.", are accepted, since
// some real mailboxes have them.
pub fn join_dotted(tokens: [Token]) -> Text fails HeaderFault {
  var joined = List<u8>(), needs_dot = false
  for token in tokens {
    if token.is_filler() { continue }
    if token.kind is not :atom | :quoted { fail :bad_address }
    if needs_dot and not token.text.starts_with(".") { fail :bad_address }
    joined.append(token.content())
    needs_dot = not token.text.ends_with(".")
  }

  printable_text(joined)
}

// A C program would take an address with a zero byte in it for another, and SMTP allows no
// controls.
fn printable_text(take bytes: List<u8>) -> Text fails HeaderFault {
  text = bytes.into_text() else fail :bad_address
  if text.is_empty() or text.has_controls() { fail :bad_address }
  text
}

// Returns the local part as a header has to spell it, which is in quotes only if it needs them.
pub fn Address.spelled_local(self) -> Text {
  if @local.split('.').all(word => not word.is_empty() and word.bytes.all(is_atom_byte)) {
    return @local
  }

  escaped = @local.replace(`\`, `\\`).replace(`"`, `\"`)
  "\"{escaped}\""
}

pub fn Address.spelled(self) -> Text { "{@spelled_local()}@{@domain}" }

// Two people are never taken for one: only ASCII case and a domain's final dot are ignored.
pub proof fn keys_tell_mailboxes_apart(one: Address, other: Address) {
  claim (one.key() == other.key())
    == (one.local.equals_no_case_ascii(other.local)
      and without_final_dot(one.domain).equals_no_case_ascii(without_final_dot(other.domain)))
}

// Whether this is `owner` with `tag` added.
pub spec fn Address.is_tagged_as(self, owner: Address, tag: Text) -> Bool {
  @local == owner.local + tag
    and @domain == owner.domain
    and not owner.local.is_empty()
    and not owner.local.has('+')
    and tag.starts_with("+")
}

spec fn without_final_dot(domain: [u8]) -> [u8] {
  if domain.last() == '.' { domain[..domain.size - 1] } else { domain }
}

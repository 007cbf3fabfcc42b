// One address of an envelope, as SMTP gives it. Its halves are read just as a header's are.

import ./address { Address, join_dotted, parse_domain }
import ./faults { HeaderFault }
import ./tokens { Token, find_kind, is_whole, text_of, tokenize_smtp }

// Why an address in an envelope is unreadable.
pub table AddressFault | message: Str {
  empty                | "an address is empty"
  not_utf8             | "an address isn't UTF-8"
  control_character    | "an address has a control character"
  white_space          | "an address has white space outside quotes"
  malformed            | "this isn't just one address"
}

// Says what's wrong, in words for a log. It never quotes the address, which may be a blind copy's.
export fn AddressFault.reason(self) -> Str { @message }

pub type SmtpAddress =
  | mailbox(SmtpMailbox)
  | no_domain(List<u8>)  // This holds the name, as "Postmaster" for <Postmaster>.

// It was written as `before`, `local`, an "@", `domain` and `after`. Any brackets and source route
// are in `before` and `after`.
pub data SmtpMailbox {
  address: Address,
  before: List<u8>,
  local: List<u8>,
  domain: List<u8>,
  after: List<u8>,
}

pub fn is_empty_address(text: [u8]) -> Bool { text is [] | ['<', '>'] }

pub fn SmtpAddress.parse(text: [u8]) -> SmtpAddress fails AddressFault {
  claim if succeeds and result is :mailbox(mailbox) { mailbox.text() == text }

  if is_empty_address(text) { fail :empty }

  // This covers what's in quotes too, where a header's reader would pass over a line break.
  decoded = text.utf8() else fail :not_utf8
  if decoded.has_controls() { fail :control_character }

  tokens = tokenize_smtp(text) catch _ { fail :malformed }
  if tokens.any(token => token.kind is not :quoted and token.text.has(' ')) { fail :white_space }

  // SMTP has no escapes in a literal, so the next server would end one at another "]".
  if tokens.any(
    token => token.kind is :comment or (token.kind is :literal and token.text.has('\\'))
  ) {
    fail :malformed
  }

  parse_tokens(tokens) catch _ { fail :malformed }
}

fn parse_tokens(tokens: [Token]) -> SmtpAddress fails HeaderFault {
  proved require every token in tokens { is_whole(token.kind, token.text) }
  claim if succeeds and result is :mailbox(mailbox) { mailbox.text() == text_of(tokens) }

  (start, end) = address_range(tokens)
  written = tokens[start..end]
  at = find_kind(written, :at_sign) else {
    _ = join_dotted(written)
    return :no_domain(bytes_of(written))
  }

  :mailbox(SmtpMailbox {
    address: Address.parse(written[..at], written[at + 1..]),
    before: bytes_of(tokens[..start]),
    local: bytes_of(written[..at]),
    domain: bytes_of(written[at + 1..]),
    after: bytes_of(tokens[end..]),
  })
}

// Finds the tokens that are inside any brackets, and after any source route.
fn address_range(tokens: [Token]) -> (Size, Size) fails HeaderFault {
  claim if succeeds { result.0 <= result.1 <= tokens.size }

  if tokens.first()?.kind is not some(:open_angle) { return (0, tokens.size) }
  if tokens.last()?.kind is not some(:close_angle) { fail :unclosed_bracket }

  end = tokens.size - 1
  inside = tokens[1..end]
  colon = find_kind(inside, :colon) else return (1, end)

  // A route names only domains, so no recipient can be passed over in one.
  for hop in inside[..colon].split_where(token => token.kind is :comma) {
    if hop.first()?.kind is not some(:at_sign) { fail :bad_address }
    _ = parse_domain(hop[1..])
  }

  (colon + 2, end)
}

fn bytes_of(tokens: [Token]) -> List<u8> {
  claim result == text_of(tokens)

  tokens.flat_map(token => copy token.text)
}

// Writes the mailbox with a new address. A half that hasn't changed keeps its spelling.
pub fn SmtpMailbox.spelled_as(self, new_address: Address) -> List<u8> {
  spec local = if new_address.local == @address.local {
    @local[..]
  } else {
    new_address.spelled_local().bytes
  }

  spec domain = if new_address.domain == @address.domain {
    @domain[..]
  } else {
    new_address.domain.bytes
  }

  claim result == @before + local + "@" + domain + @after

  var text = copy @before
  if new_address.local == @address.local {
    text.extend(@local)
  } else {
    text.extend(new_address.spelled_local())
  }

  text.push('@')
  text.extend(
    if new_address.domain == @address.domain { @domain[..] } else { new_address.domain.bytes }
  )
  text.extend(@after)
  text
}

// The text that it was read from.
pub spec fn SmtpMailbox.text(self) -> [u8] { @before + @local + "@" + @domain + @after }

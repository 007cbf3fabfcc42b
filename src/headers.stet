// Splits the top of a message into its headers, and says which of them hold addresses.

import ./faults { HeaderFault }

// The headers that hold addresses. Return-Path isn't one of them, since it belongs to delivery.
pub table Field               | title: Str                    | is_blind: Bool {
  from                        | "From"                        | false
  sender                      | "Sender"                      | false
  reply_to                    | "Reply-To"                    | false
  to                          | "To"                          | false
  cc                          | "Cc"                          | false
  bcc                         | "Bcc"                         | true
  resent_from                 | "Resent-From"                 | false
  resent_sender               | "Resent-Sender"               | false
  resent_reply_to             | "Resent-Reply-To"             | false
  resent_to                   | "Resent-To"                   | false
  resent_cc                   | "Resent-Cc"                   | false
  resent_bcc                  | "Resent-Bcc"                  | true
  mail_followup_to            | "Mail-Followup-To"            | false
  mail_reply_to               | "Mail-Reply-To"               | false
  disposition_notification_to | "Disposition-Notification-To" | false
}

// Returns the header's usual name, such as "Reply-To".
export fn Field.header_name(self) -> Str { @title }

// A header that was refused. `line` is where it starts, counting from 1.
pub data BadHeader { line: Int, fault: HeaderFault }

// Says what's wrong, in words for a log. It never quotes the header, which may be a Bcc.
export fn BadHeader.message(self) -> Text { "line {@line}: {@fault.message}" }

pub data Header {
  line: Int,
  text: [u8],  // All of its lines, with their endings.
  name: [u8],
  value: [u8],
  field: Field?,  // This is none if it doesn't hold addresses.
}

pub fn Header.is_blind(self) -> Bool { @field is some(field) and field.is_blind }

// This is none for a header of one line that ends with the input.
pub fn Header.line_ending(self) -> Str? {
  if @text.contains("\r\n") { "\r\n" } else if @text.has('\n') { "\n" } else { none }
}

// Returns the headers before the first empty line, and how many bytes they take up.
pub fn split_headers(message: [u8]) -> (List<Header>, Size) fails BadHeader {
  claim if succeeds {
    result.1 <= message.size and texts(result.0) == message[..result.1]
  }

  claim if succeeds { message[result.1..] is [] | ['\n', ..] | ['\r', '\n', ..] }
  claim if succeeds {
    every header in result.0 { header.is_as_read() and is_one_header(header.text) }
  }

  claim if succeeds { are_whole(result.0, message[result.1..]) }

  var headers = List<Header>(), rest = message, line = 1
  while rest is not [] | ['\n', ..] | ['\r', '\n', ..] {
    invariant texts(headers) + rest == message and are_whole(headers, rest)

    text = rest[..header_size(rest)]
    headers.push(parse_header(text, line) catch fault { fail BadHeader { line, fault } })
    line += text.count(byte => byte == '\n')
    rest = rest[text.size..]
  }

  (headers, message.size - rest.size)
}

// A header goes on for as long as its lines begin with a space or a tab.
fn header_size(text: [u8]) -> Size {
  claim min(1, text.size) <= result <= text.size and is_one_header(text[..result])
  claim result == text.size or text[result - 1] == '\n'

  for at, byte in text {
    if byte == '\n' and text.get(at + 1) is not some(' ' | '\t') { return at + 1 }
  }

  text.size
}

// Another program might find a Bcc in what's refused here, so it can't just be passed on.
fn parse_header(text: [u8], line: Int) -> Header fails HeaderFault {
  claim if succeeds {
    result.text == text and result.is_as_read() and text is ['!'..='~', ..]
  }

  for at, byte in text {
    if byte == '\r' and text.get(at + 1) is not some('\n') { fail :bare_carriage_return }
  }

  colon = text.find(':') else fail :not_a_header
  name = text[..colon].trim_end()  // The obsolete syntax allows "To :".
  if name.is_empty() or name.any(byte => byte is not '!'..='~') { fail :not_a_header }

  field = Field.all.first_where(field => name.equals_no_case_ascii(field.title))
  Header { line, text, name, value: text[colon + 1..], field }
}

pub spec fn texts(headers: [Header]) -> [u8] { headers.flat_map(header => header.text) }

// Whether no other header, such as a Bcc, could start inside this text.
pub spec fn is_one_header(text: [u8]) -> Bool {
  every at in 1..text.size { text[at - 1] != '\n' or text[at] is ' ' | '\t' }
}

// Whether the name, the value and the field are those that the text gives.
pub spec fn Header.is_as_read(self) -> Bool {
  colon = @text.find(':') else return false
  @name == @text[..colon].trim_end()
    and @value == @text[colon + 1..]
    and @field == Field.all.first_where(field => @name.equals_no_case_ascii(field.title))
    and every byte in @name { byte is '!'..='~' }
}

// No way of writing a blind header's name gets it taken for a visible one.
pub proof fn blind_headers_are_known_by_name(header: Header) {
  require header.is_as_read()

  claim header.is_blind()
    == (header.name.equals_no_case_ascii("bcc") or header.name.equals_no_case_ascii("resent-bcc"))
}

// Whether each header starts with a name, and ends with a line break unless nothing follows it.
pub spec fn are_whole(headers: [Header], rest: [u8]) -> Bool {
  every at, header in headers {
    header.text is ['!'..='~', ..]
      and is_one_header(header.text)
      and (header.text.last() == '\n' or (at == headers.size - 1 and rest.is_empty()))
  }
}

// Headers that are put together split into the same headers again.
pub proof fn there_is_one_way_to_split(given: [Header], found: [Header], rest: [u8]) {
  require are_whole(given, []) and are_whole(found, rest) and texts(found) + rest == texts(given)
  require rest is [] | ['\n', ..] | ['\r', '\n', ..]
  decreases given.size

  claim found.size == given.size and every at, header in found { header.text == given[at].text }

  if given.size > 0 {
    starts_with_first(given)
    spec all = texts(given)
    spec one = given[0].text
    spec other = found[0].text

    // If anything follows the first header that was found, a new header starts there.
    prove if other.size < all.size {
      all[other.size - 1] == '\n' and all[other.size] is not ' ' | '\t'
    }

    // Neither first header can be the longer, since the next would then start inside it.
    prove one == other
    there_is_one_way_to_split(given[1..], found[1..], rest)
  }
}

proof fn starts_with_first(headers: [Header]) {
  require headers.size > 0

  claim texts(headers) == headers[0].text + texts(headers[1..])
}

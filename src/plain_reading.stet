// What's quoted, commented or in square brackets to a plain reader, which is one that knows nothing
// of encoded words. doubt.stet compares that with this library's own reading.

pub data PlainReading {
  // Says of each byte whether a quoted string, a comment or a literal is open before it.
  is_enclosed: List<Bool>,
  // Whether any was never closed. The reading goes on as if that one hadn't been opened.
  has_unclosed: Bool,
}

pub fn PlainReading.of(value: [u8]) -> PlainReading {
  claim result.is_enclosed.size == value.size

  var is_enclosed = List<Bool>(), has_unclosed = false, open_through = -1
  for at, closer in closers(value) {
    is_enclosed.push(at <= open_through)
    if at > open_through and value[at] is '"' | '(' | '[' {
      if closer is some(end) { open_through = end } else { has_unclosed = true }
    }
  }

  PlainReading { is_enclosed, has_unclosed }
}

// Says of each byte where it would be closed, if it opened something. This works backward, since a
// search from each one that never closes would take quadratic time.
fn closers(value: [u8]) -> List<Size?> {
  claim result.size == value.size

  var found = List<Size?>.filled(value.size, none)
  var quote: Size? = none, bracket: Size? = none, parentheses = List<Size>()
  for at, byte in reverse value {
    found[at] = match byte {
      '"' => quote
      '[' => bracket
      '(' => parentheses.last()
      ']' | ')' => none
      else => continue
    }

    if ends_in_escape(value[..at]) { continue }
    match byte {
      '"' => quote = at
      ']' => bracket = at
      ')' => parentheses.push(at)
      '(' => _ = parentheses.pop()
      else => {}
    }
  }

  found
}

fn ends_in_escape(text: [u8]) -> Bool {
  last_other = text.find_last_where(byte => byte != '\\') else -1
  backslashes = text.size - 1 - last_other
  backslashes % 2 == 1
}

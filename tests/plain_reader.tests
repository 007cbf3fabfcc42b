// A slow reader that knows nothing of encoded words. It shares no code with the library.

// `outside` is the text without its quoted strings and comments, and with its "[…]" emptied.
pub data PlainReading { outside: Text = "", has_unclosed: Bool = false }

// What never closes is read as an ordinary character. The text has to be ASCII.
pub fn read_plainly(text: Str) -> PlainReading {
  var reading = PlainReading {}, at = 0
  while at < text.size {
    if text[at] is '"' | '(' | '[' {
      if closer_of(text, at) is some(closer) {
        if text[at] == '[' { reading.outside.add("[]") }
        at = closer + 1
        continue
      }

      reading.has_unclosed = true
    }

    reading.outside.add(text[at..at + 1])
    at += 1
  }

  reading
}

fn closer_of(text: Str, opener: Int) -> Int? {
  var depth = 1, at = opener + 1
  while at < text.size {
    match (text[opener], text[at]) {
      (_, '\\') => at += 1
      ('(', '(') => depth += 1
      ('(', ')') | ('[', ']') | ('"', '"') => depth -= 1
      else => {}
    }

    if depth == 0 { return at }
    at += 1
  }

  none
}

// Who such a reader finds in a list with no groups. What it can't parse is given whole.
pub fn listed_plainly(list: Str) -> List<Text> {
  read_plainly(list).outside.split(',').map(entry => {
    (name, rest) = entry.cut('<')
    is_phrase = not name.bytes.any(byte => `()<>[]:;@\"`.has(byte))
    found: Text = if is_phrase and rest?.trim().strip_suffix(">") is some(address) {
      address
    } else {
      entry.trim()
    }

    found
  })
}

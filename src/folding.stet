// Folds a header into lines. It only ever puts a line break before a space that's there anyway, so
// unfolding gives back exactly the same text.

import ./faults { HeaderFault }

// RFC 5322 asks for lines of at most 78 bytes, and forbids those over 998. RFC 2047 asks for 76 if
// there's an encoded word, so folding to that suits both.
const usual_limit = 78
const hard_limit = 998
const fold_width = 76

// Whether a header can go out as it came in.
pub fn is_well_folded(header: [u8]) -> Bool {
  (header.strip_suffix("\n") else header).split('\n').all(line => {
    (line.strip_suffix("\r") else line).size <= usual_limit and not line.trim().is_empty()
  })
}

// Whether each word of this text, after a space, fits on a line.
pub fn can_fold(text: [u8]) -> Bool {
  text.size < hard_limit
    or unbreakable_parts(concat([" ", text])).all(word => word.size <= hard_limit)
}

// Returns the lines of a header that has each item after a space. An item is broken only if it's
// the first, or is too long for a line of its own.
pub fn fold(name: [u8], items: [List<u8>]) -> List<List<u8>> fails HeaderFault {
  // **Folding never changes what a header says.**
  claim if succeeds { joined(result) == one_line(name, items) }

  // A line that began with anything else would be read as a new header, or as the body.
  claim if succeeds { continues(result[1..]) }
  claim if succeeds {
    every line in result { line.size <= 998 and is_narrow(line, name) }
  }

  claim if all_fit(name, items) { succeeds }

  var lines = List<List<u8>>(), line = concat([name, ":"])
  for index, item in items {
    invariant joined(lines) + line == one_line(name, items[..index])
    invariant line.size > 0 and is_laid_out(lines, line, name, items)

    text = concat([" ", item])
    if index > 0 and line.size + text.size > fold_width { lines.push(replace(edit line, [])) }

    words = unbreakable_parts(text)
    for at, word in words {
      invariant joined(lines) + line == one_line(name, items[..index]) + joined(words[..at])
      invariant (line.size > 0 or at == 0) and is_laid_out(lines, line, name, items)

      if not line.is_empty() and line.size + word.size > fold_width {
        lines.push(replace(edit line, []))
      }

      line.extend(word)
    }
  }

  lines.push(line)
  if lines.any(folded => folded.size > hard_limit) { fail :cannot_fold }
  lines
}

// Cuts before each run of spaces, so that no line can be blank. A backslash stays with the space
// that it escapes.
fn unbreakable_parts(text: [u8]) -> List<[u8]> {
  claim result.size > 0 and joined(result) == text
  claim every part in result { is_one_word(part) and part.size <= text.size }
  claim if text is [' ', ..] { continues(result) }

  var parts = List<[u8]>(), start = 0, is_escaped = false, follows_word = false
  for at, byte in text {
    // The part in hand is one word so far, as each finished one is.
    invariant is_one_word(text[start..at])
      and every part in parts { is_one_word(part) and part.size <= text.size }
    invariant if at == 0 { not follows_word } else { start < at }
    invariant if at > 0 and not is_space_or_tab(text[at - 1]) { follows_word }
    invariant if is_escaped { at > 0 and text[at - 1] == '\\' }

    is_gap = byte is ' ' | '\t' and not is_escaped
    if is_gap and follows_word {
      parts.push(text[start..at])
      start = at
    }

    follows_word = not is_gap
    is_escaped = byte == '\\' and not is_escaped
  }

  parts.push(text[start..])
  parts
}

// What a header says: its name, and each item after a space.
pub spec fn one_line(name: [u8], items: [[u8]]) -> [u8] { name + ":" + spaced(items) }

pub spec fn spaced(items: [[u8]]) -> [u8] { items.flat_map(item => " " + item) }

pub spec fn joined(pieces: [[u8]]) -> [u8] { pieces.flat_map(piece => piece) }

// Whether each of these lines would be read as more of the header above it.
pub spec fn continues(lines: [[u8]]) -> Bool {
  every line in lines { line.size > 0 and is_space_or_tab(line[0]) }
}

spec fn is_space_or_tab(byte: u8) -> Bool { byte is ' ' | '\t' }

spec fn all_fit(name: [u8], items: [[u8]]) -> Bool {
  name.size < 998 and every item in items { item.size < 998 }
}

// What's true of the finished lines, and of the one that's being filled.
spec fn is_laid_out(lines: [[u8]], line: [u8], name: [u8], items: [[u8]]) -> Bool {
  (if lines.is_empty() {
    line.size > 0
  } else {
    continues(lines[1..]) and (line.size == 0 or is_space_or_tab(line[0]))
  })
    and every any_line in lines + [line] {
      is_narrow(any_line, name) and (any_line.size <= 998 or not all_fit(name, items))
    }
}

spec fn is_narrow(line: [u8], name: [u8]) -> Bool {
  line.size <= 76 or is_one_word(line) or line == name + ":"
}

// Whether each space or tab is in a run that starts at the beginning, or after a backslash.
spec fn is_one_word(text: [u8]) -> Bool {
  every at in 1..text.size {
    not is_space_or_tab(text[at]) or text[at - 1] is ' ' | '\t' | '\\'
  }
}

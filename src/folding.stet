// Folds a header into lines. It only ever puts a line break before a space that's there anyway, so
// unfolding gives back exactly the same text.

import ./faults { HeaderFault }

// RFC 5322 asks for lines of at most 78 bytes, and forbids those over 998. RFC 2047 asks for 76 if
// there's an encoded word, so folding to that suits both.
const usual_limit = 78
const hard_limit = 998
const fold_width = 76

// Whether a header can go out as it came in.
pub fn is_well_folded(header: [u8]) -> Bool {
  (header.strip_suffix("\n") else header).split('\n').all(line => {
    (line.strip_suffix("\r") else line).size <= usual_limit and not line.trim().is_empty()
  })
}

// Returns the lines of a header that has each item after a space. An item is broken only if it's
// the first, or is too long for a line of its own.
pub fn fold(name: [u8], items: [List<u8>]) -> List<List<u8>> fails HeaderFault {
  claim if succeeds {
    every line in result { line.size <= 998 }
  }

  var lines = List<List<u8>>(), line = concat([name, ":"])
  for index, item in items {
    text = concat([" ", item])
    if index > 0 and line.size + text.size > fold_width { lines.push(replace(edit line, [])) }

    for word in unbreakable_parts(text) {
      if not line.is_empty() and line.size + word.size > fold_width {
        lines.push(replace(edit line, []))
      }

      line.extend(word)
    }
  }

  lines.push(line)
  if lines.any(folded => folded.size > hard_limit) { fail :cannot_fold }
  lines
}

// Cuts before each run of spaces, so that no line can be blank. A backslash stays with the space
// that it escapes.
fn unbreakable_parts(text: [u8]) -> List<[u8]> {
  var parts = List<[u8]>(), start = 0, is_escaped = false, follows_word = false
  for at, byte in text {
    is_gap = byte is ' ' | '\t' and not is_escaped
    if is_gap and follows_word {
      parts.push(text[start..at])
      start = at
    }

    follows_word = not is_gap
    is_escaped = byte == '\\' and not is_escaped
  }

  parts.push(text[start..])
  parts
}

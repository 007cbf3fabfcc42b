// Vets how a name in the table is spelled.

import unicode

// Looks for a wildcard, or for what gets pasted along with a name, such as a no-break space or a
// curly quote. The rule would look right, and match nobody.
pub fn has_stray_char(name: Str) -> Bool {
  var follows_non_ascii = false
  for char in name.chars {
    is_ascii = Int(char) < 128
    is_stray = match char {
      '*' => true
      '\u{200c}' | '\u{200d}' => not follows_non_ascii  // Some scripts spell with these joiners.
      else => not is_ascii and not is_international_letter(char)
    }

    if is_stray { return true }
    follows_non_ascii = not is_ascii
  }

  false
}

// RFC 5892 lets a domain have these, though Unicode calls them punctuation or symbols.
const signs_in_words: List<Char> =
  "\u{b7}\u{375}\u{5f3}\u{5f4}\u{6fd}\u{6fe}\u{f0b}\u{30fb}".char_list()

// This counts accents and digits as letters.
fn is_international_letter(char: Char) -> Bool {
  is_visible = unicode.is_printable(char) and not unicode.is_default_ignorable(char)
  is_visible and (signs_in_words.has(char) or not unicode.is_punctuation_or_symbol(char))
}

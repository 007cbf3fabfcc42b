// Cleans what a sender wrote, so that it can't forge a line in a log or reverse one.

pub fn for_log(text: Str) -> Text {
  claim is_safe_to_log(result)

  chars = text.replace("\t", " ").char_list()
  Text.from_chars(chars.map(char => if char.is_unsafe_to_print() { '\u{fffd}' } else { char }))
}

pub spec fn is_safe_to_log(text: Str) -> Bool {
  every code in utf8_chars(text) {
    code is not 0..=0x1f | 0x7f..=0x9f | 0x200e | 0x200f | 0x2028..=0x202e | 0x2066..=0x2069
  }
}

// Odd input may be refused, but must never get a wrong answer.

import ../readdress { rewrite }
import ../src/moves { Table }

test "text in quotes or a comment is never moved, wherever encoded words seem to start and end" {
  moves = Table.parse("move old new")
  (open, close) = each(("\"", "\""), ("(", ")"), ("((", "))"), (`"\"`, "\""), (`(\)`, ")"))
  marks: List<Text> = ["", "=?a?Q?", "?="]
  before = each(marks)
  inside = "{each(marks)}{each(", ann@old,", " <ann@old>;", ": ann@old; ")}{each(marks)}"
  message = "To: N{before}{open}{inside}{close}{each(marks)} <cy@old>\n"

  result = rewrite(moves, message) catch _ {
    // Only an encoded word that starts outside can put the header in doubt.
    expect before == "=?a?Q?"
    return
  }

  expect result.visible.changes.map(change => change.old_address) == ["cy@old"]
  expect result.visible.headers == message.replace("cy@old", "cy@new")
}

test "however a list is punctuated, an address in angle brackets is moved or the list is refused" {
  moves = Table.parse("move old new")
  scraps: List<Text> = [
    "", "<ann@old>", "<ann@old", "<,ann@old", "<@relay", "bo@x>", "G", ":", ",", ";",
  ]
  start = "To: {each(scraps)} {each(scraps)}"
  for third in scraps {
    for fourth in scraps {
      result = rewrite(moves, "{start} {third} {fourth}\n") catch _ { continue }
      expect not result.visible.headers.utf8_lossy().contains("ann@old")
    }
  }
}

// What an editor, a spreadsheet or a web page can add to a rule, and a wildcard.
const strays: List<Char> = "\u{a0}\u{ad}\u{200b}\u{200d}\u{200e}\u{2028}\u{202f}\u{3000}\u{3164}\u{fe0f}\u{feff}“’–，。＠*".char_list()

test "a stray character anywhere in a rule is refused" {
  stray = each(strays)
  rules = "move old new\nkeep dee@old\nmove bo@old rob@new"
  expect Table.parse(rules) succeeds
  for at in 0..=rules.size {
    line = 1 + rules[..at].count("\n")
    expect Table.parse("{rules[..at]}{stray}{rules[at..]}") fails bad and bad.line == line
  }
}

test "wherever a rule is cut short, it's refused, or still moves mail to a domain with a dot" {
  source = each("old.example", "bob@old.example", "Bob@Old.Example.")
  rule = "move {source} {each("new.example.", "robert@new.example", `"r.ng@x.y"@new.example`)}"
  for size in 0..=rule.size {
    moves = Table.parse(rule[..size]) catch _ { continue }
    sent = rewrite(moves, "To: bob+a.b@old.example\n").visible.headers.utf8_lossy()
    expect sent.cut_last('@').1 is some(domain) and domain.trim().trim_suffix(".").has('.')
  }
}

test "a rule can name a mailbox in any script" {
  name = each(
    "zoë",
    "zoe\u{308}",
    "почта",
    "例え",
    "संपर्क",
    "بريد٣",
    "col·legi",
    "ア・イ",
    "נ\u{05f4}ך",
    "نامه\u{200c}ای",
  )
  moves = Table.parse("move {name}@{name}.old {name}.new")
  expect rewrite(moves, "To: {name}@{name}.old\n").visible.headers == "To: {name}@{name}.new\n"
}

test "a rule can name any odd local part by quoting it" {
  local = each("*", "o’neil", "a\u{a0}")
  moves = Table.parse("move \"{local}\"@old new")
  expect rewrite(moves, "To: {local}@old\n").visible.headers == "To: {local}@new\n"
}

// Odd input may be refused, but must never get a wrong answer.

import ../readdress { rewrite }
import ../src/moves { Table }

test "text in quotes or a comment is never moved, wherever encoded words seem to start and end" {
  moves = Table.parse("move old new")
  (open, close) = each(("\"", "\""), ("(", ")"), ("((", "))"), (`"\"`, "\""), (`(\)`, ")"))
  marks: List<Text> = ["", "=?a?Q?", "?="]
  before = each(marks)
  inside = "{each(marks)}{each(", ann@old,", " <ann@old>;", ": ann@old; ")}{each(marks)}"
  message = "To: N{before}{open}{inside}{close}{each(marks)} <cy@old>\n"

  result = rewrite(moves, message) catch _ {
    // Only an encoded word that starts outside can put the header in doubt.
    expect before == "=?a?Q?"
    return
  }

  expect result.visible.changes.map(change => change.old_address) == ["cy@old"]
  expect result.visible.headers == message.replace("cy@old", "cy@new")
}

test "however a list is punctuated, an address in angle brackets is moved or the list is refused" {
  moves = Table.parse("move old new")
  scraps: List<Text> = [
    "", "<ann@old>", "<ann@old", "<,ann@old", "<@relay", "bo@x>", "G", ":", ",", ";",
  ]
  start = "To: {each(scraps)} {each(scraps)}"
  for third in scraps {
    for fourth in scraps {
      result = rewrite(moves, "{start} {third} {fourth}\n") catch _ { continue }
      expect not result.visible.headers.utf8_lossy().contains("ann@old")
    }
  }
}

// Square brackets never hide a recipient's address.

import ../src/headers { BadHeader }
import ./helpers { sent }

fn mary_zed_and_bob(field: Str, mary: [u8], bob: [u8]) -> List<u8> {
  concat([
    "To: robert@new.example\n{field}: ",
    mary,
    " <mary@else.example>, zed@else.example, ",
    bob,
    " <bob@old.example>\n",
  ])
}

test "a bracket that closes in a later name gets the message refused" {
  message = mary_zed_and_bob(each("Cc", "Bcc"), "Mary [Sales", "Bob [HR]")
  expect sent(message) fails BadHeader { line: 2, fault: :bracketed_address }
}

test "names with the bytes of brackets in Shift_JIS are refused, and are accepted in UTF-8" {
  shift_jis = mary_zed_and_bob("Cc", [0x83, 0x7d, 0x83, 0x8a, 0x81, '['], [0x96, ']', 0x8c, 0x8e])
  expect sent(shift_jis) fails BadHeader { line: 2, .. }
  expect sent(mary_zed_and_bob("Cc", "マリー", "望月"))
    == "To: 望月 <robert@new.example>\nCc: マリー <mary@else.example>, zed@else.example\n"
}

test "an address in brackets is refused in a name or a domain, though nothing is merged" {
  to = each(
    "Ann [Sales <ann@old.example>, Zed [HR] <zed@else.example>",
    "mary@[10.0.0.1, ann@old.example, zed@[10.0.0.2]",
    "Root [Sales <root>, Zed [HR] <zed@else.example>",
    `Zed [ann\@old.example] <zed@else.example>`,
    "[ann@old.example]: zed@else.example;",
    "<@[ann@old.example]:zed@else.example>",
  )
  expect sent("To: {to}\n") fails BadHeader { line: 1, .. }
}

test "brackets are accepted if they hold no address, or are quoted, commented or encoded" {
  to = each(
    "Bob [HR, Sales] <#>, x@[IPv6:::1]",
    `"Bob [bob@old.example]" <#>`,
    "Bob ([<bob@old.example>]) <#>",
    "=?utf-8?Q?[bob@old.example]?= <#>",
  )
  expect sent("To: {to.replace("#", "bob@old.example")}\n")
    == "To: {to.replace("#", "robert@new.example")}\n"
}

test "whatever signs two names have, everyone from one to the other stays, or it's refused" {
  // Quotes and parentheses are left out, since a pair of them does make one name of it all.
  signs: List<Text> = ["", "[", "]", "[]", "][", "[[", `[\`, `\]`, "[,", "[:", ";]", "<", ">"]
  first = each("Mary # <mary@x>", "mary@#1", "# <root>")
  between = each("", "zed@x, ", "Zed <zed@x>, ", "Team: zed@x;, ")
  for one in signs {
    for other in signs {
      staying = "{first.replace("#", one)}, {between}"
      message = "To: robert@new.example\nCc: {staying}Bob {other} <bob@old.example>\n"
      result = sent(message) catch _ { continue }
      for address in ["<mary@x>", "<root>", "zed@x"] {
        expect result.contains(address) == staying.contains(address)
      }
    }
  }
}

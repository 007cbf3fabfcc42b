test "headers end at the first empty line, and a folded one stays whole" {
  newline = each("\n", "\r\n")
  top = "Subject: hi\n To: a@x\ntO : b@x,\n\tc@x\nBCC:\n".replace("\n", newline)
  message = "{top}{newline}Cc: body@x{newline}"
  (headers, size) = split_headers(message)

  expect size == top.size
  expect headers.map(header => header.field) == [none, some(:to), some(:bcc)]
  expect headers.map(header => header.line) == [1, 3, 5]
  expect headers.map(header => header.is_blind()) == [false, false, true]
  expect headers[1].name == "tO" and headers[1].value == " b@x,{newline}\tc@x{newline}"
}

test "there needn't be an empty line, a last line ending, or any header" {
  expect split_headers("To: a@x").1 == 7
  expect split_headers(each("", "\r\nbody")).1 == 0
}

test "a line that might hide a header is refused" {
  expect split_headers("To: a@x\nBcc b@x\n") fails BadHeader { line: 2, fault: :not_a_header }
  expect split_headers(each(" Bcc: b@x", ": x", "\u{feff}Bcc: b@x")) fails BadHeader {
    line: 1,
    fault: :not_a_header,
  }

  expect split_headers("Subject: hi\rBcc: b@x\n") fails BadHeader {
    line: 1,
    fault: :bare_carriage_return,
  }
}

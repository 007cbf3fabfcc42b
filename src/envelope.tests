const rules = """
  move sales new
  keep dee@sales
  move bob@old robert@new
  move cy@old "c y"@old
  move same@old OLD
  """

fn moved(text: Str) -> Moved { move_sender(Table.parse(rules), text) }

fn moved_text(text: Str) -> Text { moved(text).text.utf8_lossy() }

test moved_text {
  "BOB+News@Old."         => "robert+News@new"
  `<"bob+a b"@old>`       => `<"robert+a b"@new>`
  `<@sales,@old:bob@old>` => `<@sales,@old:robert@new>`
  `"E\ve".x@Sales`        => `"E\ve".x@new`
  `"bob@old"@sales`       => `"bob@old"@new`
  "<cy@old>"              => `<"c y"@old>`
  "<cy@OLD>"              => `<"c y"@old>`
}

test "an address that doesn't move comes back byte for byte" {
  text = each("", "<>", "<bob>", `"bob@old"`, `<@old:"D\ee+x"@Sales.>`, `"Same"@Old.`, "a@[1]")
  expect moved_text(text) == text and not moved(text).move.has_moved
}

fn logged(text: Str) -> (Text, Text) {
  (moved(text).move.old_address, moved(text).move.new_address)
}

test logged {
  `<@relay:"Bob"@old>`       => ("Bob@old", "robert@new")
  `<"a b"@else>`             => (`"a b"@else`, `"a b"@else`)
  "a\u{2028}b\u{202e}@sales" => ("a\u{fffd}b\u{fffd}@sales", "a\u{fffd}b\u{fffd}@new")
  "<root\u{202e}>"           => ("root\u{fffd}", "root\u{fffd}")
  "<>"                       => ("", "")
}

test "cleaning an address for the log doesn't change where it's sent" {
  expect moved_text("a\u{2028}b\u{202e}@sales") == "a\u{2028}b\u{202e}@new"
}

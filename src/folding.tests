fn folded(items: [Text]) -> List<Text> {
  fold("To", items.map(item => copy item.bytes)).map(line => line.utf8_lossy())
}

fn word(size: Int) -> Text { "x".repeat(size) }

test "a line holds 76 bytes" {
  expect folded([word(70), "y"]) == ["To: {word(70)} y"]
  expect folded([word(71), "y"]) == ["To: {word(71)}", " y"]
}

test "an item moves to the next line whole, if it fits there" {
  expect folded([word(60), "Ann Lee <ann@x>"]) == ["To: {word(60)}", " Ann Lee <ann@x>"]
  expect folded(["a,", "{word(70)} Lee <ann@x>"]) == ["To: a,", " {word(70)} Lee", " <ann@x>"]
}

test "an escaped space isn't a place to fold" {
  expect folded(["a {word(69)}\\ b"]) == ["To: a", " {word(69)}\\ b"]
  expect folded(["a {word(68)}\\\\ b"]) == ["To: a {word(68)}\\\\", " b"]
}

test "a long word gets a line of its own, up to 998 bytes" {
  expect folded([word(997), "y"]) == ["To:", " {word(997)}", " y"]
  expect folded([word(998)]) fails :cannot_fold
}

test "a run of spaces never gets a line to itself" {
  item =
    "{word(each(1, 72, 75, 80))}{each(" ", "\t").repeat(each(2, 80, 200))}{word(each(1, 75, 80))}"
  expect folded([item]).all(line => not line.is_blank())
}

test "a header is well folded if no line is long or blank" {
  newline = each("\n", "\r\n")
  expect is_well_folded("To: {word(74)}{newline} y{newline}")
  expect not is_well_folded("To: {word(75)}{newline}")
  expect not is_well_folded("To: y{newline} {newline}")
}

type WordSize = Int where 1 <= it <= 70

test "lines are short and never blank, and unfold to what was given" (
  sizes: List<List<WordSize>>,
  has_tabs: Bool,
) {
  gap = if has_tabs { "\t  " } else { " " }
  items = sizes.map(item => (item.map(size => word(size)) + ["end,"]).join(gap))
  lines = folded(items)

  expect lines.join("") == "To:" + items.map(item => " {item}").join("")
  expect lines.all(line => line.size <= 76 and not line.is_blank())
  expect lines[1..].all(line => line[0] is ' ' | '\t')
}

// A message may pass through the relay twice. The second pass must accept it, and change nothing.

import ./helpers { rewritten, sent }
import ./odd_names { Name, Names, list_of }

// Bob stands in Cc among the others, and is merged. He may lend his name to a To like that Cc.
fn expect_rewrite_to_be_final(before: [Name], bob: Name, after: [Name]) {
  around = "{list_of(before)}, #, {list_of(after)}"
  for to in ["robert@new.example", around.replace("#", "robert@new.example")] {
    cc = around.replace("#", "{bob.text} <bob@old.example>")
    once = sent("To: {to}\nCc: {cc}\n") catch _ { continue }
    expect sent(once) == once
  }
}

test "whichever name is merged from between two others, a second pass changes nothing" {
  (first, bob) = (each(Name.all), each(Name.all))
  for last in Name.all { expect_rewrite_to_be_final([first], bob, [last]) }
}

test "a second pass changes nothing after a merge among any names" (
  before: Names,
  bob: Name,
  after: Names,
) {
  expect_rewrite_to_be_final(before, bob, after)
}

const scrap_rules = """
  move sales.test     new.test
  move al@sales.test  ann@new.test
  move ann@old.test   new.test
  """

const scraps: List<Text> = [
  "ann@old.test",
  "ann@new.test",
  "<al@sales.test>",
  ", ann@old.test,",
  ", bo@sales.test",
  "\nCc:",
  "\n ",
  " ",
  ",",
  ":",
  ";",
  ".",
  "@",
  "<",
  ">",
  "(",
  ")",
  "\"",
  "\\",
  "(c)",
  "\"q\"",
  "[1]",
  "=?utf-8?Q?",
  "?=",
  "x".repeat(70),
]

type Scrap = Int where 0 <= it < 25
type Scraps = List<Scrap> where it.size <= 8

test "whatever odd header is accepted, its rewrite is final" (picks: Scraps) {
  value = picks.map(pick => scraps[pick]).join("")
  once = rewritten("To: ann@old.test, {value}\n", scrap_rules) catch _ { return }
  twice = rewritten(once.visible.headers, scrap_rules)
  expect twice.visible.headers == once.visible.headers and twice.visible.changes == []
}

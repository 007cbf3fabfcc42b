import ./doubt { trusted_tokens }

fn address(local: Str, domain: Str) -> Address {
  Address.parse(trusted_tokens(local), trusted_tokens(domain))
}

fn respell(local: Str, domain: Str) -> Text { address(local, domain).spelled() }

test respell {
  "Ann.Lee", "Old.Example"                 => "Ann.Lee@Old.Example"
  `"ann"`, "x"                             => "ann@x"
  `"ann lee"`, "x"                         => `"ann lee"@x`
  `"a\"b\\@y"`, "x"                        => `"a\"b\\@y"@x`
  `ann (a) . "lee" `, " (b) old . example" => "ann.lee@old.example"
  "a..b.", "x"                             => `"a..b."@x`
  "zoë", "bücher.example"                  => "zoë@bücher.example"
  "ann", "[ 192.0.2.1 ]"                   => "ann@[192.0.2.1]"
}

test "every spelling of a mailbox has one key" {
  spelling = address(each("ann", "ANN", `"a\nn"`), each("old.example", "OLD.Example."))
  expect spelling.key() == MailboxKey { local: "ann", domain: "old.example" }
}

test "a malformed local part is refused" {
  local = each("", `""`, "ann lee", `"a""b"`, "[a]", "=?x?q?a,b?=", "\"\u{1b}\"")
  expect address(local, "x") fails :bad_address
}

test "a malformed domain is refused" {
  expect address(
    "ann",
    each("", ".", ".x", "x..y", "x y", `"x"`, "x@y", "[1].x"),
  ) fails :bad_address
}

test "a domain in brackets can't have a control character" {
  expect address("ann", each("[1\u{1b}]", "[\u{0}]", "[\u{85}]")) fails :bad_address
}

const local_scraps: List<Text> = [
  "a", "Zoë", ".", " ", "@", ",", "\"", "\\", "(", "<", "=?x?Q?", "?=",
]

type LocalScrap = Int where 0 <= it < 12
type LocalScraps = List<LocalScrap> where 1 <= it.size <= 6

test "any local part is spelled so that it reads back" (picks: LocalScraps) {
  written = Address { local: picks.map(pick => local_scraps[pick]).join(""), domain: "x" }
  expect address(written.spelled_local(), "x") == written
}

// Compares the library with a slow model that's written from SPEC.md and NOTES.md. The model never
// parses: it knows who is in a message, because it wrote the message.

import ../readdress { rewrite, rewrite_envelope }
import ../src/headers { Field }
import ../src/moves { BadRule, Table }
import ../src/rules { RuleFault }

// There are few people, so that they often meet.
table Person        | address: Str {
  ann_old           | "ann@old.test"
  ann_in_sales      | "ANN@Sales.test"
  al_in_sales       | "al@sales.test"
  ann_new           | "ann@NEW.test"
  bo_in_sales       | "bo@sales.test"
  bo_new            | "bo@new.test"
  bo_old            | "bo@old.test"
  dee_in_sales      | "dee@sales.test"
  dee_new           | "dee@new.test"
  ann_x_old         | "ann+X@old.test"
  ann_x_y_old       | "Ann+x+y@old.test"
  ann_x_new         | "ann+x@new.test"
  al_x_in_sales     | "al+x@sales.test"
  dee_plus_in_sales | "dee+@sales.test"
  plus_x_old        | "+x@old.test"
  plus_x_y_old      | "+x+y@old.test"
}

// What a rule can name.
table Place       | text: Str {
  old_domain      | "old.test"
  sales_domain    | "sales.test"
  new_domain      | "new.test"
  new_in_capitals | "NEW.test"
  ann_old         | "Ann@old.test"
  ann_new         | "ann@new.test"
  al_in_sales     | "al@sales.test"
  bo_new          | "bo@new.test"
  dee_in_sales    | "dee@sales.test"
  ann_x_old       | "ann+x@old.test"
  ann_x_new       | "ann+x@new.test"
  plus_x_old      | "+x@old.test"
  bare_name       | "robert"
}

fn Place.has_dot_in_domain(self) -> Bool { @text.ends_with(".test") }

// A rule with no target keeps its source.
data Rule { source: Place, target: Place? }
type Rules = List<Rule> where it.size <= 6

const usual_rules: List<Rule> = [
  Rule { source: :dee_in_sales, target: none },
  Rule { source: :sales_domain, target: :new_domain },
  Rule { source: :al_in_sales, target: :ann_new },
  Rule { source: :ann_old, target: :new_domain },
]

fn Rule.line(self) -> Text {
  if @target is some(target) { "move {@source.text} {target.text}" } else { "keep {@source.text}" }
}

fn table_of(rules: [Rule]) -> Table { Table.parse(rules.map(rule => rule.line()).join("\n")) }

// Why a table can't have this rule after those, if it can't.
fn Rule.fault(self, earlier: [Rule]) -> RuleFault? {
  if not @source.text.has('@') and @target is some(target) and target.text.has('@') {
    return :domain_to_mailbox
  }

  if @target is some(target) {
    if @source.has_dot_in_domain() and not target.has_dot_in_domain() { return :target_has_no_dot }
  } else if not @source.text.has('.') and not @source.text.has('@') {
    return :kept_has_no_dot
  }

  rivals = earlier.filter(rule => rule.source.text.equals_no_case_ascii(@source.text))
  if rivals.any(rival => rival.target != @target) { :conflict } else { none }
}

// Few drawn tables are acceptable as they are, so this leaves out the rules that are at fault.
fn acceptable(rules: [Rule]) -> List<Rule> {
  var kept = List<Rule>()
  for rule in rules {
    if rule.fault(kept) is none { kept.push(rule) }
  }

  kept
}

fn Person.after(self, rules: [Rule]) -> Text {
  [local, domain] = @address.split('@').list() else panic("an address has two halves")
  owner = if local.starts_with("+") { local } else { local.cut('+').0 }
  own_rule = rule_for(rules, @address)
  rule = own_rule else rule_for(rules, "{owner}@{domain}") else rule_for(rules, domain)
  target = rule?.target else return @address
  tag = if own_rule is none { local.trim_prefix(owner) } else { "" }
  moved = if target.text.has('@') {
    target.text.replace("@", "{tag}@")
  } else {
    "{local}@{target.text}"
  }

  if moved.equals_no_case_ascii(@address) { @address } else { moved }
}

fn rule_for(rules: [Rule], source: Str) -> Rule? {
  rules.first_where(rule => rule.source.text.equals_no_case_ascii(source))
}

// What's written around an address.
table Dress | prefix: Str                             | suffix: Str {
  bare      | ""                                      | ""
  quoted    | `"ann@old.test, \"<bo@sales.test>\"" <` | ">"
  commented | "(ann@old.test) "                       | ` (a (bo@sales.test, \)) "b)`
  encoded   | "=?utf-8?Q?bo@sales.test,_Zo=C3=AB?= <" | ">"
  unquoted  | "ann@old.test <"                        | ">"
  bracketed | "<@relay:"                              | ">"
  blank     | `"" (c) <`                              | "> (d)"
  named     | "Lee <"                                 | ">"
  titled    | `(a) "Ng, Bo" (b) Jr (c) <`             | "> (d)"
  squared   | "Bo [HR, Sales] <"                      | ">"
  loose     | "=?utf-8?Q?Ng,_Bo?= <"                  | ">"
  disguised | "=?utf-8?Q?ann=40old?= <"               | ">"
}

table lent_name(dress: Dress) -> Str? {
  :named  => "Lee"
  :titled => `"Ng, Bo" (b) Jr`
  else    => none
}

// To comes before Cc, and Cc before Bcc, in the order of who is kept.
table Kind                    | title: Str {
  to                          | "To"
  cc                          | "Cc"
  bcc                         | "Bcc"
  from                        | "From"
  sender                      | "Sender"
  reply_to                    | "Reply-To"
  resent_to                   | "Resent-To"
  resent_cc                   | "Resent-Cc"
  resent_bcc                  | "Resent-Bcc"
  resent_from                 | "Resent-From"
  resent_sender               | "Resent-Sender"
  resent_reply_to             | "Resent-Reply-To"
  mail_followup_to            | "Mail-Followup-To"
  mail_reply_to               | "Mail-Reply-To"
  disposition_notification_to | "Disposition-Notification-To"
}

fn Kind.is_blind(self) -> Bool { @title.ends_with("Bcc") }

fn Kind.is_merged_with_others(self) -> Bool { self is :to | :cc | :bcc }

// Most of the rules are about To, Cc and Bcc, so they're drawn most often.
type KindChoice = to | cc | bcc | other(Kind)

table Ending | text: Str {
  crlf       | "\r\n"
  lf         | "\n"
}

// An entry that isn't a mailbox, and so is never moved or merged.
table Bystander | text: Str {
  local_name    | "root"
  null_address  | "<>"
  quoted_name   | `"ann@old.test"`
  comment       | "(ann@old.test)"
}

// A member's bystander is the next entry of its list.
data Member { person: Person, dress: Dress, bystander: Bystander? = none }
type Members = List<Member> where 1 <= it.size <= 5
data Line { choice: KindChoice, is_group: Bool, members: Members, ending: Ending = :crlf }
type Lines = List<Line> where it.size <= 6

fn Line.kind(self) -> Kind {
  match @choice {
    :to => :to
    :cc => :cc
    :bcc => :bcc
    :other(kind) => kind
  }
}

fn Member.written(self, address: Str) -> Text { "{@dress.prefix}{address}{@dress.suffix}" }

// How it's written if there's a name that it could borrow.
fn Member.written_with(self, name: Str, address: Str) -> Text {
  match @dress {
    :bare | :commented => "{@dress.prefix}{name} <{address}>{@dress.suffix}"
    :bracketed => "{name} {@written(address)}"
    :blank => "(c) {name} <{address}> (d)"
    :quoted | :encoded | :unquoted | :named | :titled | :squared | :loose | :disguised =>
      @written(address)
  }
}

fn Line.written(self, members: [Text]) -> Text {
  list = members.map(member => " {member}").join(",")
  if @is_group {
    return "{@kind().title}: \"bo@sales.test\":{list};{@ending.text}"
  }

  is_emptied = members.all(member => member == Bystander.comment.text)
  if is_emptied { "" } else { "{@kind().title}:{list}{@ending.text}" }
}

fn message(lines: [Line]) -> Text {
  var headers = ""
  for line in lines {
    var members = List<Text>()
    for member in line.members {
      members.push(member.written(member.person.address))
      if member.bystander is some(bystander) { members.push(bystander.text) }
    }

    headers.add(line.written(members))
  }

  headers
}

data Seat { kind: Kind, line: Int, place: Int, person: Person }

fn kept_seat(rules: [Rule], lines: [Line], seat: Seat) -> Seat {
  var rivals = List<Seat>()
  for at, line in lines {
    are_merged = line.kind().is_merged_with_others() and seat.kind.is_merged_with_others()
    if at != seat.line and not are_merged { continue }
    if line.kind() is :bcc and seat.kind is not :bcc { continue }
    for place, member in line.members {
      if member.person.after(rules).equals_no_case_ascii(seat.person.after(rules)) {
        rivals.push(Seat { kind: line.kind(), line: at, place, person: member.person })
      }
    }
  }

  if rivals.all(rival => rival.person.address == rival.person.after(rules)) { return seat }
  rivals.sorted_by(rival => Int(rival.kind))[0]
}

fn name_for(rules: [Rule], lines: [Line], kept: Seat) -> Text? {
  var lenders = List<(Kind, Text)>()
  for at, line in lines {
    if line.kind().is_blind() and not kept.kind.is_blind() { continue }
    for place, member in line.members {
      name = lent_name(member.dress) else continue
      seat = Seat { kind: line.kind(), line: at, place, person: member.person }
      if seat != kept and kept_seat(rules, lines, seat) == kept { lenders.push((seat.kind, name)) }
    }
  }

  lenders.sorted_by(lender => Int(lender.0)).first()?.1
}

// Returns the unfolded headers of one part, and its changes.
fn expected(rules: [Rule], lines: [Line], is_blind: Bool) -> (Text, List<Text>) {
  var headers = "", changes = List<Text>()
  for at, line in lines {
    if line.kind().is_blind() != is_blind { continue }

    var members = List<Text>()
    for place, member in line.members {
      person = member.person
      seat = Seat { kind: line.kind(), line: at, place, person }
      kept = kept_seat(rules, lines, seat)
      change = "{line.kind().title} {person.address} {person.after(rules)}"
      if kept == seat {
        members.push(match name_for(rules, lines, seat) {
          some(name) => member.written_with(name, person.after(rules))
          none => member.written(person.after(rules))
        })

        if person.address != person.after(rules) { changes.push("{change} stays") }
      } else {
        changes.push("{change} {kept.kind.title}")
      }

      if member.bystander is some(bystander) { members.push(bystander.text) }
    }

    headers.add(line.written(members))
  }

  (headers, changes)
}

fn expect_as_modeled(lines: [Line], rules: [Rule] = usual_rules) {
  result = rewrite(table_of(rules), message(lines))
  for is_blind in [false, true] {
    part = if is_blind { result.blind } else { result.visible }
    headers = part.headers.utf8_lossy()
    changes = part.changes.map(change => {
      keeper = change.merged_into?.title else "stays"
      "{change.field.title} {change.old_address} {change.new_address} {keeper}"
    })

    expect (headers.replace("\r\n ", " ").replace("\n ", " "), changes)
      == expected(rules, lines, is_blind)
    expect headers.lines().all(line => line.size <= 78 and not line.is_blank())
  }
}

test "the headers and the changes match the model's" (lines: Lines) { expect_as_modeled(lines) }

test "messages match the model's for any table, in either order" (drawn: Rules, lines: Lines) {
  rules = acceptable(drawn)
  expect_as_modeled(lines, rules)
  expect_as_modeled(lines, rules.reversed())
}

test "a table is refused at its first rule that's at fault, and otherwise accepted" (rules: Rules) {
  for at, rule in rules {
    fault = rule.fault(rules[..at]) else continue
    expect table_of(rules) fails bad and bad == BadRule { line: at + 1, fault }
    return
  }

  expect table_of(rules) succeeds
}

fn bare_line(kind: Kind, people: [Person]) -> Line {
  members = people.map(person => Member { person, dress: :bare })
  Line { choice: :other(kind), is_group: false, members }
}

test "every pair of headers is merged or kept apart as in the model" {
  for first in Kind.all {
    for second in Kind.all {
      expect_as_modeled([
        bare_line(first, [:ann_old, :bo_new]),
        bare_line(second, [:ann_new, :bo_in_sales, :al_in_sales]),
      ])
    }
  }
}

test "an address's rule, its owner's and its domain's apply as in the model, whichever are there" {
  var rules = List<Rule>()
  for source in [Place.ann_x_old, :ann_old, :plus_x_old, :old_domain] {
    if each(false, true) { continue }
    target: Place? = each(none, some(:sales_domain), some(:bo_new), some(:ann_x_new))
    rules.push(Rule { source, target })
  }

  people = Person.all.filter(person => person.address.ends_with("@old.test"))
  expect_as_modeled(people.map(person => bare_line(:to, [person])), acceptable(rules))
}

test "a header that has only a bystander left is kept, unless that's a comment" {
  member = Member { person: :ann_new, dress: :bare, bystander: each(Bystander.all) }
  expect_as_modeled([
    bare_line(:to, [:ann_old]),
    Line { choice: each(:to, :cc, :bcc), is_group: each(false, true), members: [member] },
  ])
}

test "names are borrowed as in the model, wherever three entries for a mailbox stand" {
  var lines = List<Line>()
  for person in [Person.ann_new, each(:ann_new, :ann_old), each(:ann_new, :al_in_sales)] {
    member = Member { person, dress: each(:bare, :named, :titled) }
    lines.push(Line { choice: each(:to, :cc, :bcc), is_group: false, members: [member] })
  }

  expect_as_modeled(lines)
}

test "every dress borrows from every other as in the model, and only within its audience" {
  borrower = Member { person: :ann_new, dress: each(Dress.all) }
  lender = Member { person: :ann_old, dress: each(Dress.all) }
  for kind in Kind.all {
    expect_as_modeled([
      Line { choice: :other(kind), is_group: false, members: [borrower] },
      Line { choice: :other(kind), is_group: true, members: [borrower, lender] },
    ])
  }
}

test "the model has every address header" {
  expect Kind.all.map(kind => kind.title).sorted() == Field.all.map(field => field.title).sorted()
}

// A last header with no line ending has to borrow one, which mustn't be a blind header's.
test "what's visible is the same as with no Bcc at all" (lines: Lines) {
  moves = table_of(usual_rules)
  without = message(lines.filter(line => not line.kind().is_blind()))
  for last in ["", "To: bo@sales.test", "Subject: hi"] {
    expect rewrite(moves, message(lines) + last).visible == rewrite(moves, without + last).visible
  }
}

test "no blind header shows, wherever it stands and however the lines end" {
  moves = table_of(usual_rules)
  blind = Line {
    ..bare_line(each(Kind.bcc, :resent_bcc), [:ann_old, :bo_new]),
    ending: each(Ending.all),
  }

  ending = each(Ending.all)
  for kind in Kind.all.filter(kind => not kind.is_blind()) {
    shown = Line { ..bare_line(kind, [:ann_new, :ann_new, :bo_in_sales]), ending }
    last = "{kind.title}: ann@new.test"
    without = rewrite(moves, message([shown]) + last).visible
    expect rewrite(moves, message([blind, shown]) + last).visible == without
    expect rewrite(moves, message([shown, blind]) + last).visible == without
    expect rewrite(moves, message([blind]) + last).visible == rewrite(moves, last).visible
  }
}

// What's written around an address in an envelope. Some of it leaves no domain, or is unreadable.
table Wrapper | prefix: Str               | suffix: Str {
  bare        | ""                        | ""
  bracketed   | "<"                       | ">"
  routed      | "<@old.test,@sales.test:" | ">"
  no_domain   | `<"`                      | `">`
  named       | "Ann <"                   | ">"
}

data Item { person: Person, wrapper: Wrapper }
type Items = List<Item> where it.size <= 12

fn Item.is_mailbox(self) -> Bool { @wrapper is not :no_domain | :named }

fn Item.has_moved(self, rules: [Rule]) -> Bool {
  @is_mailbox() and @person.after(rules) != @person.address
}

fn Item.after(self, rules: [Rule]) -> List<u8> {
  address: Text = if @is_mailbox() { @person.after(rules) } else { @person.address }
  concat([@wrapper.prefix, address, @wrapper.suffix])
}

fn Item.given(self) -> List<u8> { concat([@wrapper.prefix, @person.address, @wrapper.suffix]) }

// The position of the recipient whose delivery serves the one at `at`.
fn kept_item(rules: [Rule], items: [Item], at: Int) -> Int {
  if not items[at].is_mailbox() { return at }

  rivals = List.filled_by(items.size, other => other).filter(other => {
    items[other].is_mailbox()
      and items[other].person.after(rules).equals_no_case_ascii(items[at].person.after(rules))
  })

  if rivals.any(rival => items[rival].has_moved(rules)) { rivals[0] } else { at }
}

fn expect_envelope_as_modeled(rules: [Rule], sender: Item, items: [Item]) {
  given = items.map(item => item.given())
  result = rewrite_envelope(table_of(rules), sender.given(), given.map(text => text[..])) catch _ {
    expect sender.wrapper is :named
    return
  }

  expect sender.wrapper is not :named
  expect result.sender == sender.after(rules)
  expect result.sender_move.has_moved == sender.has_moved(rules)

  staying = List
    .filled_by(items.size, at => at)
    .filter(at => items[at].wrapper is not :named and kept_item(rules, items, at) == at)
  expect result.deliveries == staying.map(at => items[at].after(rules))
  expect result.outcomes.size == items.size
  for at, item in items {
    expect (result.outcomes[at] is :refused(_)) == (item.wrapper is :named)
    :served(service) = result.outcomes[at] else continue
    expect staying[service.delivery] == kept_item(rules, items, at)
    expect service.is_merged == not staying.has(at)
    expect service.move.has_moved == item.has_moved(rules)
    if item.is_mailbox() {
      expect service.move.old_address == item.person.address
      expect service.move.new_address == item.person.after(rules)
    }
  }
}

test "an envelope matches the model's, for any table" (drawn: Rules, sender: Item, items: Items) {
  expect_envelope_as_modeled(usual_rules, sender, items)
  expect_envelope_as_modeled(acceptable(drawn), sender, items)
}

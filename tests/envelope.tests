// Whole envelopes, through the library's call.

import ../readdress { Envelope, rewrite_envelope }
import ../src/envelope { Move, Outcome }
import ../src/moves { Table }

const rules = """
  move sales.old.example  new.example
  keep dee@sales.old.example
  move bob@old.example    robert@new.example
  move a.example          b.example
  move b.example          c.example
  """

fn envelope_for(sender: Str, recipients: [Str]) -> Envelope {
  rewrite_envelope(Table.parse(rules), sender, recipients.map(recipient => recipient.bytes))
}

fn Envelope.sent_to(self) -> List<Text> { @deliveries.map(delivery => delivery.utf8_lossy()) }

// Describes each outcome. Deliveries are counted from 1 here.
fn Envelope.summary(self) -> List<Text> {
  @outcomes.map(outcome => match outcome {
    :refused(fault) => "{fault.name}"
    :served(service) => {
      moved = if service.move.has_moved { " moved" } else { "" }
      merged = if service.is_merged { " merged" } else { "" }
      "{service.delivery + 1}{moved}{merged}"
    }
  })
}

test "the sender and the recipients move as addresses in a header do" {
  result = envelope_for("<bob+bounce-7@old.example>", [
    "<Eve@SALES.old.example>",
    "dee+x@sales.old.example",
    `<"zed"@Else.example>`,
  ])

  expect result.sender == "<robert+bounce-7@new.example>"
    and result.sender_move == Move {
      has_moved: true,
      old_address: "bob+bounce-7@old.example",
      new_address: "robert+bounce-7@new.example",
    }

  expect result.sent_to()
    == ["<Eve@new.example>", "dee+x@sales.old.example", `<"zed"@Else.example>`]
  expect result.summary() == ["1 moved", "2", "3"]
}

test "only the duplicates that a move causes are merged, and never with the sender" {
  result = envelope_for("bob@old.example", [
    "bob@old.example", "zed@else.example", "<ROBERT@new.example>", "bob+x@old.example",
    "ZED@else.example",
  ])

  expect result.sender == "robert@new.example"
  expect result.sent_to()
    == ["robert@new.example", "zed@else.example", "robert+x@new.example", "ZED@else.example"]
  expect result.summary() == ["1 moved", "2", "1 merged", "3 moved", "4"]
}

test "the sender's move merges nobody" {
  expect envelope_for("bob@old.example", ["robert@new.example", "robert@new.example"]).summary()
    == ["1", "2"]
}

test "a bounce, local names, literals, routes and what looks like an encoded word are accepted" {
  result = envelope_for("<>", [
    "<Postmaster>",
    "<Postmaster>",
    "ann@[192.0.2.1]",
    `<@sales.old.example:"j smith"@sales.old.example>`,
    "=?a?Q?x?=@sales.old.example",
  ])

  expect result.sender == "<>" and not result.sender_move.has_moved
  expect result.sent_to() == [
    "<Postmaster>",
    "<Postmaster>",
    "ann@[192.0.2.1]",
    `<@sales.old.example:"j smith"@new.example>`,
    "=?a?Q?x?=@new.example",
  ]

  expect result.summary() == ["1", "2", "3", "4 moved", "5 moved"]
}

test "an envelope's item is one address, so its brackets may hold anything" {
  item = each("mary@[a@b]", "<mary@[<]>")
  expect envelope_for("", [item]).deliveries == [copy item.bytes]
}

test "moves don't chain in an envelope" {
  result = envelope_for("root", ["x@a.example", "x@b.example", "X@c.example"])
  expect result.sender == "root" and not result.sender_move.has_moved
  expect result.sent_to() == ["x@b.example", "x@c.example"]
  expect result.summary() == ["1 moved", "2 moved", "2 merged"]
}

test "an unreadable recipient doesn't hold up the others" {
  result = envelope_for("", [
    "Bob <bob@old.example>",
    "bob@old.example(Bob)",
    "=?a?Q?x,y?=@old.example",
    "<>",
    "<bob@old.example",
    "bob@old.example\r\nDATA",
    "bob@old.example",
  ])

  expect result.sender == "" and not result.sender_move.has_moved
  expect result.sent_to() == ["robert@new.example"]
  expect result.summary() == [
    "white_space", "malformed", "malformed", "empty", "malformed", "control_character", "1 moved",
  ]
}

test "an unreadable sender fails the call" {
  recipients: List<Str> = ["bob@old.example", "<"]
  expect envelope_for("<bob@old.example> SIZE=100", recipients[..each(0..=2)]) fails :white_space
}

test "an envelope needs no recipients" {
  result = envelope_for("<zed@else.example>", [])
  expect result.sender == "<zed@else.example>" and result.deliveries == [] and result.outcomes == []
}

test "a merged recipient's outcome has the address that the sender used" {
  result = envelope_for("", ["<ROBERT@new.example.>", "<Bob@old.example>"])
  expect result.sent_to() == ["<ROBERT@new.example.>"]
  expect result.summary() == ["1", "1 moved merged"]
  expect result.outcomes[1] is :served(service)
    and service.move.old_address == "Bob@old.example"
    and service.move.new_address == "robert@new.example"
}

test "two mailboxes that look alike in the log aren't merged" {
  expect envelope_for("", ["\u{202d}@a.example", "\u{202e}@a.example"]).summary()
    == ["1 moved", "2 moved"]
}

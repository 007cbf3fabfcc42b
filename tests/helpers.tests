// The table and the calls that the tests of whole messages share.

import ../readdress { Rewritten, rewrite }
import ../src/moves { Table }

pub const usual_rules = """
  # These are the rules of examples/moves.txt.
  move sales.old.example  new.example
  keep dee@sales.old.example
  move ann@old.example    new.example
  move bob@old.example    robert@new.example

  # These are the same with short domains, which keep a long case on one line.
  move sales    new
  keep dee@sales
  move ann@old  new
  move bob@old  robert@new

  # This leads back to the same mailbox.
  move same@old OLD
  """

pub fn rewritten(message: [u8], rules: Str = usual_rules) -> Rewritten {
  rewrite(Table.parse(rules), message)
}

// Returns the headers that the recipients see.
pub fn sent(message: [u8], rules: Str = usual_rules) -> Text {
  rewritten(message, rules).visible.headers.utf8_lossy()
}

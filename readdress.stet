// Moves the mailboxes in a message's address headers to their new domains.

pub module

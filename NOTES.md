# Notes

## Open questions
- **Should duplicates that no move caused be merged too?** The spec speaks of "the duplicates that result", so they're left. Entries are merged only if at least one of them has just moved.
- **Who strips Bcc?** The relay keeps delivery, so it needs the Bcc headers, but they mustn't be sent by accident. They come back in a part of their own, and so do the changes to them.
- **Is `ann+news@` Ann's mailbox?** That depends on the mail system, so it counts as another mailbox. A rule for `ann@` doesn't cover it, and the rule for its domain does.
- **Do moves chain?** No. With rules from a to b and from b to c, an address at a goes to b. Following on could hand one person's mail to another when a name is reused.

## Rules that must always hold
1. **Only real addresses change.** Text that looks like an address in a name or a comment is never rewritten.
2. **A mailbox's own rule wins.** It beats the rule for its domain, and an address with no rule stays.
3. **Nobody is lost.** Everyone who was listed is still listed, at the address that the table gives, and nobody is added.
4. **A move lists nobody twice,** and the direct recipient is kept over the copied one.
5. **A blind copy is never revealed.** The visible headers, and their list of changes, are just what they would be with no Bcc.
6. **Address headers come back properly folded,** and folding never changes what they say.

## Other rules

# Notes

## Rules that must always hold
1. **Only real addresses change.** Text that looks like an address in a name or a comment is never rewritten.
2. **A mailbox's own rule wins.** Then comes its owner's, if it has a tag, and then its domain's. An address with no rule stays.
3. **A move never drops or changes a tag,** unless its rule names that very address.
4. **Nobody is lost.** Everyone who was listed is still listed, at the address that the table gives, and nobody is added. Square brackets in a name never hide another recipient's address.
5. **A move lists nobody twice,** and the direct recipient is kept over the copied one.
6. **A borrowed name was written for that same mailbox,** and is never altered. Borrowing never changes who is listed, in which header, or at what address, even for a reader that knows nothing of encoded words.
7. **A blind copy is never revealed.** The visible headers, and their list of changes, are just what they would be with no Bcc, so a Bcc never lends its name to a visible entry. (A malformed Bcc refuses the whole message.)
8. **Address headers come back properly folded,** and folding never changes what they say.
9. **Merging and borrowing never turn an accepted header into one that's refused on a second pass.**
10. **The envelope loses nobody.** Every recipient is either refused or served by exactly one delivery, at the mailbox that the table would give it in a header. Every delivery serves somebody, and a move never causes two deliveries to one mailbox.
11. **The envelope has no effect on the headers** or their changes. It names the blind recipients, so no reason for a refusal quotes an address, and the sample filter writes its addresses only to OUT.

## Other rules

### The table
- Addresses match whatever their ASCII case, quoting, comments or final dot. Other letters must match exactly, so an international domain needs rules for both its Unicode and its `xn--` form.
- Moves don't chain. With rules from a to b and from b to c, an address at a goes to b.
- A move to a domain keeps the whole local part as it's written. If two departments each have an `ann`, give one a rule of her own, or they become one mailbox.
- A half of a moved address keeps its spelling only if the table gives the very same text for it. With `move bob@old robert@old`, `bob@OLD` becomes `robert@old`.
- A move is made even if its result looks like an encoded word, as when `=?a?Q?x@bücher(?=)` becomes `=?a?Q?x@new(?=)`. A lenient reader misreads that, and this library would refuse it on a second pass.
- A tag runs from a local part's first `+` to its end, however that's quoted, and a local part that begins with `+` has none. Its owner is the rest of the address, so a rule for `bob+fax@` covers that address alone, and not `bob+fax+2@`, and adds nothing to its target. The owner's move to a mailbox adds the tag in its own case, with quotes if it needs them, even after another `+`: `help+42@` becomes `desk+it+42@`. Tags count in merging and in the list of changes, so `ann@`, `ann+@` and `ann+a@` are three recipients.
- The table is refused if it has different rules for one source, moves a whole domain to one mailbox, or has a carriage return inside a line. It's also refused if a rule seems to have lost its domain, as `move bob@old.example robert` has, or is a `keep` with neither a dot nor an `@`. A final dot doesn't count.
- A name in the table is refused if it has a `*`, or a space, an invisible character, punctuation or a symbol from outside ASCII, apart from the few that some languages spell with. A local part that really has one can be quoted.

### Reading headers
- The address headers are From, Sender, Reply-To, To, Cc, Bcc, their Resent- forms, Mail-Followup-To, Mail-Reply-To and Disposition-Notification-To. Any other, including Return-Path, is copied byte for byte.
- These are accepted, though they're obsolete or irregular: source routes (never rewritten), empty entries, `;` between addresses, a group with no `;`, entries with no domain such as `root` (never moved or merged), an unquoted `@` in a name before `<…>` or in a group's name, white space in a `[…]` domain (ignored), and punctuation in an encoded word, so that `=?a?Q?x@y,ann@old,?=` is just a name. With a raw space in it, it's not an encoded word.
- These refuse the message: a line that isn't a header, including an mbox `From ` line; a carriage return with no line feed; a `<` in a group's name; a mailbox in a source route; and an address that isn't UTF-8, has an empty local part (`""@x`), or has a control character, even a quoted tab. Names and comments needn't be UTF-8.
- A header is refused if it has an `@` or a `<` between a `[` and its `]`, in a name or a domain, even after a backslash. That leaves out brackets in a quoted string, a comment or an encoded word.
- A header is in doubt if an encoded word opens a quoted string, a comment or a `[` that by RFC 5322 closes beyond an address or its punctuation, whatever else in it never closes. Mail readers disagree on who it lists, so it's refused, whether it came that way or merging left it so. It's excused if its encoded words have just one of `" ( ) [ ]` in all, and RFC 5322 still leaves something open, as in `=?utf-8?Q?12"?= <a@x>, "B" <b@x>`.

### Merging and names
- To, Cc and Bcc are merged together, and preferred in that order. Among equals the first stays. Any other header, including each Resent- header, is merged only within itself. A header that merging empties is dropped, and an emptied group stays, as `Team:;`.
- The entry that stays is kept as written, with its comments, route and place in a group, apart from its own move and a borrowed name. So `ann@new., ann@old` leaves just `ann@new.`.
- A name is the words before `<`, and not a comment or a group's name. It has *bare punctuation* if it has any of `( ) < > [ ] : ; , \ " @` outside its quoted strings and comments, even raw in an encoded word, but not encoded as `=2C` is. One without any that decodes to nothing but white space, even no-break or zero-width spaces, counts as none, and is dropped when another is borrowed.
- An entry with no name borrows from the duplicates that are merged into it: the most direct that can lend, and among equals the first. A name can't be lent if it has bare punctuation, an `@` once it's decoded, or a word that can't fit in 998 bytes. It's lent as written, from its first word to its last, and goes just before the `<`, with a space on each side. An address with no brackets gains them, and the comments around it stay outside.
- Borrowing never gets a message refused. A header borrows no names at all if it couldn't be folded with them, or if it's in doubt with or without them, even excusably, and they'd add or drop a quoted string or a comment.

### Writing
- An address header with no changes and no borrowed name is copied byte for byte, unless it has a blank line or one over 78 bytes. Any other is folded at 76, with one space between tokens. A longer word, with the spaces before it, gets a line of its own, and a space after a backslash doesn't end a word.
- A header keeps its own line ending, CRLF or LF. A last header that has none is given the first visible header's, or else CRLF.
- The list of changes gives each entry the name that it came with, and borrowing adds nothing to it. An encoded word that can't be decoded stays as written. In its names and addresses, bad bytes, control characters, line separators and direction marks become U+FFFD.

### The envelope
- An item is one address, which may have a quoted local part, a `[…]` domain, or a source route inside its brackets. One with no domain, such as `<Postmaster>`, is never moved or merged, and an empty sender or `<>` marks a bounce. Anything else, such as a name, a comment or ASCII white space outside quotes, is unreadable.
- Local parts and domains are read as a header's are, so `a..b.@x` and `"a".b@x` are accepted, and `""@x` isn't. But a `[…]` domain can't have a space or a backslash, and may have an `@` or a `<`. A source route is one or more `@domain` with commas between, and may lead to an address with no domain.
- Deliveries are in the recipients' order, and the sender plays no part in merging. An address keeps its brackets and route, and one that doesn't move comes back byte for byte.
- Addresses are given for the log as in the list of changes, with no brackets, route or needless quotes. One with no domain keeps its quotes, a bounce's sender is empty, and a refused recipient has none.

### The sample filter
- When its log is lost, it has still written the message, so its caller has to go by the exit code. With nothing to log it exits with 0, and a refused message gives 1, whatever the state of the log.
- In IN, a blank first line marks a bounce, and any other blank line is an empty recipient. The last line needs no ending. An empty IN gives 2. An unreadable address gives 1, and each is logged by its line and reason, though an unreadable sender is logged alone.
- It writes no message, and touches neither OUT nor the blind file, if it refuses the envelope or the message. It writes OUT first, and no message if that fails, so OUT only counts if it exits with 0.

# Notes

## Rules that must always hold
1. **Only real addresses change.** Text that looks like an address in a name or a comment is never rewritten.
2. **A mailbox's own rule wins.** It beats the rule for its domain, and an address with no rule stays. It covers the mailbox's tagged addresses too, ahead of their domain's rule, unless the tagged address has a rule of its own.
3. **Nobody is lost.** Everyone who was listed is still listed, at the address that the table gives, and nobody is added.
4. **A move lists nobody twice,** and the direct recipient is kept over the copied one.
5. **A blind copy is never revealed.** The visible headers, and their list of changes, are just what they would be with no Bcc, so a Bcc never lends its name to a visible entry. (A malformed Bcc refuses the whole message.)
6. **Address headers come back properly folded,** and folding never changes what they say.
7. **A move never drops or changes a tag,** unless its rule names that very address. An address with no tag goes by its own rule or its domain's, and no other.
8. **The envelope loses nobody.** Every recipient is either refused or served by exactly one delivery, at the mailbox that the table would give it in a header. Every delivery serves somebody.
9. **A move never causes two deliveries to one mailbox.**
10. **The envelope has no effect on the headers** or their changes. It names the blind recipients, so no reason for a refusal quotes an address, and the sample filter writes its addresses only to OUT.
11. **A borrowed name was written for that same mailbox,** and is never altered.
12. **Borrowing never changes who is listed,** in which header, or at what address, even for a reader that knows nothing of encoded words.
13. **Square brackets in a name never hide another recipient's address.**
14. **Merging and borrowing never turn an accepted header into one that's refused on a second pass.**

## Other rules
- The address headers are From, Sender, Reply-To, To, Cc, Bcc, their Resent- forms, Mail-Followup-To, Mail-Reply-To and Disposition-Notification-To. Any other, including Return-Path, is copied byte for byte.
- Bcc and Resent-Bcc come back in a part of their own, and so do the changes to them. The relay needs them for delivery, but mustn't send them by accident.
- Addresses match whatever their ASCII case, quoting, comments or final dot. Other letters must match exactly, so an international domain needs rules for both its Unicode and its `xn--` form.
- A tag is found however the local part is quoted, and may be just the `+`. Its owner is at the same domain, and never has a tag itself, so a rule for `bob+fax@` doesn't cover `bob+fax+2@`.
- Under its owner's rule, `keep` leaves a tagged address as written. A move to a mailbox adds the tag in its own case, with quotes if it needs them, even if the target has a `+` already: `help+42@` becomes `desk+it+42@`.
- Tags count in merging, so `ann@`, `ann+a@` and `ann+b@` are three recipients. The list of changes gives both addresses with their tags.
- A move to a domain keeps the whole local part as it's written. If two departments each have an `ann`, give one a rule of her own, or they become one mailbox.
- Moves don't chain. With rules from a to b and from b to c, an address at a goes to b.
- A move is made even if its result looks like an encoded word, as when `=?a?Q?x@bücher(?=)` becomes `=?a?Q?x@new(?=)`. A lenient reader misreads that, and this library would refuse it on a second pass.
- The table is refused if it has different rules for one source, or moves a whole domain to one mailbox, or has a carriage return inside a line.
- A name in the table is refused if it has a `*`, or a space, an invisible character, punctuation or a symbol from outside ASCII, apart from the few that some languages spell with. A local part that really has one can be quoted.
- Only the duplicates that a move causes are merged, so at least one of the entries must just have moved.
- To, Cc and Bcc are merged together, and preferred in that order. Among equals the first stays. Any other header, including each Resent- header, is merged only within itself.
- The entry that stays is kept as written, apart from its own move and a borrowed name, so `ann@new., ann@old` leaves just `ann@new.`. It keeps its own comments, route and place in a group, and any name that it has.
- If it has no name, it borrows one from the duplicates that are merged into it: the most direct that can lend, and among equals the first. A blind entry lends only to a blind one. Borrowing adds nothing to the list of changes, which gives each entry the name that it came with.
- A name is the words before `<`, and not a comment or a group's name. One that decodes to nothing but white space, even no-break or zero-width spaces, counts as none, and is dropped when another is borrowed. One that has an `@` once it's decoded isn't lent.
- Nor is a name that has any of `( ) < > [ ] : ; , \ " @` apart from its quoted strings and comments. One that's written raw in an encoded word counts, and one that's encoded, as `=2C` is, doesn't. An entry keeps such a name of its own, even if it decodes to nothing.
- A name is lent as written, from its first word to its last, with any comment between them. It goes just before the `<`, with a space on each side. An address with no brackets gains them, and the comments before and after it stay outside.
- Borrowing never gets a message refused, here or on a second pass. A name with a word that can't fit in 998 bytes isn't lent. A header borrows no names at all if it couldn't be folded with them, or if they'd add or drop a quoted string or a comment where, with them or without, an encoded word opens something that closes beyond an address.
- A header that merging empties is dropped. An emptied group stays, as `Team:;`.
- An address header with no changes and no borrowed name is copied byte for byte, unless it has a blank line or one over 78 bytes. Any other is folded at 76, with one space between tokens. A longer word, with the spaces before it, gets a line of its own, and one that can't fit in 998 bytes is refused.
- A header keeps its own line ending, CRLF or LF. A last header that has none is given the first visible header's, or else CRLF.
- These are accepted, though they're obsolete or irregular: source routes (never rewritten), empty entries, `;` between addresses, a group with no `;`, entries with no domain such as `root` (never moved or merged), an unquoted `@` in a name before `<…>` or in a group's name, and punctuation in an encoded word. An unquoted comma in a name ends the entry, so `Lee, Ann <a@x>` is two. A `<` in a group's name, or a mailbox in a source route, is refused.
- A name that could be a recipient is read as a name. `ann@old Bob <bob@x>` is Bob alone, and so is `=?a?Q?x@y,ann@old,?= <bob@x>`, so Ann isn't moved.
- A header is refused if it has an `@` or a `<` between a `[` and its `]`, in a name or a domain, even after a backslash. That leaves out brackets in a quoted string, a comment or an encoded word, and the envelope.
- A header is refused if an encoded word opens a quoted string, a comment or a `[` that by RFC 5322 closes beyond an address or its punctuation, whatever else in it never closes. Mail readers disagree on who such a header lists. The exception is a header whose encoded words have just one of `" ( ) [ ]` in all, and where RFC 5322 still leaves something open, as in `=?utf-8?Q?12"?= <a@x>, "B" <b@x>`.
- A header is also refused if what's left of it after merging would be refused for that reason.
- A line that isn't a header, including an mbox `From ` line, and a carriage return with no line feed, refuse the message. So does an address that isn't UTF-8, has an empty local part (`""@x`), or has a control character, even a quoted tab. White space in a `[…]` domain is ignored. Names and comments needn't be UTF-8, but their bytes are read as ASCII.
- In the list of changes, names are decoded from UTF-8, ASCII, Latin-1 and Windows-1252, and other encoded words stay as written. In its names and addresses, bad bytes, control characters, line separators and direction marks become U+FFFD.
- When the sample filter's log is lost, it has still written the message, so its caller has to go by the exit code. With nothing to log it exits with 0, and a refused message gives 1, whatever the state of the log.
- An envelope's local parts and domains are read as a header's are, so `a..b.@x` and `"a".b@x` are accepted, and `""@x` isn't. White space means ASCII's, and any other is an ordinary character, as in a header. A `[…]` domain can't have a space or a backslash. A source route is one or more `@domain` with commas between, and may lead to an address with no domain.
- In the envelope, as in a header, a half of a moved address keeps its spelling only if the table gives the very same text for it. With `move bob@old robert@old`, `bob@OLD` becomes `robert@old`.
- An envelope's addresses are given for the log as in the list of changes: with no brackets, route or needless quotes, and with U+FFFD for what isn't safe. One with no domain keeps its quotes, a bounce's sender is empty, and a refused recipient has none.
- In the sample filter's IN, a blank first line marks a bounce, and any other blank line is an empty recipient. The last line needs no ending. Every unreadable recipient is logged, unless the sender is unreadable too.
- The sample filter touches neither OUT nor the blind file if it refuses the envelope or the message. It writes OUT first, so OUT only counts if it exits with 0.

# Reviews

## 2027-01-08, at 9a5c68a
Everything went through the built sample filter, with examples/moves.txt unless it says otherwise.

**Tried, with nothing wrong:**
- 8,000 well-formed messages built from a known answer, with ties, tags, groups, comments, folds, blank names, names with an `@`, and Bcc. Each also came through a second pass unchanged.
- 60,000 messages made of scraps of punctuation. None crashed it.
- Lent names on each side of the 998-byte limit, and an envelope with routes, quotes and tags, written over its own IN.
- Up to 400,000 entries or headers, and 200,000 rules, ties, groups, hops, nested comments and encoded words. Time grew in step, to about 3 s.

### Bugs
**1. One unclosed bracket or quote lets through a header whose addresses are in doubt.**

    To: =?a?Q?"?=, ann@old.example, =?a?Q?"?= <cy@x>, =?a?Q?(?= <di@x>
    Cc: ann@new.example

It should be refused, as it is without its last entry. NOTES.md says so of any header in which an encoded word opens a quoted string that closes beyond an address. The program accepts it, rewrites the `ann@old.example` between the quotes, and drops the Cc as a duplicate. Python's `getaddresses` and Go's `net/mail` both find Ann in the input's Cc, and nowhere in the result.

Borrowing can make such a header out of a sound one:

    To: robert@new.example, zed@x, ann@new.example, eve@new.example
    Cc: =?utf-8?Q?Bob_:(?= <bob@old.example>, =?utf-8?Q?Eve_:(?= <eve@sales.old.example>
    Cc: =?utf-8?Q?Ann_:)?= <ann@old.example>

To should borrow nothing, by NOTES.md, since Bob's `(` would close at Ann's `)`, beyond two addresses. That's what happens without Eve. The program lends all three names, and `getaddresses` then finds only Ann in To, where it found four people.

Merging can also leave a result that the program itself refuses:

    To: robert@new.example
    Cc: =?utf-8?Q?12"?= <a@x>, zed@x, =?utf-8?Q?7"?= <c@x>, =?utf-8?Q?10"?= <bob@old.example>

It should be refused, since the first quote closes beyond two addresses. The program exits with 0, and exits with 1 when it's given its own output.

All three need encoded words with raw punctuation, which RFC 2047 forbids in a name but this library accepts.

**2. An empty or all-space name counts as a name, if it's encoded in another character set.** This is minor.

    To: =?gb2312?B??= <robert@new.example>
    Cc: Bob Ng <bob@old.example>

It should give `To: Bob Ng <robert@new.example>`, as `=?utf-8?B??=` does. The ticket says that a name that reads as empty or all spaces counts as none, and this one is empty in any character set. The program leaves To as it was and drops the Cc, so Bob's name is lost. Such a name is also lent ahead of a real one: `To: robert@new.example` with `Cc: =?gb2312?B??= <bob@old.example>, Bob Ng <bob@old.example>` gives `To: =?gb2312?B??= <robert@new.example>`. `=?iso-8859-2?Q?_?=` does the same in both cases.

### For the owner to decide
NOTES.md or README.md allows each of these, but each could hurt a user.
- **A lent name can spoil a sound To for other readers.** `To: robert@new.example, zed@else.example` with `Cc: =?utf-8?Q?Sad_:(?= <bob@old.example>` gives a To in which Go and `getaddresses` find nobody. That's an open question in NOTES.md. A comma does harm too, and is likelier: after `=?utf-8?Q?Ng,_Bob?=` is lent, Go refuses To, and `getaddresses` finds an extra recipient, `=?utf-8?Q?Ng`. Python's newer parser reads both correctly.
- **The old address is lent as a name if its character set isn't decoded.** `=?iso-8859-15?Q?bob=40old.example?=` is lent, even ahead of a later `Bob Ng`. That's the other open question. It also covers ISO-8859-2, GB2312, and other labels for the sets that are decoded, such as `Cp1252`, `ascii` and `ISO_8859-1`.
- **A missing comma hides a recipient, with no warning.** `To: ann@old.example Bob <bob@old.example>` moves only Bob. Python's newer parser takes Ann for the only recipient, at her old address.
- **Two people can become one.** With rules that move both `sales.old.example` and `hr.old.example` to `new.example`, `To: ann@sales.old.example` and `Cc: Ann HR <ann@hr.old.example>` give `To: Ann HR <ann@new.example>`. One Ann is dropped, and the other now has her name.
- **An unquoted comma lends half a name.** `To: robert@new.example` with `Cc: Ng, Bob <bob@old.example>` gives `To: Bob <robert@new.example>` and `Cc: Ng`.
- **A target with its domain left off is taken for a domain.** The rule `move bob@old.example robert` is accepted, and sends Bob to `bob@robert`.
- **A move can list someone in both Resent-To and Resent-Cc,** as `Resent-To: bob@old.example` with `Resent-Cc: robert@new.example` does.

## 2027-01-08, second review, at cd6cef8
This looked where the first didn't: at tables, the envelope, the C interface, memory, and names that aren't UTF-8. The code hasn't changed, so the first review's bugs are still open. The inputs use examples/moves.txt unless they say otherwise.

**Tried, with nothing wrong:**
- 6,000 random tables with chains, exceptions, tags and quoted local parts. Each gave the known answer both in an envelope and in a header, drawn from the 13 visible ones.
- 50,000 damaged tables, messages and envelopes from C, on each of 8 threads with 96 KB stacks. The threads agreed, and so did `build` and `release`. Valgrind found no leak, bad access or race in shorter runs.
- 558 memory limits under `readdress_TRY`. Each call stopped cleanly or gave the same answer as with no limit.
- 32 hostile shapes of header and envelope, at 1 and 4 MB. Time grew about in step, to 2 s. The worst header took 276 bytes for each of its own, near README.md's "some 250".

### Bugs
**3. A `[` in one name and a `]` in a later one delete the recipients between them.**

    To: robert@new.example
    Cc: Mary [Sales <mary@else.example>, zed@else.example, Bob [HR] <bob@old.example>

It should be refused, as it is without `[HR]`, or else Mary and Zed should stay in Cc. README.md says that a header whose addresses are in doubt fails the call, and NOTES.md that nobody is lost. Neither gives `[…]` in a name as a way to hide commas and addresses. The program exits with 0 and gives just `To: robert@new.example`. The one change is Bob's, with the other two inside his name. Both of Python's parsers find Zed in the input, and Go refuses it.

It needs no typing mistake. NOTES.md says that names may be in any character set, and in Shift_JIS the second byte of `ー` is `[`, and that of `望` is `]`. With this in Shift_JIS, Mary and Zed are deleted in the same way, though they stay if it's in UTF-8 or EUC-JP, or if the names are quoted:

    To: robert@new.example
    Cc: マリー <mary@else.example>, zed@else.example, 望月 <bob@old.example>

The same happens in Bcc, where the blind part then has no header. With no merge, a move is missed instead: `To: Ann [Sales <ann@old.example>, Zed [HR] <zed@else.example>` comes back unchanged. Unlike bug 1, none of these has an encoded word.

**4. Some names in Shift_JIS or Big5 get their message refused, or aren't lent.** This is minor, and the fault may be in NOTES.md's "any character set".

`To: "許功蓋" <bob@old.example>` in Big5 should be accepted by that rule, and Bob moved. It's refused for an unclosed quotation mark, as is `"山田 能"` in Shift_JIS. Both end in a byte that's `\` in ASCII. And `To: robert@new.example` with `Cc: "山田　太郎" <bob@old.example>` in Shift_JIS should lend the name, which has no `@`. The program drops it. The second byte of its wide space is `@` in ASCII.

### For the owner to decide
- **Following README.md's advice on memory can abort the relay.** Take its first C example, and put the call inside `readdress_TRY` with a limit, as it suggests. The first good message then aborts at `readdress_drop_Rewritten`, with `free(): invalid pointer`. It works if the drop is inside `readdress_TRY` too, with the same heap. That's Stet's rule, but README.md doesn't give it, and hosts/c/api_test.c shows only a call that runs out.
- **A missing comma can delete a recipient,** and not just hide one as the first review found. `To: robert@new.example` with `Cc: mary@else.example Bob <bob@old.example>` gives no Cc.
- **A good recipient can be merged into a bad spelling.** The envelope `<robert@new.example.>`, `<bob@old.example>` has one delivery, `<robert@new.example.>`. SMTP doesn't allow that dot, so a server that refuses it loses Bob's copy too. The first one's source route is kept for both in the same way.
- **An exception is missed if the address looks the same but isn't.** With `keep zoë@sales.old.example`, both `ZOË@` and a `zoë@` with a combining accent move to `new.example`. So does Dee, if a no-break space is pasted before her address in a header.
- **`keep dee` is taken for a domain,** so the table is accepted and Dee moves. A table that's cut short is accepted too: `move sales.old.example new` sends Sales to `@new`.
- **An encoded word with a raw space is read as plain words.** `Cc: =?utf-8?Q?Ng, Bob?= <bob@old.example>` lends `Bob?=` and leaves `Cc: =?utf-8?Q?Ng`. In `=?utf-8?Q?Zed for <bob@old.example>, HR?= <zed@else.example>`, Bob's address is rewritten. Python's newer parser reads each as one name, and Go doesn't.
- **A name can be lent that shows nothing, or shows the old address.** One that's only a direction mark is lent, and so is `Bob (bob@old.example) Ng`.
- **The sample filter loses the envelope if OUT is also the blind file,** and exits with 0.

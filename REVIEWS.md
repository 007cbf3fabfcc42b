# Reviews

## 2027-01-08, at 9a5c68a
Everything went through the built sample filter, with examples/moves.txt unless it says otherwise.

**Tried, with nothing wrong:**
- 8,000 well-formed messages built from a known answer, with ties, tags, groups, comments, folds, blank names, names with an `@`, and Bcc. Each also came through a second pass unchanged.
- 60,000 messages made of scraps of punctuation. None crashed it.
- Lent names on each side of the 998-byte limit, and an envelope with routes, quotes and tags, written over its own IN.
- Up to 400,000 entries or headers, and 200,000 rules, ties, groups, hops, nested comments and encoded words. Time grew in step, to about 3 s.

### Bugs
**1. One unclosed bracket or quote lets through a header whose addresses are in doubt.**

    To: =?a?Q?"?=, ann@old.example, =?a?Q?"?= <cy@x>, =?a?Q?(?= <di@x>
    Cc: ann@new.example

It should be refused, as it is without its last entry. NOTES.md says so of any header in which an encoded word opens a quoted string that closes beyond an address. The program accepts it, rewrites the `ann@old.example` between the quotes, and drops the Cc as a duplicate. Python's `getaddresses` and Go's `net/mail` both find Ann in the input's Cc, and nowhere in the result.

Borrowing can make such a header out of a sound one:

    To: robert@new.example, zed@x, ann@new.example, eve@new.example
    Cc: =?utf-8?Q?Bob_:(?= <bob@old.example>, =?utf-8?Q?Eve_:(?= <eve@sales.old.example>
    Cc: =?utf-8?Q?Ann_:)?= <ann@old.example>

To should borrow nothing, by NOTES.md, since Bob's `(` would close at Ann's `)`, beyond two addresses. That's what happens without Eve. The program lends all three names, and `getaddresses` then finds only Ann in To, where it found four people.

Merging can also leave a result that the program itself refuses:

    To: robert@new.example
    Cc: =?utf-8?Q?12"?= <a@x>, zed@x, =?utf-8?Q?7"?= <c@x>, =?utf-8?Q?10"?= <bob@old.example>

It should be refused, since the first quote closes beyond two addresses. The program exits with 0, and exits with 1 when it's given its own output.

All three need encoded words with raw punctuation, which RFC 2047 forbids in a name but this library accepts.

**2. An empty or all-space name counts as a name, if it's encoded in another character set.** This is minor.

    To: =?gb2312?B??= <robert@new.example>
    Cc: Bob Ng <bob@old.example>

It should give `To: Bob Ng <robert@new.example>`, as `=?utf-8?B??=` does. The ticket says that a name that reads as empty or all spaces counts as none, and this one is empty in any character set. The program leaves To as it was and drops the Cc, so Bob's name is lost. Such a name is also lent ahead of a real one: `To: robert@new.example` with `Cc: =?gb2312?B??= <bob@old.example>, Bob Ng <bob@old.example>` gives `To: =?gb2312?B??= <robert@new.example>`. `=?iso-8859-2?Q?_?=` does the same in both cases.

### For the owner to decide
NOTES.md or README.md allows each of these, but each could hurt a user.
- **A lent name can spoil a sound To for other readers.** `To: robert@new.example, zed@else.example` with `Cc: =?utf-8?Q?Sad_:(?= <bob@old.example>` gives a To in which Go and `getaddresses` find nobody. That's an open question in NOTES.md. A comma does harm too, and is likelier: after `=?utf-8?Q?Ng,_Bob?=` is lent, Go refuses To, and `getaddresses` finds an extra recipient, `=?utf-8?Q?Ng`. Python's newer parser reads both correctly.
- **The old address is lent as a name if its character set isn't decoded.** `=?iso-8859-15?Q?bob=40old.example?=` is lent, even ahead of a later `Bob Ng`. That's the other open question. It also covers ISO-8859-2, GB2312, and other labels for the sets that are decoded, such as `Cp1252`, `ascii` and `ISO_8859-1`.
- **A missing comma hides a recipient, with no warning.** `To: ann@old.example Bob <bob@old.example>` moves only Bob. Python's newer parser takes Ann for the only recipient, at her old address.
- **Two people can become one.** With rules that move both `sales.old.example` and `hr.old.example` to `new.example`, `To: ann@sales.old.example` and `Cc: Ann HR <ann@hr.old.example>` give `To: Ann HR <ann@new.example>`. One Ann is dropped, and the other now has her name.
- **An unquoted comma lends half a name.** `To: robert@new.example` with `Cc: Ng, Bob <bob@old.example>` gives `To: Bob <robert@new.example>` and `Cc: Ng`.
- **A target with its domain left off is taken for a domain.** The rule `move bob@old.example robert` is accepted, and sends Bob to `bob@robert`.
- **A move can list someone in both Resent-To and Resent-Cc,** as `Resent-To: bob@old.example` with `Resent-Cc: robert@new.example` does.

# Reviews

## 2027-01-09, of 55bf243
Three bugs, all at the largest sizes. I saw no wrong label, note, verdict or `update`, no leak, no
panic and no lost data. Times are of `stet build`'s program on 4 cores.

**Tried.** A Python model of the rules in README.md and NOTES.md agreed with the server on 900
random releases, 1,500 samples and 1,500 documents, with missing characters, ligatures, CR LF, byte
order marks and keeps. I also tried odd JSON, numbers, queries, cursors and account names; strangers
and the foundry on another's sample; repeated writes; racing releases and saves at the quota;
killing the server; a full server; the largest drafts, texts and lists; and crowds.

Below, G is 4,000 glyphs, each 500 wide in an em of 1,000: U+0020 to U+007E, and 3,905 from U+0100
on. "Grouped" means that glyph i is in group i mod 50 on both sides, and that all 2,500 pairs of
groups are kerned by one amount.

### Bugs, worst first
1. **Customers who list their samples can make a release fail.**
   - Input: a font has a space and `a` in revision 1, and revision 2 only adds `x`. Ten customers
     each save 200 samples on revision 1, whose text is 250,000 line breaks. Each then keeps 8 calls
     of `GET /samples?limit=200` going. A few seconds in, the foundry releases a draft of another
     font, G grouped, that changes the amount by 1.
   - Right: 201 within seconds. README.md says that a release takes a second or two, and gets
     through a crowd of customers. Anyone can join, and these keep to every limit. Alone it takes
     1.4 s, and it takes about 2 s while the same crowd asks for impact lists.
   - Seen: in 8 tries with 10 or 20 such customers, three releases got 503 `unavailable` after 30 s,
     and weren't made. One took 29 s, and four took 4 to 5 s. Some of the crowd's own lists got 504.
     With prose for text none failed, but one took 19 s behind only five customers.
2. **A full impact list can work for a minute and then fail.**
   - Input: G grouped, with the amount 0 in revision 1 and 40 in revision 2. Both have 14 ligatures
     (`fi`, `fl`, `Th` and so on), and kern each glyph by -3 against the 100 from U+0105 on. Ann
     saves 200 samples, each 250,000 bytes of English, at size 10 on a line of 300. She asks for
     `GET /fonts/:font/revisions/2/impact?limit=200`, and asks again 20 s later.
   - Right: both get the list. All of it is within README.md's limits, where a comparison takes
     about 0.1 s. NOTES.md has a request fail only if it gets no turn in 40 s, and the second gets
     one.
   - Seen: one comparison takes 0.3 s, the first list 50 to 55 s, and the second gets 504 after
     60 s. A single request to an idle server also got 504, with group names of 62 characters, 376
     two-letter ligatures, and random ASCII on a line of 30. Pages of 50 work, at about 14 s each.
3. **A draft that's within the limits is refused.**
   - Input: `POST /fonts/:font/drafts` with G, no groups, and each glyph kerned by -5 against the
     first 257. As compact UTF-8, that's 7,920,099 bytes.
   - Right: 201, since README.md allows "4,000 glyphs in a draft of up to 8 MB".
   - Seen: 413 `over_memory` on an idle server. So does a draft of 7.5 MB that kerns each by 1
     against 280. One of 7.8 MB that kerns each by -10 against 225 is accepted.

### For the owner to decide
I tried each of these. They look deliberate, or come from the server library, but could hurt a user.
- **`layout_stays` doesn't say which revision it speaks of.** Ann reads it, the foundry then
  releases a wider `o`, and the latest revision, which she was told to adopt unseen, adds a page.
- **A `layout_safe` revision can add a page,** if it adds a character that the text already uses:
  "oo ox" at size 10 on a line of 22.5, when `x` arrives at 600. `update` is then `compare_first`,
  which departs from the ticket (NOTES.md's open question), and seems right to me. The public label
  still says safe.
- **Guesses at the join code aren't limited.** 3,000 wrong ones were answered in 2.5 s.
- **A removed customer's text stays in the data folder for a while, unencrypted.** It was there 20 s
  after the removal, and gone after a restart. The store may keep it for a day.
- **On a small server that's full, large comparisons fail too,** and not just new samples. With
  `STET_MEMORY` at 300M or 1G, comparing 240,000 bytes got 503. At 4G it worked. Without a join
  code, strangers can fill a server.
- **A foundry account whose password is stolen or lost can't be shut out.** A second foundry account
  gets 403 when it removes or demotes the first, and no route changes a password.
- **A query name that's wrong is ignored.** A document's comparison with `?revision=1`, or a
  sample's with `?to=`, is made against the latest. Only the reply's `revisions` shows it.

## 2027-01-09, of 197067c: a second look
No new bug. The code is as it was above, so those three are still open. I didn't run them again.

**Tried,** on `stet build`'s program on 4 cores:
- **The data folder.** Data from the builds of 676aa5e and d1e03e2 opens, with the right `update`,
  and those builds refuse data that has documents. A journal that's cut short, changed or missing is
  refused, except that after a kill a cut in its last write is logged and that write is dropped. I
  also tried a link, a second server, moving the folder while in use, and a limit on a file's size.
- **Restarts.** Cursors and the order of notes outlast one, and a full server starts again. A
  release that's interrupted and retried is made once. Killing the server just after a removal
  leaves none of that account's samples in memory.
- **Accounts.** Each of 1,611 accounts with an odd name could be removed. A repeated
  `Idempotency-Key` gives nothing to a dismissed designer or a name's next owner. The join code held
  in forms too. Removing an account makes room on a server that's full of documents.
- **Several cores.** 4,308 reads, each just after a release, an adoption, a change of role or a
  removal, were up to date. Of two foundry accounts that left at once, one stayed, 60 times in 60.
- **Size and load.** Glyph names of 63 characters, 770,000 substitutions, 7 large drafts at once,
  200 large specimens, documents of about 250,000 pages, and 1,000 revisions of each of 8 fonts. A
  release got through within 4 s while crowds downloaded spacing, read, edited or adopted documents,
  logged in, or filled all three queues at once.

### For the owner to decide
I tried each of these. They look deliberate, or come from the server library, but could hurt a user.
- **Text without spaces, such as Japanese, is told that its breaks hold.** The text is
  `今年度の業績は好調でした。` 200 times, at size 10 on a line of 300, and each of its glyphs goes from
  1,000 units wide to 1,100. At 30 characters to a line and then 27, that's 87 lines and then 97.
  As a sample or a document it gets `same_breaks`, with 1 line and 1 page on each side, and
  `estimated` is false. The plain typesetter takes it for one word, as NOTES.md says, but no reply
  shows that a line overflows on both sides.
- **A draft's specimens don't say which version or base they were set in,** as its notes do. So the
  foundry can't tell from them whether the version that it releases is the one that it saw. A draft
  that has fallen behind still gets `unchanged`, though it would undo the latest revision's wider
  `o`.
- **The smallest impact list waits behind the largest.** One sample of "oo oo" takes under 0.01 s
  alone, and 32 s while 20 customers each ask about 200 full samples. It got 503 `busy` behind 12
  who also asked for notes and comparisons in G grouped.
- **Of two edits to a sample, the later silently replaces the earlier.** A sample has no version, as
  a draft has, and `If-Match` is ignored. That matters where colleagues share an account.
- **A guesser at the foundry's address can keep it from logging in,** even with a join code set.
  During about 2 wrong guesses a second, the right password got 429 in 4 tries of 5. README.md
  doesn't mention `STET_BEHIND_PROXY`, without which all callers behind a proxy share an address.
- **If a customer has the new `FOUNDRY_NAME`, the restart adds no foundry account.** The server
  starts as usual, and only its log says so.

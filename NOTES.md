# Notes

## Open questions about the spec
None.

## Rules that must always hold
1. A revision is labeled layout-safe only if existing widths, substitutions and effective pair
   adjustments are unchanged, so adopting it never moves text that the revision before it covered.
2. The notes list every real spacing change and nothing else. Regrouping letters without changing
   their spacing produces no note.
3. My samples and documents are never shown to anyone else, or changed by them, except that they go
   if the foundry removes my whole account. Even then, it doesn't learn whether I had any.
4. I'm never told that my layout stays as it is when an update would move its lines.
5. A released revision and its label never change, and my sample stays on its revision until I
   adopt another.
6. Only the foundry releases, and what it releases is the version of the draft that it reviewed.
7. With a join code set, nobody joins without it. The code is never logged or shown.
8. Only the foundry removes someone else's account, and no request lets a foundry account remove one
   that was added after it.
9. No request, or race of requests, leaves a server that had a foundry account without one.
10. I'm never given a verdict that rests on a guessed width without being told so.
11. Every line of a document is on exactly one page, in order, and no page is overfull.
12. A page that isn't in `changed_pages` has exactly the same lines afterward.
13. My document's revisions change only when I adopt, all together or not at all.
14. `update` is `none` exactly when there's no later revision to adopt.
15. `update` is up to date as soon as a release, an adoption or an edit has been answered.
16. I'm never told `same_breaks` about text that has an overflowing line.
17. After `layout_stays`, adopting the revisions that the same reply named moves nothing in that
    layout, whatever has been released since.

## Other rules that a user would notice
- One server is one foundry. Its staff share all fonts, drafts and specimens, and can't see
  customers' samples or documents either.
- A join code's length is counted in characters, and nothing is trimmed from it. A `code` that isn't
  text counts as missing. The code is checked before the name and the password.
- Wrong join codes aren't limited.
- Someone whose name has an `@` can't be a designer (404), but is listed and can be removed.
- A font's name is public as soon as it's created. Neither the font nor its em can change, and a
  revision can't be withdrawn. To undo one, release the earlier spacing again.
- A revision that only adds characters is layout-safe. The label speaks only for text that the
  revision before it covered, so a customer's own comparison never relies on it.
- A fraction of a font unit is refused, and never rounded.
- Lines break as the plain typesetter in README.md breaks them. It neither hyphenates nor justifies.
- A new ligature of existing letters is a spacing change, and so is renaming a ligature's glyph or
  changing a glyph that nothing uses. A new glyph, its kerning, and a ligature with a new letter in
  it aren't. The pairs of a removed glyph get no notes of their own.
- A draft is refused if it names a glyph or a group that it doesn't define, has an empty group, or
  puts a glyph in two groups on one side. A substitution joins 2 to 8 characters, with no spaces.
- A draft can be saved or released only while its `base` is the latest revision (409 `wrong_base`),
  and only at the version that the caller names (409 `draft_changed`). Releasing it removes it.
- Each sample or document adopts revisions by itself, and may go back to earlier ones.
- Text isn't normalized, so a tab or a combining accent needs its own glyph. A missing character is
  taken to be half an em wide, rounded down to a whole unit, so any lines and pages that are shown
  for it are estimates.
- A paragraph ends at LF or CR LF, and the last one's ending is optional. A byte order mark at the
  start of a text is dropped.
- Spaces at the end of a line take no room, and those at the start of a paragraph do. A word that's
  too long overflows its line, and a blank paragraph is one line. A line never ends inside a
  ligature, even one that has a hyphen.
- Only U+0020 is a space, and only `-` is a hyphen. A line may end after a run of hyphens, as in
  `--verbose`, but not after a single one that starts a word, as in `-5`.
- A block's text may be empty, and is then one blank paragraph. A sample's can't be.
- A style applies to each paragraph of its block, so in a `new_page` block each one starts a page.
  The end of a document always ends a page, even after a `keep_with_next` paragraph.
- A document's lengths have two decimal places and are at most 100,000, as a sample's are. A style
  is checked even if no block uses it, and a font is compared even if no style uses it.
- A request about a document that earns both a 400 and a 404 for a font or a revision gets the 400.
- `update` is `layout_stays` when every revision after the adopted one is labeled layout-safe, in
  every font that's behind, and none adds a character of the text that's set in that font. One that
  the font still lacks doesn't count, since nothing moves whatever its width is.
- A later `may_move_text` revision makes `update` `compare_first` even if another undoes it, the
  text doesn't use what changed, or no style uses the font. Drafts and the adopted revision don't
  count.
- Lists of samples and documents stay much quicker than an impact list. They may wait behind each
  other, but not behind comparisons or impact lists.
- An impact list has samples and documents together, in the order that they were saved.
- Customers take turns at a revision's notes, at a comparison, at an impact list and at a list of
  samples or documents, one of each at a time. A request that gets no turn in 40 s fails with 503
  `busy`, and one that gets its turn is answered. A release never waits for a turn, and takes under
  10 s behind a crowd of lists.
- Accounts are listed in the order that they joined. A name in a path matches in any case.
- The last foundry account gets its 409 before it's asked for a password.
- Which foundry account came first doesn't depend on the clock. Those from builds that didn't number
  them count as the earliest, and among themselves go by the list of accounts, which does.
- Removing an account doesn't ban anyone. Whoever has the join code can join again.

# Notes

## Open questions about the spec
None.

## Rules that must always hold
1. A revision is labeled layout-safe only if existing widths, substitutions and effective pair
   adjustments are unchanged, so adopting it never moves text that the revision before it covered.
2. The notes list every real spacing change and nothing else. Regrouping letters without changing
   their spacing produces no note.
3. Only the foundry releases, and what it releases is the version of the draft that it reviewed. A
   released revision and its label never change.
4. My samples and documents are never shown to anyone else, or changed by them, except that they go
   if the foundry removes my whole account. Even then, it doesn't learn whether I had any.
5. My sample or document stays on its revisions until I adopt others, and a document's fonts then
   move all together or not at all.
6. I'm never told that my layout stays as it is when an update would move its lines. So after
   `layout_stays`, adopting the revisions that the same reply named moves nothing, whatever has been
   released since.
7. I'm never given a verdict that rests on a guessed width without being told so, and never told
   `same_breaks` about text that has an overflowing line.
8. `update` is `none` exactly when there's no later revision to adopt. It's up to date as soon as a
   release, an adoption or an edit has been answered.
9. Every line of a document is on exactly one page, in order, and no page is overfull. A page that
   isn't in `changed_pages` has exactly the same lines afterward.
10. With a join code set, nobody joins without it. The code is never logged or shown.
11. Only the foundry removes someone else's account, and no request lets a foundry account remove
    one that was added after it. No request, or race of requests, leaves a server that had a foundry
    account without one.

## Other rules that a user would notice

### Accounts
- One server is one foundry, whose staff share all fonts, drafts and specimens.
- A join code's length is counted in characters, and nothing is trimmed from it. A `code` that isn't
  text counts as missing. The code is checked before the name and the password.
- Accounts are listed in the order that they joined. A name in a path matches in any case.
- Someone whose name has an `@` can't be a designer (404), but is listed and can be removed.
- Removing an account doesn't ban anyone. Whoever has the join code can join again.
- The last foundry account gets its 409 before it's asked for a password.
- Which foundry account came first doesn't depend on the clock. Those from builds that didn't number
  them count as the earliest, and among themselves go by the list of accounts, which does.

### Fonts, drafts and notes
- A font's name is public as soon as it's created. Neither the font nor its em can change, and a
  revision can't be withdrawn. To undo one, release the earlier spacing again.
- A draft is refused if it has a fraction of a font unit, names a glyph or a group that it doesn't
  define, has an empty group, or puts a glyph in two groups on one side. A substitution joins 2 to 8
  characters, with no spaces.
- A draft can be saved or released only while its `base` is the latest revision (409 `wrong_base`),
  and only at the version that the caller names (409 `draft_changed`). Releasing it removes it.
- A new ligature of existing letters is a spacing change, and so is renaming a ligature's glyph or
  changing a glyph that nothing uses. A new glyph, its kerning, and a ligature with a new letter in
  it aren't. The pairs of a removed glyph get no notes of their own.

### Setting text
- Text isn't normalized, so a tab or a combining accent needs its own glyph. A missing character's
  half an em is rounded down to a whole unit.
- A paragraph ends at LF or CR LF, and the last one's ending is optional. A byte order mark at the
  start of a text is dropped.
- Text is neither hyphenated nor justified. Spaces at the end of a line take no room, and those at
  the start of a paragraph do. A blank paragraph is one line. A line never ends inside a ligature,
  even one that has a hyphen.
- Only U+0020 is a space, and only `-` is a hyphen. A line may end after a run of hyphens, as in
  `--verbose`, but not after a single one that starts a word, as in `-5`.

### Samples and documents
- Each sample or document adopts revisions by itself, and may go back to earlier ones.
- A block's text may be empty, and is then one blank paragraph. A sample's can't be.
- A style applies to each paragraph of its block, so in a `new_page` block each one starts a page.
  The end of a document always ends a page, even after a `keep_with_next` paragraph.
- Lengths have two decimal places and are at most 100,000. A style is checked even if no block uses
  it, and a font is compared even if no style uses it.
- A request about a document that earns both a 400 and a 404 for a font or a revision gets the 400.
- A later `may_move_text` revision makes `update` `compare_first` even if another undoes it, the
  text doesn't use what changed, or no style uses the font. Drafts and the adopted revision's own
  label don't count, and nor does a character that the font still lacks.
- An impact list has samples and documents together, in the order that they were saved.

### Load
- Customers take turns at a revision's notes, at a comparison, at an impact list and at a list of
  samples or documents, one of each at a time. A request that gets no turn in 40 s fails with 503
  `busy`, and one that gets its turn is answered.
- A list of samples or documents is much quicker than an impact list. It may wait behind other such
  lists, but not behind comparisons or impact lists.
- A release never waits for a turn, and takes under 10 s behind a crowd of lists.

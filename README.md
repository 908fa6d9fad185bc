# Font updates that move text

A tiny change to a font's spacing can add a page to a customer's annual report. This HTTP service
lets a type foundry publish revisions of its fonts with notes on what really changed, and shows each
customer whether an update would move the text in their saved layouts.

Designers draft a font's widths, substitutions and kerning. The foundry releases a draft as a
revision, with a label that the service works out. Customers save private samples and documents,
compare them in the new revision, and adopt it when they're ready.

- [Trying it](#trying-it)
- [Calling the service](#calling-the-service)
- [For customers](#for-customers)
- [For designers and the foundry](#for-designers-and-the-foundry)
- [Running a server](#running-a-server)
- [What's proved, and what's tested](#whats-proved-and-whats-tested)

## Trying it

Build the server, and start it with a name and a password for the foundry's account:

    stet build
    FOUNDRY_NAME=foundry FOUNDRY_PASSWORD='a long password' tmp/main

Then run this in another shell, which needs curl and Python. The foundry releases a font, and Ann
saves a report in it. The next revision has an `o` that's one unit wider. Ann sees that it would add
a page, and adopts the revision that she was told about.

```sh
api=127.0.0.1:8080
field() { python3 -c "import json, sys; print(json.load(sys.stdin)['$1'])"; }
foundry=$(curl -s $api/login --json '{"name":"foundry","password":"a long password"}' | field token)
ann=$(curl -s $api/join --json '{"name":"ann","password":"another password"}' | field token)
as() { token=$1 route=$2; shift 2; curl -s -w '\n' -H "Authorization: Bearer $token" "$api$route" "$@"; }

font=$(as $foundry /fonts --json '{"name":"Ledger","units_per_em":1000}' | field id)
release() {  # the revision that it's based on, and the width of o
  draft=$(as $foundry /fonts/$font/drafts --json '{"base":'$1',"summary":"Spacing","spacing":{
    "widths": {" ":250, "A":600, "Á":600, "V":600, "f":300, "i":250, "f_i":520, "o":'$2'},
    "substitutions": {"fi":"f_i"},
    "left_groups": {"@A":["A","Á"]},
    "right_groups": {"@V":["V"]},
    "kerning": {"@A":{"@V":-80}, "Á":{"V":-60}}}}' | field id)
  as $foundry /fonts/$font/drafts/$draft/release --json '{"version":1}'
}

release 0 500  # "label":"first"
sample=$(as $ann /samples --json '{"name":"Report","font":"'$font'","revision":1,
  "layout":{"text":"AV fi\noo oo","size":10,"line_width":22.5,"lines_per_page":2}}' | field id)
release 1 501  # "label":"may_move_text"

told=$(as $ann /samples/$sample)
printf '%s\n' "$told"  # "update":"compare_first","latest_revision":2
latest=$(printf '%s' "$told" | field latest_revision)
as $ann /fonts/$font/revisions/$latest/notes  # "glyph":"o","before":500,"after":501
as $ann "/samples/$sample/comparison?revision=$latest"  # "verdict":"page_count_changes"
as $ann /samples/$sample/revision -X PUT --json '{"revision":'$latest'}'
as $ann /samples/$sample  # "revision":2,"update":"none"
```

## Calling the service

Requests and replies are JSON. Joining or logging in returns a `token`, which you send as
`Authorization: Bearer TOKEN`. Everyone joins as a customer, and the foundry makes some of them
designers.

| Who | Route | Body or query |
|-|-|-|
| Anyone | `POST /join` | `name`, `password`, and `code` if there's a join code |
| | `POST /login` | `name`, `password` |
| | `GET /fonts`, `/fonts/:font`, `/fonts/:font/revisions`, `/healthz` | |
| Signed in | `GET /fonts/:font/revisions/:number`, with its spacing | |
| | `GET /fonts/:font/revisions/:number/notes` | `?since=` a revision (the one before), `offset`, `limit` |
| | `POST /logout`, `DELETE /me` | |

In these tables, a value in parentheses is the default. An error has `error` and `message`. A write
that repeats an `Idempotency-Key` header is done once. A query name that a route doesn't know is
ignored, so a misspelled one gets the default, and not an error.

A list has `items` and `next`, and takes `?limit=` and `?from=`, which is the last page's `next`. A
page may have fewer items than `limit`, so **only `next` tells whether there's more.**

**A revision's notes** are of three kinds: `glyph` (a width changed, or the glyph was removed),
`substitution` and `pair`. A revision with none is labeled `layout_safe`, and one with any is
`may_move_text`. A font's first is labeled `first`. **A `layout_safe` revision may add characters,
and text that already used those characters can move,** even onto another page. A comparison shows
whether it does.

## For customers

A sample is some text in one font at one size. A document has several fonts and styles. Nobody else
can see yours, not even the foundry, and each stays on its revisions until you adopt others.

| Route | Body or query |
|-|-|
| `POST /samples` | `name`, `font`, `revision`, `layout` |
| `GET /samples`, and `GET` or `DELETE /samples/:id` | |
| `PUT /samples/:id` | `name`, `layout` |
| `GET /samples/:id/comparison` | `?revision=` (the latest) |
| `PUT /samples/:id/revision`, to adopt one | `revision` |
| `POST /documents` | `name`, `fonts`, `layout` |
| `GET /documents`, and `GET` or `DELETE /documents/:id` | |
| `PUT /documents/:id` | `name`, `layout` |
| `GET /documents/:id/comparison` | `?to=FONT:2,FONT:3` (every font's latest) |
| `PUT /documents/:id/revisions`, to adopt some | `fonts` |
| `GET /fonts/:font/revisions/:number/impact`, a verdict on each of your samples and documents | |

You can have up to 200 samples and documents together, each with 250,000 bytes of text, and 8
requests open at once. Of two edits to a sample or a document, the later replaces the earlier, with
no warning.

### Samples

A sample's `layout` has `text`, `size`, `line_width` and `lines_per_page`. The lengths are in
points, and each line of `text` is a paragraph. Text is set from left to right, with the longest
substitution at each point. Each line takes as many words as fit, and may end after a space or after
a hyphen inside a word. So **text without spaces, such as Japanese, is set as one word,** which
overflows if it's longer than a line. A character that the font lacks is guessed to be half an em
wide, so the lines and pages that are shown for it are estimates.

A comparison has the counts of `lines`, `overflowing_lines` and `pages`, each `before` and `after`.
It also has any characters that the font lacks, the lines of each paragraph that breaks differently,
and a verdict:

| Verdict | Meaning |
|-|-|
| `unchanged` | Every glyph stays where it is |
| `same_breaks` | Glyphs change or shift within their lines, and no line overflows |
| `uncertain` | The breaks seem to hold, but a line overflows, or the font lacks a character, whose width was guessed |
| `lines_change` | A line breaks elsewhere, or starts or stops overflowing |
| `page_breaks_change` | A document keeps its number of pages, but one starts elsewhere in the text |
| `page_count_changes` | Lines change, and so does the number of pages |

### Documents

A document's `fonts` maps each font's id to its adopted revision, and an edit never changes it. Each
block's text becomes paragraphs and lines as a sample's does, and paragraphs are numbered through
the document. Lengths are in points. A document has up to 8 fonts, 50 styles with names of up to 40
characters, and 5,000 blocks.

```json
{"name": "Annual report", "fonts": {"TEXT": 1, "BOLD": 1}, "layout": {
  "page_height": 700,
  "styles": {
    "chapter": {"font": "BOLD", "size": 18, "line_width": 450, "leading": 24, "new_page": true},
    "head": {"font": "BOLD", "size": 12, "line_width": 450, "leading": 15,
             "space_before": 10, "keep_with_next": true},
    "body": {"font": "TEXT", "size": 10, "line_width": 450, "leading": 12, "widow_control": true}},
  "blocks": [{"style": "chapter", "text": "Results"}, {"style": "body", "text": "A good year."}]}}
```

- A line takes its `leading`, which can't be above the page height. A paragraph's first line also
  takes `space_before`, except at the top of a page.
- A `new_page` paragraph always starts a page. Otherwise a page may not end after a `keep_with_next`
  paragraph, nor just after the first line or just before the last of a `widow_control` one.
- A page ends at the last allowed place that fits. If there's none, it takes all the lines that fit.

A document's comparison moves the fonts that `to` names, and leaves the others as adopted. It has
`revisions` and `missing_characters` by font id, and `estimated`, which is true if a width was
guessed. `changed_pages` lists the pages to proofread again: those on only one side, or with a line
that differs in its paragraph, start, end or overflow. `moves` has each `paragraph` whose first line
changes page, with that page `before` and `after`.

Adopting moves all the fonts that are named, or none. In a comparison or an adoption, naming no
font, one twice or one that isn't the document's gets 400, and an unknown revision gets 404.

### Finding out about updates

**`update`** is in each item of `GET /samples` and `GET /documents`, and in one that's read by its
id. Reading it adopts nothing. With it, a sample has `latest_revision`, and a document has
`latest_revisions`, by font id. They're the latest revisions that this `update` was worked out
against. **After `layout_stays`, adopt exactly those,** since the foundry may have released again.

| `update` | Meaning |
|-|-|
| `none` | It's on the latest revision of each of its fonts |
| `layout_stays` | Every later revision is `layout_safe`, and none adds a character that it uses in that font. Adopting what the reply names moves nothing |
| `compare_first` | Anything else |

**An impact list** has each of your samples and documents in the font, with its `kind` (`sample` or
`document`), adopted `revision`, `verdict`, `pages` and `estimated`. That's true when its comparison
lists a missing character, before or after, so that a width was guessed. A document is compared
with only that font moved. A page ends early where it would have over 2.5 MB of text to compare,
which is ten of the largest layouts.

## For designers and the foundry

A designer drafts a font's next revision, reads the draft's notes and compares its specimens. The
foundry then releases the version of the draft that it has reviewed. Customers never see a draft.

| Who | Route | Body or query |
|-|-|-|
| Designers and the foundry | `POST /fonts` | `name`, `units_per_em` |
| | `POST /fonts/:font/drafts` | `base` (the latest revision, or 0), `summary`, `spacing` |
| | `PUT /fonts/:font/drafts/:id` | the same, and the `version` that was edited |
| | `GET /fonts/:font/drafts`, and `GET` or `DELETE /fonts/:font/drafts/:id` | |
| | `GET /fonts/:font/drafts/:id/notes` | `?offset=`, `limit` |
| | `POST /fonts/:font/specimens`, the foundry's own samples | `name`, `layout` |
| | `GET /fonts/:font/specimens`, `DELETE /fonts/:font/specimens/:id` | |
| | `GET /fonts/:font/drafts/:id/specimens`, each compared in the draft | |
| The foundry | `POST /fonts/:font/drafts/:id/release` | the `version` that was reviewed |
| | `PUT` or `DELETE /designers/:name` | |
| | `GET /accounts`, with each one's `name` and `role` | |
| | `DELETE /accounts/:name`, of a customer, a designer or an earlier foundry account | |

**A draft's `spacing`** has `widths`, and may have `substitutions`, `left_groups`, `right_groups`
and `kerning`, as in the example above. It's all in whole font units. A glyph is one character, or a
longer name for one that a substitution puts in. A group's name starts with `@`. `kerning` goes by
left side and then right, and the first of these rules that exists wins, even if it's 0: glyph and
glyph, glyph and group, group and glyph, group and group.

A font has up to 4,000 glyphs, in a draft of up to 8 MB. A draft of about a million single pairs may
get 413 though it's under that, so kern by groups.

**A draft's notes** compare it with its base, as a revision's do with the one before. They also give
the draft's `version`, and its base as `since`.

**A specimen** has the same `layout` as a [sample](#samples), and gets the same comparison, between
the draft's base and the draft. A page of them ends early where it would have over 2.5 MB of text to
compare. A draft's specimens don't name the version or base that they were set in, so read the draft
first.

**An account's** `role` is `customer`, `designer` or `foundry`. Whether its owner deletes it or the
foundry does, its sessions end, its samples and documents are deleted and its name is free. A
designer's drafts stay, as do fonts and revisions. A foundry account can be removed by one that was
added after it, and gets 403 for removing itself or a later one. It can leave by `DELETE /me`,
except that the last one gets 409 `last_foundry`. It can't be made a designer or a customer.

## Running a server

The server listens on `HOST` (127.0.0.1) and `PORT` (8080), and keeps its data in the folder `DATA`
(data). `FOUNDRY_NAME` and `FOUNDRY_PASSWORD` create the foundry's account. An older build may
refuse data that a newer one has written, so copy the folder before you upgrade.

**Joining.** Anyone can join, unless you set `JOIN_CODE`. Joining then takes exactly that `code`, or
gets 403 `bad_join_code`, and existing accounts log in without it. The server won't start with a
code of under 16 characters, even an empty one. Choose a random one, since wrong guesses aren't
limited.

**Passwords.** No route changes a password. Wrong passwords slow down logins to that name from the
same address, even those with the right one. If a foundry account's password is stolen or lost:
1. Restart with a new `FOUNDRY_PASSWORD`, and a `FOUNDRY_NAME` that no account has and that you
   haven't used before. Otherwise no account is added.
2. Log in as the new account, and see that `GET /accounts` lists it as `foundry`.
3. `DELETE /accounts/OLD_NAME`. The old password and its tokens stop working at once, and a restart
   with the old name doesn't bring it back.
4. Check the designers in `GET /accounts`, the drafts and the latest revisions, since whatever a
   thief appointed, edited or released stays.

**Behind a proxy,** set `STET_BEHIND_PROXY` to `https`, or to `http` if that's how callers reach the
proxy. The server then takes each caller's address from the proxy's `X-Forwarded-For` header.
Without it, all callers share the proxy's address, so anyone's wrong passwords can slow down the
foundry's logins. With every queue of costly requests full, a reply can take over a minute, so the
proxy's timeout should allow for the server's own limit of 120 s.

**Speed.** At the largest sizes, a release or a page of notes takes a second or two, and a
comparison up to 0.3 s. A list of all of a customer's 200 samples takes about 0.5 s, and a page of
an impact list up to 3 s. Customers' costly requests take turns in queues, so on a busy server they
take longer.

**Memory.** All data is also kept in memory. Once that's nearly full, new samples and documents are
refused, and on a small server, large comparisons get 503 too. The foundry can make room by removing
accounts.

## What's proved, and what's tested

In short, these are proved for every input:
- A revision's label is true, its notes have every real change and nothing else, and it never
  changes once it's released.
- A comparison's lines, pages and verdict are right, for this service's own typesetter.
- After `layout_stays`, adopting the revisions that the reply named moves nothing.
- A sample or a document can be read only for its owner, and stays on its revisions until they adopt
  others.
- With a join code set, nobody joins without it. Only the foundry removes someone else's account,
  and one of its own is always left.

The steps between a request and the proved code are only tested, such as reading its body and
writing the reply. It's also only tested that no reply hints at what another customer has saved,
that a document's blocks are all set in order, that the server is quick enough, and that it survives
races and crashes. `stet prove` checks the proofs, and `stet test --scripts` runs the tests.

### In full

The proofs say that an answer is right, and not that one comes, or how soon. They trust the server
library's store and sign-in. For every rule below, the steps between a request and the proved code
are only tested:
- reading the request, and passing on the sample, document, draft or revision that it names
- accepting a valid request, and refusing an invalid one, such as one for an unreleased revision
- that a write which reports success was made, and stored what was sent
- that a reply shows what's stored or worked out, such as a revision's label and spacing

**Labels.** Proved: a stored revision is labeled layout-safe exactly when it keeps the existing
widths, substitutions and effective pair adjustments of the one before, whichever route stores it.
Such an update moves no glyph of any text whose characters the earlier revision had, and the verdict
on that text is `unchanged`.

**Notes.** Proved: taken together, the pages of notes on an update have every real change exactly
once, with its true values, and nothing else. So regrouping alone gives none. `note_count` is the
number of real changes, and each page has the update's true label and added glyphs.

**Line breaks and samples.** Proved:
- A paragraph's lines hold each character once and in order, end only where a line may, and take
  words until the next wouldn't fit. A line is marked as overflowing exactly when it's too wide, and
  then it's a single word. src/first_fit.stet has the exact rule.
- Text is measured in its font's own em, and a missing character as half of that.
- A sample is compared between the revision that it's on and the one that's named, or else the
  latest. A specimen is compared between a draft's base and the draft.
- The verdict is `unchanged`, `same_breaks` or `uncertain` exactly when every paragraph breaks alike
  in both revisions. If glyphs move, it's then `same_breaks` exactly when no width is guessed and no
  line overflows.
- The counts of lines, overflowing lines and pages are right, and a paragraph is listed exactly when
  it breaks differently. Its lines are shown as they were set, with nothing left out but spaces at
  their ends.
- A character of the text is listed as missing exactly when the font lacks it.

All of that is about this service's own typesetter. Nothing checks that any other program breaks
lines as it does.

**Documents.** Proved:
- Each paragraph is broken into lines as a sample's is, in its style's font.
- The comparison starts from the adopted revisions, and moves just the fonts that are named. If none
  is named, it moves every font to its latest.
- Every line is on exactly one page, in order. No page is empty or overfull, and each ends where the
  rules above say. src/page_rules.stet has the exact rule.
- A page is in `changed_pages` exactly when it's on one side only or its lines differ, so any other
  has exactly the same lines afterward. A paragraph is in `moves` exactly when its first line
  changes page, with the right pages. Both lists are in order.
- The counts, the paragraphs that break differently and each font's missing characters are right, as
  a sample's are. `estimated` is true exactly when a character is missing.
- The verdict is `unchanged`, `same_breaks` or `uncertain` exactly when every paragraph breaks
  alike, and then no page has changed. It's never `same_breaks` if a width is guessed or a line
  overflows. It's `page_breaks_change` exactly when the number of pages is the same and one starts
  elsewhere.

Only tested: that every paragraph of every block is set, in order, with its style's spacing and
page rules. Comparisons of samples and documents are also tested against slow models.

**Impact lists.** Proved: each item has the verdict and pages of its own comparison, which for a
document moves that font alone. It's `estimated` exactly when a character is missing, so otherwise
no width was guessed. A page of several items compares at most 2.5 MB of text. Only tested:
measuring each item's text, that a page ends no earlier than it has to, that the pages have each of
your samples and documents in the font once, and that a draft's specimens are paged alike.

**`update`.** Proved, for samples and for documents:
- `update` is `none` exactly when there's no later revision to adopt, and `layout_stays` exactly
  when its table above says.
- `latest_revision` and `latest_revisions` are the latest revisions when `update` is worked out.
- If it's `layout_stays`, the comparison of that layout with those revisions is `unchanged`,
  whatever has been released since, and even where a character is missing on both sides.

These need the stored revisions to be sound: numbered without gaps, truly labeled, and with no rule
for a glyph that they lack. A new server is proved to start that way, and every change to keep it
so, but older data isn't checked when it's opened. Only tested: that each reply has its own item's
`update`, that it's up to date once a write is answered, and that the lists are quick
(test/largest_lists.stet). `update` is also tested against full comparisons in generated fonts.

**Revisions.** Proved for every route:
- A released revision never changes.
- Each edit gives a draft a new version, and a release has the spacing and summary of the version
  that it named.
- A sample or a document stays on its revisions until its owner adopts others. Adopting moves just
  that one, to just the revisions that were named. A document's fonts move together or not at all.

The routes that save a new sample or document are proved to start it on the revisions that it names.

**Privacy.** All that's said here of samples goes for documents too. Proved:
- A stored sample can be read only for the customer who saved it, and changed only by them, or in
  their name once their account is removed.
- Looking a sample up by its id gives the same answer or refusal whatever other customers have
  stored.

The proofs don't rule out a reply that counts other people's samples, or confirms an exact guess at
one. So it's only tested that no reply gives away that another customer has saved, edited, compared,
adopted or deleted a sample, and that removing an account doesn't show whether it had any. Also only
tested: that no reply shows a customer a draft, and that deleting an account deletes its samples.

Some things aren't hidden. A slow reply shows that someone else is busy, and on a full server, room
that's freed shows that someone had stored something. The data folder isn't encrypted, so whoever
runs the server can read it, and deleted text can stay in it for a day.

**Accounts.** Proved for every route:
- Nobody joins without passing the check of the join code. With a code set, only exactly that text
  passes.
- Only the foundry removes someone else's account, and no foundry account removes one that was added
  after it. That goes by a number that each is given as it's added.
- A foundry account is removed only if another is left. The library is trusted to make changes one
  at a time, and to refuse to lower a foundry account's role.

Only tested: that `JOIN_CODE` is read and the request's `code` is what's checked, that the code is
never logged or shown, who may list the accounts and what the list holds, that the account removed
is the one that was named, that each new foundry account gets its number and can remove an earlier
one, and that removing strangers makes room on a full server.

**Load.** Proved: notes and comparisons wait for a turn, except in a release and in a draft's notes
and specimens, which are for staff. So does `update`, except for a sample or a document that's read
by its id. Only tested: that a release gets through a crowd of customers who ask for notes, and that
a newcomer gets a turn (test/crowd.stet). The scripts in slow/, which are run by hand, test that a
release gets through a crowd who list their samples, that a list doesn't wait behind comparisons,
and that a request which gets its turn is answered.

**Checked at run time, on every change:** only staff edit fonts, drafts and specimens, only the
foundry releases, a customer keeps to their quota, and a foundry account takes the next number and
keeps it.

Races, crashes and disk failures are tested in simulation, and test/largest.stet and
test/largest_document.stet run a font of 4,000 glyphs and the largest samples and documents through
the built server.

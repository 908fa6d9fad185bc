# Font updates that move text

An HTTP service that publishes font revisions with notes on their spacing, and shows each customer
whether an update would alter their saved layouts. Designers draft widths, substitutions and
kerning, the foundry releases a draft with a label that the service works out, and customers test
their private samples before they adopt it.

## Running it

    stet build
    FOUNDRY_NAME=foundry FOUNDRY_PASSWORD='a long password' tmp/main

It listens on `HOST` (127.0.0.1) and `PORT` (8080), and keeps its data in the folder `DATA` (data).
The two `FOUNDRY_` settings create the foundry's account. Others join as customers, and the foundry
makes some of them designers.

Anyone can join, unless you set `JOIN_CODE`. Joining then takes exactly that `code`, or gets 403
`bad_join_code`, and existing accounts log in without it. The server won't start with a code of
under 16 characters, even an empty one. Choose a random one, since wrong guesses aren't limited.

In this example, an `o` that's one unit wider adds a page to Ann's report:

```sh
api=127.0.0.1:8080
field() { python3 -c "import json, sys; print(json.load(sys.stdin)['$1'])"; }
foundry=$(curl -s $api/login --json '{"name":"foundry","password":"a long password"}' | field token)
ann=$(curl -s $api/join --json '{"name":"ann","password":"another password"}' | field token)
as() { token=$1 route=$2; shift 2; curl -s -w '\n' -H "Authorization: Bearer $token" "$api$route" "$@"; }

font=$(as $foundry /fonts --json '{"name":"Ledger","units_per_em":1000}' | field id)
release() {  # the revision that it's based on, and the width of o
  draft=$(as $foundry /fonts/$font/drafts --json '{"base":'$1',"summary":"Spacing","spacing":{
    "widths": {" ":250, "A":600, "Á":600, "V":600, "f":300, "i":250, "f_i":520, "o":'$2'},
    "substitutions": {"fi":"f_i"},
    "left_groups": {"@A":["A","Á"]},
    "right_groups": {"@V":["V"]},
    "kerning": {"@A":{"@V":-80}, "Á":{"V":-60}}}}' | field id)
  as $foundry /fonts/$font/drafts/$draft/release --json '{"version":1}'
}

release 0 500  # "label":"first"
sample=$(as $ann /samples --json '{"name":"Report","font":"'$font'","revision":1,
  "layout":{"text":"AV fi\noo oo","size":10,"line_width":22.5,"lines_per_page":2}}' | field id)
release 1 501  # "label":"may_move_text"

as $ann /fonts/$font/revisions/2/notes  # {"kind":"glyph","glyph":"o","before":500,"after":501}
as $ann /samples/$sample/comparison     # "verdict":"page_count_changes"
as $ann /samples/$sample/revision -X PUT --json '{"revision":2}'
```

## Routes

| Who | Route | Body or query |
|-|-|-|
| Anyone | `POST /join` | `name`, `password`, and `code` if there's a join code |
| | `POST /login` | `name`, `password` |
| | `GET /fonts`, `/fonts/:font`, `/fonts/:font/revisions`, `/healthz` | |
| Signed in | `GET /fonts/:font/revisions/:number`, with its spacing | |
| | `GET /fonts/:font/revisions/:number/notes` | `?since=` a revision (the one before), `offset`, `limit` |
| | `GET /fonts/:font/revisions/:number/impact`, a verdict on each of your samples | |
| | `POST /samples` | `name`, `font`, `revision`, `layout` |
| | `GET /samples`, and `GET` or `DELETE /samples/:id` | |
| | `PUT /samples/:id` | `name`, `layout` |
| | `GET /samples/:id/comparison` | `?revision=` (the latest) |
| | `PUT /samples/:id/revision`, to adopt one | `revision` |
| | `POST /logout`, `DELETE /me` | |
| Designers and the foundry | `POST /fonts` | `name`, `units_per_em` |
| | `POST /fonts/:font/drafts` | `base` (the latest revision, or 0), `summary`, `spacing` |
| | `PUT /fonts/:font/drafts/:id` | the same, and the `version` that was edited |
| | `GET /fonts/:font/drafts`, and `GET` or `DELETE /fonts/:font/drafts/:id` | |
| | `GET /fonts/:font/drafts/:id/notes` | `?offset=`, `limit` |
| | `POST /fonts/:font/specimens`, the foundry's own samples | `name`, `layout` |
| | `GET /fonts/:font/specimens`, `DELETE /fonts/:font/specimens/:id` | |
| | `GET /fonts/:font/drafts/:id/specimens`, each compared in the draft | |
| The foundry | `POST /fonts/:font/drafts/:id/release` | the `version` that was reviewed |
| | `PUT` or `DELETE /designers/:name` | |
| | `GET /accounts`, with each one's `name` and `role` | |
| | `DELETE /accounts/:name`, of a customer or a designer | |

A list has `items` and `next`, and takes `?limit=` and `?from=` (the last page's `next`). An error
has `error` and `message`. A write that repeats an `Idempotency-Key` header is done once.

**An account's** `role` is `customer`, `designer` or `foundry`. Whether its owner deletes it or the
foundry does, its sessions end, its samples are deleted and its name is free. A designer's drafts
stay. A foundry account can be deleted only by itself, and the last one gets 409 `last_foundry`. To
add another, restart with a new `FOUNDRY_NAME`.

**Spacing** is in whole font units. A glyph is one character, or a longer name for one that a
substitution puts in. A group's name starts with `@`. `kerning` goes by left side and then right,
and the first of these rules that exists wins, even if it's 0: glyph and glyph, glyph and group,
group and glyph, group and group.

**Notes** are of three kinds: `glyph` (a width changed, or the glyph was removed), `substitution`
and `pair`. A revision with none is `layout_safe`, and one with any is `may_move_text`. A font's
first is labeled `first`. **A `layout_safe` revision may add characters, and text that already used
those characters can move,** even onto another page. A sample's comparison shows whether it does.

**A layout's** `size` and `line_width` are in points, and each line of its `text` is a paragraph.
Text is set from left to right, with the longest substitution at each point. Each line takes as
many words as fit, and may end after a space or after a hyphen inside a word. A comparison has the
counts of lines and pages, any characters that the font lacks, the lines of each paragraph that
breaks differently, and a verdict:

| Verdict | Meaning |
|-|-|
| `unchanged` | Every glyph stays where it is |
| `same_breaks` | Glyphs change or shift within their lines |
| `uncertain` | The breaks seem to hold, but the font lacks a character, whose width was guessed |
| `lines_change` | A line breaks elsewhere, or starts or stops overflowing |
| `page_count_changes` | Lines change, and so does the number of pages |

**An impact list** has each sample's `verdict` and `pages`, and `estimated`. That's true when its
comparison lists a missing character, before or after, so that a width was guessed.

**Limits.** A font has up to 4,000 glyphs in a draft of up to 8 MB. A customer has up to 200 samples
of 250,000 bytes, and 8 requests open at once. At those sizes, a release or a page of notes takes a
second or two, and a sample's comparison about 0.1 s. All data is also kept in memory. Once that's
nearly full, new samples are refused, and the foundry can make room by removing accounts.

## What's proved, and what's tested

The proofs are about calls that return, and trust the server library's store and sign-in. They stop
at the values that a handler is given and returns: reading and writing JSON, and which handler a
path leads to, are only tested. So is that a valid request is accepted.

**Labels.** Proved: a stored revision is labeled layout-safe exactly when it keeps the existing
widths, substitutions and effective pair adjustments of the one before, whichever route stores it.
Such an update moves no glyph of any text whose characters the earlier revision had, and the verdict
on that text is `unchanged`.

**Notes.** Proved: the pages of notes on an update are parts of one list, which has every real
change exactly once, with its true values, and nothing else. So regrouping alone gives none. Each
page's count, and a stored revision's `note_count`, is the number of real changes. A page has the
label, notes and added glyphs of the draft or revisions that were looked up. Only tested: that each
of the two routes hands its path and query to that lookup.

**Lines and pages.** Proved:
- The typesetter's lines hold each character of a paragraph once and in order, end only where a line
  may, and take words until the next wouldn't fit. A line is marked as overflowing exactly when it's
  too wide, and then it's a single word. src/first_fit.stet has the exact rule.
- Text is measured in its font's own em, and a missing character as half of that.
- A sample is compared in the revision that it's on and the one that's named, or else the latest. A
  specimen is compared in a draft and that draft's base.
- A verdict says that the lines hold exactly when this typesetter breaks every paragraph alike in
  both revisions, and `same_breaks` never rests on a guessed width.
- The counts of lines and pages are right, and a paragraph is listed exactly when it breaks
  differently. Its lines are shown as they were set, with nothing left out but spaces at their ends.
- A character of the text is listed as missing exactly when the font lacks it.
- An item of an impact list has its comparison's verdict and pages, and is `estimated` exactly when
  that lists a missing character. If it isn't, both revisions have every character of its text.

Only tested: that a route hands on the sample, draft and revision that were asked for, and that an
impact list has such an item for each of a customer's samples in the font. The typesetter and
customers' comparisons are also tested against slow models. Nothing checks that any other program
breaks lines as this typesetter does.

**Revisions.** Proved for every route: a released revision never changes, each edit of a draft gives
it a new version, and a new revision has the spacing and summary of just the version of the draft
that the release named. A sample stays on its font and revision, except when its owner adopts
another, which moves that sample alone to the revision that they named. The route that saves a
new sample starts it on the revision that was named. Only tested: that a draft or a sample holds
what was sent, and that the spacing that a customer downloads is the one that's stored.

**Privacy.** Proved: a stored sample can be read only for the customer who saved it, and changed
only by them, or in their name once their account is removed. Looking a sample up by its id gives
the same answer or refusal whatever other customers have stored. That doesn't stop code from
counting samples, or from testing an exact guess at one. Only tested: that no whole reply, such as a
list, gives away that another customer has saved, edited, compared, adopted or deleted a sample,
that removing an account doesn't show whether it had any, that no reply shows a customer a draft,
and that deleting an account deletes its samples. How long a reply takes isn't checked, and a wait
shows that someone else is busy. On a full server, room that's freed shows that someone stored
something. The data folder isn't encrypted, so whoever runs the server can read it.

**Accounts.** Proved for every route:
- Nobody joins unless the check of the join code has passed in that request, and with a code set,
  it passes for exactly that text.
- Only the foundry removes someone else's account.
- A foundry account is removed only in a change that finds another. The library is trusted to make
  changes one at a time, and to refuse to lower a foundry account's role.

Only tested: that `JOIN_CODE` is read and the request's `code` is what's checked, that the code is
never logged or shown, who may list the accounts and what the list holds, that the account removed
is the one that was named, and that removing strangers makes room on a full server.

**Load.** Proved: apart from three routes for staff, notes and comparisons are worked out only while
they hold a slot. Only tested: that there are few enough slots for a release to get through a crowd
of customers, and that a newcomer gets a turn (test/crowd.stet).

**Checked at run time, on every change:** only staff edit fonts, drafts and specimens, only the
foundry releases, and a customer keeps to their quota.

Races, crashes and disk failures are tested in simulation, and test/largest.stet runs the largest
font and samples through the built server.

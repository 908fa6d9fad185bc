// The notes on a draft, or on the update from one revision to another.
import json { Json }
import server/http { Request, SignedIn, Staff }
import server/verbs { Verbs }
import ./changes { all_notes }
import ./glyphs { Glyph }
import ./limits
import ./notes { Note, Notes, Window }
import ./reviews { Label, Review, change_count, is_true_label, lists_added }
import ./spacing { Spacing }
import ./state { database, State }
import ./turns

pub fn add_routes(edit router: http.Router<Text>) {
  router.with(limits.draft_review, group => {
    group.read("GET /fonts/:font/drafts/:id/notes", on_draft)
  })

  router.with(limits.queued_read, group => {
    group.read("GET /fonts/:font/revisions/:number/notes", on_revision)
  })
}

type NoteLimit = Size where it <= 10_000
data WantedNotes is http.Query { offset: Size = 0, limit: NoteLimit = 1_000 }

// `since` is the revision that's compared against, and `version` is a draft's.
data NotesView is Json {
  version: Int? = none,
  since: Int,
  label: Label,
  added_glyphs: List<Glyph>,
  note_count: Int,
  notes: List<Note>,
}

// Whether this is the page that was asked for, of the notes on that update.
spec fn NotesView.is_of(
  self,
  before: Frozen<Spacing>?,
  after: Spacing,
  wanted: WantedNotes,
) -> Bool {
  window = Window { offset: wanted.offset, limit: wanted.limit }
  is_true_label(@label, before, after)
    and lists_added(@added_glyphs, before, after)
    and @note_count == change_count(before, after)
    and if before is some(earlier) {
      Notes { total: @note_count, items: @notes }.is_page_of(all_notes(earlier, after), window)
    } else {
      @notes.is_empty()
    }
}

fn view_of(since: Int, review: Review) -> NotesView {
  NotesView {
    since,
    label: review.label,
    added_glyphs: review.added_glyphs(),
    note_count: review.notes.total,
    notes: review.notes.items,
  }
}

fn WantedNotes.window(self) -> Window { Window { offset: @offset, limit: @limit } }

fn on_draft(
  _: Staff<Text>,
  request: Request,
  font: Str,
  id: Str,
  wanted: WantedNotes,
) -> NotesView {
  database.read(request, state => draft_notes(state, font, id, wanted))
}

fn draft_notes(state: State, font: Str, id: Str, wanted: WantedNotes) -> NotesView {
  claim if succeeds {
    state.drafts.row((font, id)) is some(draft)
      and result.version == draft.version
      and result.since == draft.base
      and result.is_of(state.revisions.row((font, draft.base))?.spacing, draft.spacing, wanted)
  }

  draft = state.draft(font, id)
  review = Review(state.base_of(font, draft), draft.spacing, wanted.window())
  NotesView { ..view_of(draft.base, review), version: draft.version }
}

// A customer who has skipped revisions names the one that they use.
data Since is http.Query { since: Int? = none }

fn on_revision(
  _: SignedIn<Text>,
  request: Request,
  font: Str,
  number: Int,
  asked: Since,
  wanted: WantedNotes,
) -> NotesView {
  turns.read(request, :notes, state => revision_notes(state, font, number, asked, wanted))
}

fn revision_notes(
  state: State,
  font: Str,
  number: Int,
  asked: Since,
  wanted: WantedNotes,
) -> NotesView {
  claim if succeeds {
    earlier = state.revisions.row((font, result.since))?.spacing
    state.revisions.row((font, number)) is some(revision)
      and result.since == (asked.since else (number - 1))
      and if number == 1 and result.since == 0 {
        result.is_of(none, revision.spacing, wanted)
      } else {
        earlier is not none and result.is_of(earlier, revision.spacing, wanted)
      }
  }

  after = state.revision(font, number).spacing
  since = asked.since else (number - 1)
  before = if since == 0 and number == 1 { none } else { some(state.revision(font, since).spacing) }

  view_of(since, Review(before, after, wanted.window()))
}

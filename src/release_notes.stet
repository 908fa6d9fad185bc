// The notes on a draft, or on the update from one revision to another.
import json { Json }
import server/http { Request, SignedIn, Staff }
import server/verbs { Verbs }
import ./glyphs { Glyph }
import ./notes { Note, Window }
import ./reviews { Label, Review }
import ./state { database }
import ./turns

pub fn add_routes(edit router: http.Router<Text>) {
  // Comparing every pair of the largest fonts takes a second or two.
  router.with(turns.route_options, group => {
    group.read("GET /fonts/:font/drafts/:id/notes", on_draft)
    group.read("GET /fonts/:font/revisions/:number/notes", on_revision)
  })
}

type NoteLimit = Size where it <= 10_000
data WantedNotes is http.Query { offset: Size = 0, limit: NoteLimit = 1_000 }

// `since` is the revision that's compared against, and `version` is a draft's.
data NotesView is Json {
  version: Int? = none,
  since: Int,
  label: Label,
  added_glyphs: List<Glyph>,
  note_count: Int,
  notes: List<Note>,
}

fn view_of(since: Int, review: Review) -> NotesView {
  NotesView {
    since,
    label: review.label,
    added_glyphs: review.added_glyphs(),
    note_count: review.notes.total,
    notes: review.notes.items,
  }
}

fn WantedNotes.window(self) -> Window { Window { offset: @offset, limit: @limit } }

fn on_draft(
  _: Staff<Text>,
  request: Request,
  font: Str,
  id: Str,
  wanted: WantedNotes,
) -> NotesView {
  database.read(request, state => {
    draft = state.draft(font, id)
    review = Review(state.base_of(font, draft), draft.spacing, wanted.window())
    NotesView { ..view_of(draft.base, review), version: draft.version }
  })
}

// A customer who has skipped revisions names the one that they use.
data Since is http.Query { since: Int? = none }

fn on_revision(
  _: SignedIn<Text>,
  request: Request,
  font: Str,
  number: Int,
  asked: Since,
  wanted: WantedNotes,
) -> NotesView {
  turns.read(request, :notes, state => {
    after = state.revision(font, number).spacing
    since = asked.since else (number - 1)
    before = if since == 0 and number == 1 {
      none
    } else {
      some(state.revision(font, since).spacing)
    }

    view_of(since, Review(before, after, wanted.window()))
  })
}

// Releasing a draft as a font's next revision, and reading what's been released.
import error
import json { Json }
import server/http { Anyone, Created, Reply, Request, Response, SignedIn, Staff }
import server/verbs { Verbs }
import ./limits
import ./notes { Window }
import ./paging { ListPage, Wanted }
import ./reviews { Label, Review }
import ./roles
import ./spacing { Design }
import ./state { database, Revision, State, has_no_gaps, has_true_labels }

pub fn add_routes(edit router: http.Router<Text>) {
  router.with(limits.draft_review, group => {
    group.write("POST /fonts/:font/drafts/:id/release", release)
  })

  router.read("GET /fonts/:font/revisions", list)
  router.read("GET /fonts/:font/revisions/:number", show)
}

data RevisionView is Json {
  number: Int,
  label: Label,
  note_count: Int,
  summary: Text,
  released_at: Moment,
  spacing: Design? = none,
}

fn view_of(number: Int, revision: Revision) -> RevisionView {
  Revision { label, note_count, summary, released_at, .. } = revision
  RevisionView { number, label, note_count, summary, released_at }
}

// The newest comes first.
fn list(_: Anyone, request: Request, font: Str, wanted: Wanted) -> ListPage<RevisionView> {
  database.read(request, state => {
    _ = state.font(font)
    revisions = state.revisions.all().under(font).reversed()
    page = revisions.page(wanted.from, wanted.limit, ((_, number), it) => view_of(number, it))
    ListPage { items: page.items, next: page.next }
  })
}

fn show(_: SignedIn<Text>, request: Request, font: Str, number: Int) -> RevisionView {
  database.read(request, state => {
    revision = state.revision(font, number)
    RevisionView { ..view_of(number, revision), spacing: revision.spacing.design() }
  })
}

// The version of the draft that the foundry reviewed.
data Release is Json { version: Int }

fn release(caller: Staff<Text>, request: Request, font: Str, id: Str, wanted: Release) -> Response {
  claim before publish(_, its_font, its_id, version, _, _) {
    its_font == font and its_id == id and version == wanted.version
  }

  if caller.role < roles.foundry { fail error.forbidden() }

  // A review is too slow to make inside a change. A missing draft is left for the change to refuse,
  // so that a repeat of a release that succeeded still gets its first response.
  prepared = database.read(request, state => {
    draft = try state.drafts.get((font, id))
    some(Review(state.base_of(font, draft), draft.spacing, Window { offset: 0, limit: 0 }))
  })

  database.write(request, caller, (state, tx) => {
    Created(publish(edit state, font, id, wanted.version, prepared, tx.now)).respond()
  })
}

fn publish(
  edit state: State,
  font: Str,
  id: Str,
  version: Int,
  prepared: Review?,
  now: Moment,
) -> RevisionView {
  claim if succeeds and (old state).is_valid() { state.is_valid() }

  draft = state.draft_at(font, id, version)
  state.check_base(font, draft.base)
  review = prepared else fail changed_during_review()
  if not review.is_of(state.base_of(font, draft), draft.spacing) { fail changed_during_review() }

  proof spacing.equal_spacings_name_alike(draft.spacing, review.after)
  revision = Revision {
    spacing: review.after,
    label: review.label,
    note_count: review.notes.total,
    summary: draft.summary,
    released_at: now,
  }

  state.revisions.insert((font, draft.base + 1), revision)
  prove if has_no_gaps((old state).revisions) { has_no_gaps(state.revisions) }
  prove if (old state).is_valid() { has_true_labels(state.revisions) }
  state.drafts.remove((font, id))
  view_of(draft.base + 1, revision)
}

fn changed_during_review() -> error.Error {
  error.conflict("The draft changed while it was being reviewed.", code: "draft_changed")
}

spec fn is_new(before: State, after: State, font: Str, number: Int) -> Bool {
  before.revisions.row((font, number)) is none and after.revisions.row((font, number)) is not none
}

pub spec fn releases_nothing(before: State, after: State) -> Bool {
  every font: Text, number: Int { not is_new(before, after, font, number) }
}

// Whether a change releases nothing but that version of the draft, as the revision after its base,
// and removes the draft so that it can't be released twice.
pub spec fn releases_only(before: State, after: State, font: Str, id: Str, version: Int) -> Bool {
  before.drafts.row((font, id)) is some(draft)
    and draft.version == version
    and after.drafts.row((font, id)) is none
    and every any_font: Text, number: Int {
      if after.revisions.row((any_font, number)) is some(revision)
          and is_new(before, after, any_font, number) {
        any_font == font
          and number == draft.base + 1
          and revision.spacing == draft.spacing
          and revision.summary == draft.summary
      }
    }
}

// Designers' drafts, which only staff may see.
import error
import json { Json }
import server/http { Created, Reply, Request, Response, Staff }
import server/verbs { Verbs }
import ./limits
import ./paging { ListPage, Wanted }
import ./spacing { Design, InvalidDesign, Spacing }
import ./state { database, Draft, State, Summary }

pub fn add_routes(edit router: http.Router<Text>) {
  router.read("GET /fonts/:font/drafts", list)
  router.write("DELETE /fonts/:font/drafts/:id", discard)

  router.with(limits.whole_draft, group => {
    group.write("POST /fonts/:font/drafts", create)
    group.read("GET /fonts/:font/drafts/:id", show)
    group.write("PUT /fonts/:font/drafts/:id", revise)
  })
}

data DraftView is Json { id: Text, version: Int, base: Int, summary: Text, spacing: Design? = none }

fn view_of(id: Str, draft: Draft) -> DraftView {
  DraftView { id, version: draft.version, base: draft.base, summary: draft.summary }
}

fn list(_: Staff<Text>, request: Request, font: Str, wanted: Wanted) -> ListPage<DraftView> {
  database.read(request, state => {
    _ = state.font(font)
    drafts = state.drafts.all().under(font)
    page = drafts.page(wanted.from, wanted.limit, ((_, id), draft) => view_of(id, draft))
    ListPage { items: page.items, next: page.next }
  })
}

fn show(_: Staff<Text>, request: Request, font: Str, id: Str) -> DraftView {
  database.read(request, state => {
    draft = state.draft(font, id)
    DraftView { ..view_of(id, draft), spacing: draft.spacing.design() }
  })
}

// This carries what `Spacing.new` has checked into the change that stores it.
type Checked { spacing: Frozen<Spacing> }
  claim @spacing.names_only_its_glyphs()

fn Checked.as_draft(self, version: Int, base: Int, summary: Summary) -> Draft {
  claim result.spacing.names_only_its_glyphs()

  Draft { version, base, summary, spacing: @spacing }
}

fn checked(design: Design) -> Checked {
  valid = Spacing(design) catch InvalidDesign(e) {
    fail error.with_field(error.bad_request("{e.mistake.advice}"), "spacing.{e.place}")
  }

  Checked { spacing: Frozen.of(valid) }
}

data NewDraft is Json { base: Int, summary: Summary, spacing: Design }

fn create(caller: Staff<Text>, request: Request, font: Str, new: NewDraft) -> Response {
  sent = checked(new.spacing)
  database.write(request, caller, (state, tx) => {
    _ = state.font(font)
    state.check_base(font, new.base)
    id = tx.new_id()
    draft = sent.as_draft(1, new.base, new.summary)
    state.drafts.insert((font, id), draft)
    Created(view_of(id, draft)).respond()
  })
}

// `version` is the one that the designer edited, so that they can't overwrite a colleague's work.
data RevisedDraft is Json { version: Int, base: Int, summary: Summary, spacing: Design }

fn revise(
  caller: Staff<Text>,
  request: Request,
  font: Str,
  id: Str,
  new: RevisedDraft,
) -> Response {
  sent = checked(new.spacing)
  database.write(request, caller, (state, _) => {
    current = state.draft_at(font, id, new.version)
    state.check_base(font, new.base)
    draft = sent.as_draft(current.version + 1, new.base, new.summary)
    state.drafts.put((font, id), draft)
    http.json_of(200, view_of(id, draft))
  })
}

fn discard(caller: Staff<Text>, request: Request, font: Str, id: Str) -> Response {
  database.write(request, caller, (state, _) => {
    _ = state.draft(font, id)
    state.drafts.remove((font, id))
    http.empty(204)
  })
}

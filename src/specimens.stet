// The foundry's own sample paragraphs for each font, which staff compare in a draft.
import error
import format { Flat }
import json { Json }
import server/http { Created, Reply, Request, Response, Staff }
import server/verbs { Verbs }
import ./layouts { Comparison, Layout }
import ./limits
import ./paging { ListPage, Wanted }
import ./state { database, Draft, Name, Specimen, State }

pub fn add_routes(edit router: http.Router<Text>) {
  router.read("GET /fonts/:font/specimens", list)
  router.write("DELETE /fonts/:font/specimens/:id", delete)
  router.with(limits.layout_upload, group => group.write("POST /fonts/:font/specimens", create))

  router.with(limits.draft_specimens, group => {
    group.read("GET /fonts/:font/drafts/:id/specimens", list_comparisons)
  })
}

data SpecimenView is Json { id: Text, name: Text, layout: Layout? = none }

fn list(_: Staff<Text>, request: Request, font: Str, wanted: Wanted) -> ListPage<SpecimenView> {
  database.read(request, state => {
    _ = state.font(font)
    rows = state.specimens.all().under(font)
    page = rows.page(wanted.from, wanted.limit, ((_, id), specimen) => {
      SpecimenView { id, name: specimen.name, layout: specimen.layout }
    })

    ListPage { items: page.items, next: page.next }
  })
}

data NewSpecimen is Json { name: Name, layout: Layout }

fn create(caller: Staff<Text>, request: Request, font: Str, new: NewSpecimen) -> Response {
  database.write(request, caller, (state, tx) => {
    _ = state.font(font)
    id = tx.new_id()
    state.specimens.insert((font, id), Specimen { name: new.name, layout: new.layout })
    Created(SpecimenView { id, name: new.name }).respond()
  })
}

fn delete(caller: Staff<Text>, request: Request, font: Str, id: Str) -> Response {
  database.write(request, caller, (state, _) => {
    if not state.specimens.has((font, id)) { fail error.not_found() }
    state.specimens.remove((font, id))
    http.empty(204)
  })
}

data ComparedSpecimen is Json { id: Text, name: Text, comparison: Flat<Comparison> }

fn list_comparisons(
  _: Staff<Text>,
  request: Request,
  font: Str,
  id: Str,
  wanted: Wanted,
) -> ListPage<ComparedSpecimen> {
  database.read(request, state => {
    draft = state.draft(font, id)
    rows = state.specimens.all().under(font)
    sizes = rows.page<Size>(wanted.from, wanted.limit, (_, it) => it.layout.text.size).items
    limit = limits.page_size(wanted.limit, sizes)
    page = rows.page(wanted.from, limit, ((_, specimen_id), specimen) => {
      comparison = compare(state, font, draft, specimen.layout)
      ComparedSpecimen { id: specimen_id, name: specimen.name, comparison: Flat(comparison) }
    })

    ListPage { items: page.items, next: page.next }
  })
}

// A font's first draft has no base, so it's compared with itself, which still counts its pages and
// finds missing characters.
fn compare(state: State, font: Str, draft: Draft, layout: Layout) -> Comparison {
  claim if succeeds {
    base = state.revisions.row((font, draft.base))?.spacing else draft.spacing
    state.fonts.row(font) is some(stored)
      and result == layouts.compare(layout, stored.units_per_em, base, draft.spacing)
  }

  before = state.base_of(font, draft) else draft.spacing
  layouts.compare(layout, state.font(font).units_per_em, before, draft.spacing)
}

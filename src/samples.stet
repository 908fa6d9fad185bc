// Each customer's private samples.
import json { Json }
import server/http { Created, Reply, Request, Response, SignedIn }
import server/private_rows { Private }
import server/verbs { Verbs }
import ./access
import ./layouts { Layout }
import ./limits
import ./paging { ListPage, Wanted }
import ./state { database, Name, Sample, State }
import ./turns
import ./update_status { UpdateStatus }

pub fn add_routes(edit router: http.Router<Text>) {
  router.with(limits.queued_read, group => group.read("GET /samples", list))
  router.read("GET /samples/:id", show)
  router.write("DELETE /samples/:id", delete)

  router.with(limits.layout_upload, group => {
    group.write("POST /samples", create)
    group.write("PUT /samples/:id", revise)
  })
}

pub data SampleView is Json {
  id: Text,
  name: Text,
  font: Text,
  revision: Int,
  update: UpdateStatus? = none,
  latest_revision: Int? = none,
  layout: Layout? = none,
}

fn view_of(id: Str, sample: Sample) -> SampleView {
  SampleView { id, name: sample.name, font: sample.font, revision: sample.revision }
}

// Only a read says whether there's an update, and to which revision.
pub fn view_with_update(state: State, id: Str, sample: Sample) -> SampleView {
  SampleView {
    ..view_of(id, sample),
    update: update_status.for_sample(state, sample),
    latest_revision: state.latest_number(sample.font),
  }
}

fn list(caller: SignedIn<Text>, request: Request, wanted: Wanted) -> ListPage<SampleView> {
  turns.read(request, :list, state => {
    viewer = access.viewer_for(caller)
    rows = state.samples.all().under(viewer.customer())
    page = rows.page(wanted.from, wanted.limit, ((_, id), stored) => {
      view_with_update(state, id, try access.read_sample(viewer, stored))
    })

    ListPage { items: page.items, next: page.next }
  })
}

fn show(caller: SignedIn<Text>, request: Request, id: Str) -> SampleView {
  database.read(request, state => {
    sample = access.sample(state, access.viewer_for(caller), id)
    SampleView { ..view_with_update(state, id, sample), layout: sample.layout }
  })
}

data NewSample is Json { name: Name, font: Text, revision: Int, layout: Layout }

fn create(caller: SignedIn<Text>, request: Request, new: NewSample) -> Response {
  claim before Private<Sample>.new(_, saved) {
    saved.font == new.font and saved.revision == new.revision
  }

  sample = Sample { name: new.name, font: new.font, revision: new.revision, layout: new.layout }
  database.write(request, caller, (state, tx) => {
    _ = state.revision(sample.font, sample.revision)
    id = tx.new_id()
    state.samples.insert(access.writer_for(tx).key(id), Private(tx.user_id, sample))
    Created(view_of(id, sample)).respond()
  })
}

data RevisedSample is Json { name: Name, layout: Layout }

fn revise(caller: SignedIn<Text>, request: Request, id: Str, new: RevisedSample) -> Response {
  database.write(request, caller, (state, tx) => {
    viewer = access.writer_for(tx)
    sample = Sample { ..access.sample(state, viewer, id), name: new.name, layout: new.layout }
    state.samples.put(viewer.key(id), Private(tx.user_id, sample))
    http.json_of(200, view_of(id, sample))
  })
}

fn delete(caller: SignedIn<Text>, request: Request, id: Str) -> Response {
  database.write(request, caller, (state, tx) => {
    viewer = access.writer_for(tx)
    _ = access.sample(state, viewer, id)
    state.samples.remove(viewer.key(id))
    http.empty(204)
  })
}

// Each customer's private documents.
import error
import json { Json }
import server/http { Created, Reply, Request, Response, SignedIn }
import server/private_rows { Private }
import server/verbs { Verbs }
import ./access
import ./document_layouts { DocumentLayout }
import ./document_revisions
import ./limits
import ./paging { ListPage, Wanted }
import ./state { database, Document, FontRevisions, Name, State }
import ./turns
import ./update_status { UpdateStatus }

pub fn add_routes(edit router: http.Router<Text>) {
  router.with(limits.queued_read, group => group.read("GET /documents", list))
  router.read("GET /documents/:id", show)
  router.write("DELETE /documents/:id", delete)

  router.with(limits.document_upload, group => {
    group.write("POST /documents", create)
    group.write("PUT /documents/:id", revise)
  })
}

pub data DocumentView is Json {
  id: Text,
  name: Text,
  fonts: FontRevisions,
  update: UpdateStatus? = none,
  latest_revisions: FontRevisions? = none,
  layout: DocumentLayout? = none,
}

fn view_of(id: Str, document: Document) -> DocumentView {
  DocumentView { id, name: document.name, fonts: document.fonts }
}

// Only a read says whether there's an update, and to which revisions.
pub fn view_with_update(state: State, id: Str, document: Document) -> DocumentView {
  DocumentView {
    ..view_of(id, document),
    update: update_status.for_document(state, document),
    latest_revisions: document_revisions.latest_revisions(state, document),
  }
}

fn list(caller: SignedIn<Text>, request: Request, wanted: Wanted) -> ListPage<DocumentView> {
  turns.read(request, :list, state => {
    viewer = access.viewer_for(caller)
    rows = state.documents.all().under(viewer.customer())
    page = rows.page(wanted.from, wanted.limit, ((_, id), stored) => {
      view_with_update(state, id, try access.read_document(viewer, stored))
    })

    ListPage { items: page.items, next: page.next }
  })
}

fn show(caller: SignedIn<Text>, request: Request, id: Str) -> DocumentView {
  database.read(request, state => {
    document = access.document(state, access.viewer_for(caller), id)
    DocumentView { ..view_with_update(state, id, document), layout: document.layout }
  })
}

fn checked(name: Name, fonts: FontRevisions, layout: DocumentLayout) -> Document {
  if not layout.uses_only(fonts) {
    refusal = error.bad_request("has a style whose font isn't one of the document's")
    fail error.with_field(refusal, "layout")
  }

  Document { name, fonts, layout }
}

data NewDocument is Json { name: Name, fonts: FontRevisions, layout: DocumentLayout }

fn create(caller: SignedIn<Text>, request: Request, new: NewDocument) -> Response {
  claim before Private<Document>.new(_, saved) { saved.fonts == new.fonts }

  document = checked(new.name, new.fonts, new.layout)
  database.write(request, caller, (state, tx) => {
    state.check_released(document.fonts)
    id = tx.new_id()
    state.documents.insert(access.writer_for(tx).key(id), Private(tx.user_id, document))
    Created(view_of(id, document)).respond()
  })
}

data RevisedDocument is Json { name: Name, layout: DocumentLayout }

fn revise(caller: SignedIn<Text>, request: Request, id: Str, new: RevisedDocument) -> Response {
  database.write(request, caller, (state, tx) => {
    viewer = access.writer_for(tx)
    document = checked(new.name, access.document(state, viewer, id).fonts, new.layout)
    state.documents.put(viewer.key(id), Private(tx.user_id, document))
    http.json_of(200, view_of(id, document))
  })
}

fn delete(caller: SignedIn<Text>, request: Request, id: Str) -> Response {
  database.write(request, caller, (state, tx) => {
    viewer = access.writer_for(tx)
    _ = access.document(state, viewer, id)
    state.documents.remove(viewer.key(id))
    http.empty(204)
  })
}

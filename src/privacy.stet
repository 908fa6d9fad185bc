// Proves that asking for a sample or a document by its id gives away nothing about anyone else's.
// Nothing calls this code. It's about `access.sample` and `access.document`, so find one that way
// in every route that names one.
import error
import server/private_rows { Private }
import ./access { Viewer }
import ./state { Document, Sample, State }

type Outcome<T> = found(T) | refused(error.Error)

fn look_up(state: State, viewer: Viewer, id: Str) -> Outcome<Sample> {
  :found(access.sample(state, viewer, id) catch refusal { return :refused(refusal) })
}

// Saving, changing or deleting another customer's sample makes no difference, even to a refusal.
pub fn ignores_other_customers(
  edit state: State,
  viewer: Viewer,
  asked_id: Str,
  owner: Str,
  id: Str,
  replacement: Private<Sample>?,
) -> ProofOnly<Bool> fails nothing {
  claim result

  if owner == viewer.customer() { return proof_only(true) }
  before = look_up(state, viewer, asked_id)
  if replacement is some(row) {
    state.samples.put((owner, id), row)
  } else {
    state.samples.remove((owner, id))
  }

  after = look_up(state, viewer, asked_id)
  proof_only(identical(before, after))
}

fn look_up_document(state: State, viewer: Viewer, id: Str) -> Outcome<Document> {
  :found(access.document(state, viewer, id) catch refusal { return :refused(refusal) })
}

pub fn ignores_other_documents(
  edit state: State,
  viewer: Viewer,
  asked_id: Str,
  owner: Str,
  id: Str,
  replacement: Private<Document>?,
) -> ProofOnly<Bool> fails nothing {
  claim result

  if owner == viewer.customer() { return proof_only(true) }
  before = look_up_document(state, viewer, asked_id)
  if replacement is some(row) {
    state.documents.put((owner, id), row)
  } else {
    state.documents.remove((owner, id))
  }

  after = look_up_document(state, viewer, asked_id)
  proof_only(identical(before, after))
}

// The only way to look inside a customer's sample or document. No role, not even the foundry's,
// gives a way in.
import error
import server/http
import server/private_rows { Private, Reader }
import server/saved_state { Tx }
import ./state { Document, Sample, State }

// Who is asking. The field is private, so that handlers can't read a row themselves.
pub check Viewer { reader: Reader }

pub fn viewer_for(caller: http.SignedIn<Text>) -> Viewer {
  claim result.reader.owner == caller.id

  Viewer { reader: private_rows.read_as(caller.id) }
}

// Who a change is for, which a handler can't set.
pub fn writer_for(tx: Tx) -> Viewer {
  claim result.reader.owner == tx.user_id

  Viewer { reader: private_rows.read_as(tx.user_id) }
}

pub fn Viewer.customer(self) -> Str { @reader.owner }

pub fn Viewer.key(self, id: Str) -> (Text, Text) { (@customer(), id) }

// Returns none if the sample is someone else's.
pub fn read_sample(viewer: Viewer, stored: Private<Sample>) -> read Sample? {
  from stored
  claim (result is not none) == (stored.owner == viewer.reader.owner)

  stored.read(viewer.reader)
}

// A stored sample, as its owner would see it. Only claims can call this.
pub spec fn stored_sample(state: State, owner: Str, id: Str) -> Sample? {
  state.samples.row((owner, id))?.read(private_rows.read_as(owner))
}

// Someone else's sample gets 404, as if it didn't exist.
pub fn sample(state: State, viewer: Viewer, id: Str) -> Sample {
  stored = error.found(state.samples.get(viewer.key(id)))
  error.found(read_sample(viewer, stored))
}

// The same three for documents.
pub fn read_document(viewer: Viewer, stored: Private<Document>) -> read Document? {
  from stored
  claim (result is not none) == (stored.owner == viewer.reader.owner)

  stored.read(viewer.reader)
}

pub spec fn stored_document(state: State, owner: Str, id: Str) -> Document? {
  state.documents.row((owner, id))?.read(private_rows.read_as(owner))
}

pub fn document(state: State, viewer: Viewer, id: Str) -> Document {
  stored = error.found(state.documents.get(viewer.key(id)))
  error.found(read_document(viewer, stored))
}

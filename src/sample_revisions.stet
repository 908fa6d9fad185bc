// Testing a customer's samples against another revision, and adopting it.
import format { Flat }
import json { Json }
import server/http { Request, Response, SignedIn }
import server/private_rows { Private }
import server/verbs { Verbs }
import ./access { Viewer }
import ./layouts { Comparison }
import ./limits
import ./state { database, Sample, State }
import ./turns
import ./verdicts { Both }

pub fn add_routes(edit router: http.Router<Text>) {
  router.write("PUT /samples/:id/revision", adopt)

  router.with(limits.queued_read, group => {
    group.read("GET /samples/:id/comparison", compare_one)
  })
}

// This sets the text in both revisions whatever their labels are, since a label says nothing about
// revisions that were skipped or characters that were missing.
pub fn compare(state: State, sample: Sample, number: Int) -> Comparison {
  claim if succeeds {
    state.fonts.row(sample.font) is some(font)
      and state.revisions.row((sample.font, sample.revision)) is some(adopted)
      and state.revisions.row((sample.font, number)) is some(offered)
      and result
        == layouts.compare(sample.layout, font.units_per_em, adopted.spacing, offered.spacing)
  }

  layouts.compare(
    sample.layout,
    state.font(sample.font).units_per_em,
    before: state.revision(sample.font, sample.revision).spacing,
    after: state.revision(sample.font, number).spacing,
  )
}

// The latest revision, unless another is named.
data Target is http.Query { revision: Int? = none }
data ComparisonView is Json { revisions: Both<Int>, comparison: Flat<Comparison> }

fn compare_one(
  caller: SignedIn<Text>,
  request: Request,
  id: Str,
  target: Target,
) -> ComparisonView {
  turns.read(request, :comparison, state => {
    compare_with(state, access.sample(state, access.viewer_for(caller), id), target)
  })
}

fn compare_with(state: State, sample: Sample, target: Target) -> ComparisonView {
  claim if succeeds {
    number = target.revision else state.revisions.count_under(sample.font)
    result.revisions == Both { before: sample.revision, after: number }
      and result.comparison == Flat(compare(state, sample, number))
  }

  number = target.revision else state.latest_number(sample.font)
  ComparisonView {
    revisions: Both { before: sample.revision, after: number },
    comparison: Flat(compare(state, sample, number)),
  }
}

// It has to be named, so that nobody adopts a revision that came out after their test.
data Adoption is Json { revision: Int }

fn adopt(caller: SignedIn<Text>, request: Request, id: Str, adoption: Adoption) -> Response {
  claim before move_sample(_, _, moved, number) { moved == id and number == adoption.revision }

  database.write(request, caller, (state, tx) => {
    move_sample(edit state, access.writer_for(tx), id, adoption.revision)
    http.empty(204)
  })
}

fn move_sample(edit state: State, viewer: Viewer, id: Str, number: Int) {
  claim if succeeds { moves_only(old state, state, viewer.customer(), id, number) }

  sample = Sample { ..access.sample(state, viewer, id), revision: number }
  _ = state.revision(sample.font, number)
  state.samples.put(viewer.key(id), Private(viewer.customer(), sample))
}

// Whether a change leaves this sample on its font and its revision. It may add or delete it.
spec fn stays(before: State, after: State, owner: Str, id: Str) -> Bool {
  if access.stored_sample(before, owner, id) is some(was)
      and access.stored_sample(after, owner, id) is some(now) {
    now.font == was.font and now.revision == was.revision
  } else {
    true
  }
}

pub spec fn moves_no_sample(before: State, after: State) -> Bool {
  every owner: Text, id: Text { stays(before, after, owner, id) }
}

// Whether a change moves this sample to that revision, and moves no other.
pub spec fn moves_only(before: State, after: State, owner: Str, id: Str, number: Int) -> Bool {
  access.stored_sample(before, owner, id) is some(was)
    and access.stored_sample(after, owner, id) == Sample { ..was, revision: number }
    and every other_owner: Text, other_id: Text {
      (other_owner == owner and other_id == id) or stays(before, after, other_owner, other_id)
    }
}

// What a revision would do to everything that a customer has saved in its font.
import json { Json }
import server/http { Request, SignedIn }
import server/store
import server/verbs { Verbs }
import ./access { Viewer }
import ./document_comparisons { DocumentComparison }
import ./document_revisions
import ./layouts { Comparison }
import ./limits
import ./missing_characters { needs_guess }
import ./paging { ListPage, Wanted }
import ./sample_revisions
import ./state { Document, FontRevisions, Sample, State }
import ./turns
import ./verdicts { Both, Verdict }

pub fn add_routes(edit router: http.Router<Text>) {
  router.with(limits.queued_read, group => {
    group.read("GET /fonts/:font/revisions/:number/impact", list)
  })
}

type Kind = sample | document

// `text_size` is in bytes, and the time that a comparison takes goes by it.
data Saved { id: Text, kind: Kind, text_size: Size }

// `revision` is the one that it has adopted.
data Impact is Json {
  kind: Kind,
  id: Text,
  name: Text,
  revision: Int,
  verdict: Verdict,
  pages: Both<Int>,
  estimated: Bool,
}

fn impact_on_sample(state: State, id: Str, sample: Sample, number: Int) -> Impact {
  claim if succeeds {
    comparison = sample_revisions.compare(state, sample, number)
    missing = comparison.missing_characters
    result.verdict == comparison.verdict
      and result.pages == comparison.pages
      and result.estimated == (missing.before.size + missing.after.size > 0)
  }

  // Unless the customer is told otherwise, both revisions had a width for all of their text.
  claim if succeeds and not result.estimated {
    state.revisions.row((sample.font, sample.revision)) is some(adopted)
      and state.revisions.row((sample.font, number)) is some(offered)
      and sample.layout.is_covered_by(adopted.spacing)
      and sample.layout.is_covered_by(offered.spacing)
  }

  Comparison { verdict, pages, missing_characters, .. } =
    sample_revisions.compare(state, sample, number)
  Impact {
    kind: :sample,
    id,
    name: sample.name,
    revision: sample.revision,
    verdict,
    pages,
    estimated: needs_guess(missing_characters),
  }
}

fn impact_on_document(state: State, id: Str, document: Document, font: Str, number: Int) -> Impact {
  claim if succeeds {
    comparison = document_revisions.compare(state, document, with_one_moved(document, font, number))
    result.verdict == comparison.verdict
      and result.pages == comparison.pages
      and result.estimated == comparison.estimated
  }

  DocumentComparison { verdict, pages, estimated, .. } =
    document_revisions.compare(state, document, with_one_moved(document, font, number))
  revision = document.fonts[font]
  Impact { kind: :document, id, name: document.name, revision, verdict, pages, estimated }
}

fn with_one_moved(document: Document, font: Str, number: Int) -> FontRevisions {
  require document.fonts.has(font)
  claim every id: Text {
    result.get(id) == if id == font { some(number) } else { document.fonts.get(id) }
  }

  var offered = copy document.fonts
  offered[font] = number
  offered
}

fn list(
  caller: SignedIn<Text>,
  request: Request,
  font: Str,
  number: Int,
  wanted: Wanted,
) -> ListPage<Impact> {
  // The list comes from two tables, so its cursor is the last item's id. As in every list, anything
  // else gets the first page.
  last_id = if is_id(wanted.from) { wanted.from } else { "" }
  turns.read(request, :impact, state => {
    _ = state.revision(font, number)
    viewer = access.viewer_for(caller)
    rest = saved_in(state, viewer, font).filter(it => it.id > last_id)
    limit = limits.page_size(wanted.limit, rest.map(it => it.text_size))
    items = impacts_on(state, viewer, rest.first_items(limit), font, number)
    next = if rest.size > items.size { items.last()?.id } else { none }
    ListPage { items, next }
  })
}

fn impacts_on(state: State, viewer: Viewer, page: [Saved], font: Str, number: Int) -> List<Impact> {
  // A request may have waited long for its turn, so its work has to be brief.
  proved require page.size == 1 or page.sum(it => it.text_size) <= limits.max_page_text

  page.map((Saved { id, kind, .. }) => match kind {
    :sample => impact_on_sample(state, id, access.sample(state, viewer, id), number)
    :document => impact_on_document(state, id, access.document(state, viewer, id), font, number)
  })
}

// Whether this has the form of the ids that the library's `Tx.new_id` makes, which is 32 hex
// digits.
fn is_id(text: Str) -> Bool {
  text.size == 32 and text.bytes.all(byte => byte is '0'..='9' | 'a'..='f')
}

// The viewer's samples and documents in this font. `Tx.new_id` makes ids that sort in the order
// that they were made.
fn saved_in(state: State, viewer: Viewer, font: Str) -> List<Saved> {
  samples = saved_of_kind(:sample, state.samples, viewer, stored => {
    sample = try access.read_sample(viewer, stored)
    if sample.font == font { some(sample.layout.text.size) } else { none }
  })

  documents = saved_of_kind(:document, state.documents, viewer, stored => {
    document = try access.read_document(viewer, stored)
    if not document.fonts.has(font) { return none }
    some(document.layout.blocks.sum(it => it.text.size))
  })

  (samples + documents).sorted_by(it => it.id)
}

// The viewer's rows in one table, apart from those for which `text_size_of` returns none.
fn saved_of_kind<T: Copy + Owned>(
  kind: Kind,
  rows: store.Table<(Text, Text), T>,
  viewer: Viewer,
  text_size_of: fn(T) -> Size?,
) -> List<Saved> {
  var found = List<Saved>()
  for row in rows.all().under(viewer.customer()) {
    text_size = row.read(text_size_of) else continue
    found.push(Saved { id: row.key().1, kind, text_size })
  }

  found
}

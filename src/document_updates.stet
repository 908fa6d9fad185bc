// Testing a customer's document against other revisions of its fonts, and adopting them.
import error
import format { Flat }
import json { Json }
import server/http { Request, Response, SignedIn }
import server/private_rows { Private }
import server/verbs { Verbs }
import ./access { Viewer }
import ./document_comparisons { DocumentComparison, FontUpdate, FontUpdates }
import ./layouts { Both }
import ./state { database, Document, FontRevisions, State }
import ./turns

pub fn add_routes(edit router: http.Router<Text>) {
  router.write("PUT /documents/:id/revisions", adopt)

  router.with(turns.route_options, group => {
    group.read("GET /documents/:id/comparison", compare_one)
  })
}

// Returns the document's revisions, once the fonts that are named have moved. `field` is where the
// request named them.
fn moved(state: State, document: Document, named: FontRevisions, field: Str) -> FontRevisions {
  var fonts = copy document.fonts
  for font, number in named {
    if not fonts.has(font) {
      fail error.with_field(error.bad_request("names a font that isn't the document's"), field)
    }

    fonts[font] = number
  }

  state.check_released(named)
  fonts
}

// `offered` has a revision for each of the document's fonts.
pub fn compare(state: State, document: Document, offered: FontRevisions) -> DocumentComparison {
  var updates = FontUpdates()
  for font, adopted in document.fonts {
    updates[font] = FontUpdate {
      units_per_em: state.font(font).units_per_em,
      before: state.revision(font, adopted).spacing,
      after: state.revision(font, offered[font]).spacing,
    }
  }

  document_comparisons.compare(document.layout, updates)
}

// Reads "FONT:2,FONT:3". Returns none if it names no font, or one twice.
fn parse_revisions(text: Str) -> FontRevisions? {
  var named = Map<Text, Int>()
  for part in text.split(',') {
    (font, number) = part.cut(':')
    if named.has(font) { return none }
    named[font] = try (try number).to_int()
  }

  FontRevisions.of(named)
}

// An empty `to` is refused, and not taken to mean the latest revisions.
data Target { to: Text? = none }
Target is http.Query { null_is_none = false }

data ComparisonView is Json {
  revisions: Map<Text, Both<Int>>,
  comparison: Flat<DocumentComparison>,
}

fn compare_one(
  caller: SignedIn<Text>,
  request: Request,
  id: Str,
  target: Target,
) -> ComparisonView {
  named = target.to.map(to => {
    error.check_field("to", parse_revisions(to), "must be 1 to 8 different fonts, as in A:2,B:3")
  })

  turns.read(request, :comparison, state => {
    compare_with(state, access.document(state, access.viewer_for(caller), id), named)
  })
}

// If no revisions are named, this tries every font's latest.
fn compare_with(state: State, document: Document, named: FontRevisions?) -> ComparisonView {
  offered = moved(state, document, named else latest_revisions(state, document), "to")
  var revisions = Map<Text, Both<Int>>()
  for font, adopted in document.fonts {
    revisions[font] = Both { before: adopted, after: offered[font] }
  }

  ComparisonView { revisions, comparison: Flat(compare(state, document, offered)) }
}

fn latest_revisions(state: State, document: Document) -> FontRevisions {
  Map.of(document.fonts.keys(), font => (font, state.latest_number(font)))
}

data Adoption is Json { fonts: FontRevisions }

fn adopt(caller: SignedIn<Text>, request: Request, id: Str, adoption: Adoption) -> Response {
  database.write(request, caller, (state, tx) => {
    move_document(edit state, access.writer_for(tx), id, adoption.fonts)
    http.empty(204)
  })
}

fn move_document(edit state: State, viewer: Viewer, id: Str, named: FontRevisions) {
  document = access.document(state, viewer, id)

  // allow(slow-guard): a document has at most 50 styles
  adopted = Document { ..document, fonts: moved(state, document, named, "fonts") }
  state.documents.put(viewer.key(id), Private(viewer.customer(), adopted))
}

// Testing a customer's document against other revisions of its fonts, and adopting them.
import error
import format { Flat }
import json { Json }
import server/http { Request, Response, SignedIn }
import server/private_rows { Private }
import server/verbs { Verbs }
import ./access { Viewer }
import ./document_comparisons { DocumentComparison, FontUpdate, FontUpdates, is_safe_for }
import ./limits
import ./state { database, Document, FontRevisions, State }
import ./turns
import ./verdicts { Both }

pub fn add_routes(edit router: http.Router<Text>) {
  router.write("PUT /documents/:id/revisions", adopt)

  router.with(limits.queued_read, group => {
    group.read("GET /documents/:id/comparison", compare_one)
  })
}

// Returns the document's revisions, once the fonts that are named have moved. `field` is where the
// request named them.
fn moved(state: State, document: Document, named: FontRevisions, field: Str) -> FontRevisions {
  claim if succeeds { is_moved(result, document.fonts, named) }

  var fonts = copy document.fonts
  for font, number in named {
    if not fonts.has(font) {
      fail error.with_field(error.bad_request("names a font that isn't the document's"), field)
    }

    fonts[font] = number
  }

  state.check_released(named)
  fonts
}

// Whether every font that's named has gone to its revision, and the others have stayed.
spec fn is_moved(now: Map<Text, Int>, was: Map<Text, Int>, named: Map<Text, Int>) -> Bool {
  every font: Text {
    now.has(font) == was.has(font) and now.get(font) == (named.get(font) else was.get(font))
  }
}

// `offered` has a revision for each of the document's fonts.
pub fn compare(state: State, document: Document, offered: FontRevisions) -> DocumentComparison {
  claim if succeeds {
    result == document_comparisons.compare(document.layout, font_updates(state, document, offered))
  }

  claim if succeeds and every paragraph in document.layout.paragraphs() {
    is_safe_for(paragraph, font_updates(state, document, offered))
  } {
    result.verdict is :unchanged
  }

  document_comparisons.compare(document.layout, font_updates(state, document, offered))
}

pub fn font_updates(state: State, document: Document, offered: FontRevisions) -> FontUpdates {
  claim if succeeds {
    every id: Text { result.has(id) == document.fonts.has(id) }
  }

  claim if succeeds {
    every id, update in result {
      state.fonts.row(id)?.units_per_em == update.units_per_em
        and document.fonts.get(id) is some(adopted)
        and identical(state.revisions.row((id, adopted))?.spacing, some(update.before))
        and offered.get(id) is some(number)
        and identical(state.revisions.row((id, number))?.spacing, some(update.after))
    }
  }

  var updates = FontUpdates()
  for font, adopted in document.fonts {
    updates[font] = FontUpdate {
      units_per_em: state.font(font).units_per_em,
      before: state.revision(font, adopted).spacing,
      after: state.revision(font, offered[font]).spacing,
    }
  }

  updates
}

// Reads "FONT:2,FONT:3". Returns none if it names no font, or one twice.
fn parse_revisions(text: Str) -> FontRevisions? {
  var named = Map<Text, Int>()
  for part in text.split(',') {
    (font, number) = part.cut(':')
    if named.has(font) { return none }
    named[font] = try (try number).to_int()
  }

  FontRevisions.of(named)
}

// An empty `to` is refused, and not taken to mean the latest revisions.
data Target { to: Text? = none }
Target is http.Query { null_is_none = false }

data ComparisonView is Json {
  revisions: Map<Text, Both<Int>>,
  comparison: Flat<DocumentComparison>,
}

fn compare_one(
  caller: SignedIn<Text>,
  request: Request,
  id: Str,
  target: Target,
) -> ComparisonView {
  named = target.to.map(to => {
    error.check_field("to", parse_revisions(to), "must be 1 to 8 different fonts, as in A:2,B:3")
  })

  turns.read(request, :comparison, state => {
    compare_with(state, access.document(state, access.viewer_for(caller), id), named)
  })
}

// If no revisions are named, this tries every font's latest.
fn compare_with(state: State, document: Document, named: FontRevisions?) -> ComparisonView {
  claim if succeeds {
    offered = moved(state, document, named else latest_revisions(state, document), "to")
    result.comparison == Flat(compare(state, document, offered))
      and every font, adopted in document.fonts {
        result.revisions.get(font) is some(shown)
          and shown.before == adopted
          and shown.after == offered.get(font)
      }
  }

  offered = moved(state, document, named else latest_revisions(state, document), "to")
  var revisions = Map<Text, Both<Int>>()
  for font, adopted in document.fonts {
    revisions[font] = Both { before: adopted, after: offered[font] }
  }

  ComparisonView { revisions, comparison: Flat(compare(state, document, offered)) }
}

pub fn latest_revisions(state: State, document: Document) -> FontRevisions {
  claim every font, _ in document.fonts { result.get(font) == state.revisions.count_under(font) }

  Map.of(document.fonts.keys(), font => (font, state.latest_number(font)))
}

data Adoption is Json { fonts: FontRevisions }

fn adopt(caller: SignedIn<Text>, request: Request, id: Str, adoption: Adoption) -> Response {
  claim before move_document(_, _, its_id, named) { its_id == id and named == adoption.fonts }

  database.write(request, caller, (state, tx) => {
    move_document(edit state, access.writer_for(tx), id, adoption.fonts)
    http.empty(204)
  })
}

fn move_document(edit state: State, viewer: Viewer, id: Str, named: FontRevisions) {
  claim if succeeds { moves_only(old state, state, viewer.customer(), id, named) }

  document = access.document(state, viewer, id)

  // allow(slow-guard): a document has at most 50 styles
  adopted = Document { ..document, fonts: moved(state, document, named, "fonts") }
  state.documents.put(viewer.key(id), Private(viewer.customer(), adopted))
}

// Whether a change leaves this document on its fonts and their revisions. It may add or delete it.
spec fn stays(before: State, after: State, owner: Str, id: Str) -> Bool {
  if access.stored_document(before, owner, id) is some(was)
      and access.stored_document(after, owner, id) is some(now) {
    now.fonts == was.fonts
  } else {
    true
  }
}

pub spec fn moves_no_document(before: State, after: State) -> Bool {
  every owner: Text, id: Text { stays(before, after, owner, id) }
}

// Whether a change moves this document to all of those revisions, and moves no other.
pub spec fn moves_only(
  before: State,
  after: State,
  owner: Str,
  id: Str,
  named: FontRevisions,
) -> Bool {
  access.stored_document(before, owner, id) is some(was)
    and access.stored_document(after, owner, id) is some(now)
    and is_moved(now.fonts, was.fonts, named)
    and every other_owner: Text, other_id: Text {
      (other_owner == owner and other_id == id) or stays(before, after, other_owner, other_id)
    }
}

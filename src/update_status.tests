// Checks `update` against the labels, and against setting the text in full.
import ./document_layouts { Block, DocumentLayout, Style }
import ./examples { Edit, small_font }
import ./layouts { Layout }
import ./notes { Window }
import ./reviews { Label, Review }
import ./sample_revisions
import ./state { Font, Revision }
import ./verdicts { Verdict }

// Most edits would earn `may_move_text`, so some releases only add a glyph that the font lacks.
type Release = unedited | adding_c | adding_x_2 | edited(Edit)
type Releases = List<Release> where it.size <= 4
type Position = Int where 0 <= it <= 4
data History { releases: Releases, adopted: Position }

// No revision has a q.
table Letter | text: Str {
  a          | "a"
  b          | "b"
  c          | "c"
  q          | "q"
  space      | " "
  line_end   | "\r\n"
}

type Letters = List<Letter> where 1 <= it.size <= 6

fn text_of(letters: Letters) -> Text { letters.map(letter => letter.text).join("") }

// `later` has the labels of the revisions after the adopted one.
data Adopted { number: Int, later: List<Label> }

fn add_font(edit state: State, font: Str, history: History) -> Adopted {
  state.fonts.insert(font, Font { name: "Small", units_per_em: 1000 })
  var edits = List<Edit>(), labels = List<Label>()
  for at, release in [Release.unedited] + history.releases {
    match release {
      :unedited => {}
      :adding_c => edits.push(:width(2, 2))
      :adding_x_2 => edits.push(:width(5, 2))
      :edited(step) => edits.push(step)
    }

    spacing = Frozen.of(small_font(edits))
    before = state.revisions.get((font, at))?.spacing
    label = Review(before, spacing, Window { offset: 0, limit: 0 }).label
    revision = Revision { spacing, label, note_count: 0, summary: "", released_at: Moment.epoch() }
    state.revisions.insert((font, at + 1), revision)
    labels.push(label)
  }

  number = history.adopted % labels.size + 1
  Adopted { number, later: labels[number..] }
}

// `verdict` is the comparison's, with every font on its latest revision.
fn modeled(later: [Label], verdict: Verdict) -> UpdateStatus {
  if later.is_empty() { return :on_latest }
  if later.all(label => label is :layout_safe) and verdict is :unchanged { return :layout_stays }
  :compare_first
}

test "a sample's update agrees with its labels and its comparison" (
  history: History,
  letters: Letters,
) {
  var state = State {}
  adopted = add_font(edit state, "text", history)
  layout = Layout { text: text_of(letters), size: 10, line_width: 15, lines_per_page: 2 }
  sample = Sample { name: "Report", font: "text", revision: adopted.number, layout }
  verdict = sample_revisions.compare(state, sample, history.releases.size + 1).verdict
  expect for_sample(state, sample) == modeled(adopted.later, verdict)
}

type FontName = bold | text
type SmallBlocks = List<(FontName, Letters)> where 1 <= it.size <= 3

test "a document's update agrees with its labels and its comparison" (
  histories: [History; 2],
  blocks: SmallBlocks,
) {
  var state = State {}, fonts = Map<Text, Int>(), later = List<Label>()
  for font in FontName.all {
    adopted = add_font(edit state, font.name, histories[Int(font)])
    fonts[font.name] = adopted.number
    later += adopted.later
  }

  layout = DocumentLayout {
    page_height: 20,
    styles: Map.of(FontName.all, font => {
      ("in {font}", Style { font: font.name, size: 10, line_width: 15, leading: 10 })
    }),
    blocks: blocks.map(((font, letters)) => Block { style: "in {font}", text: text_of(letters) }),
  }

  document = Document { name: "Annual", fonts, layout }
  verdict = document_revisions.compare(state, document, latest_revisions(state, document)).verdict
  expect for_document(state, document) == modeled(later, verdict)
}

import ./document_layouts { Block, Style }
import ./examples { spacing_from }
import ./layouts { Length }

fn spacing_with(space_width: Int, o_width: Int) -> Frozen<Spacing> {
  Frozen.of(spacing_from("\{\"widths\":\{\" \":{space_width},\"o\":{o_width}}}"))
}

// In a font that's updated, "oo oo" goes from one line to two.
fn updates(to_text: Bool = true, to_bold: Bool = true) -> FontUpdates {
  text = FontUpdate {
    units_per_em: 1000,
    before: spacing_with(250, 500),
    after: spacing_with(250, if to_text { 501 } else { 500 }),
  }

  bold = FontUpdate {
    units_per_em: 2000,
    before: spacing_with(500, 1000),
    after: spacing_with(500, if to_bold { 1002 } else { 1000 }),
  }

  Map.of_pairs([("text", text), ("bold", bold)])
}

const body = Style { font: "text", size: 10, line_width: 22.5, leading: 10 }
const head = Style { ..body, font: "bold" }
const chapter = Style { ..head, new_page: true }
const kept = Style { ..head, keep_with_next: true }

// A / stands for a line feed.
fn layout_of(page_height: Length, blocks: [(Style, Str)]) -> DocumentLayout {
  DocumentLayout {
    page_height,
    styles: Map.of_pairs(List.filled_by(blocks.size, at => ("{at}", blocks[at].0))),
    blocks: List.filled_by(blocks.size, at => {
      Block { style: "{at}", text: blocks[at].1.replace("/", "\n") }
    }),
  }
}

fn both(before: Int, after: Int) -> Both<Int> { Both { before, after } }

fn DocumentComparison.reflowed(self) -> List<Int> { @reflows.map(it => it.paragraph) }

fn DocumentComparison.moved(self) -> List<(Int, Int, Int)> {
  @moves.map(it => (it.paragraph, it.before, it.after))
}

test "two updates together add a page that neither adds alone" {
  layout = layout_of(30, [(head, "oo oo"), (body, "oo oo")])
  to_text = each(true, false)
  one = compare(layout, updates(to_text, to_bold: not to_text))
  expect one.verdict == :lines_change and one.lines == both(2, 3) and one.pages == both(1, 1)
  expect one.changed_pages == [1]

  all = compare(layout, updates())
  expect all.verdict == :page_count_changes and all.lines == both(2, 4) and all.pages == both(1, 2)
  expect all.reflowed() == [1, 2] and all.changed_pages == [1, 2] and all.moves == []
  expect not all.estimated
}

test "a chapter takes up the slack" {
  layout = layout_of(20, [(chapter, "o"), (body, "oo oo/o"), (chapter, "o"), (body, "o")])
  found = compare(layout, updates())
  expect found.verdict == :page_breaks_change
  expect found.lines == both(5, 6) and found.pages == both(3, 3)
  expect found.reflowed() == [2] and found.changed_pages == [1, 2] and found.moves == []
}

test "a heading stays with its text" {
  keep_with_next = each(true, false)
  heading = Style { ..head, leading: 15, space_before: 10, keep_with_next }
  found = compare(layout_of(45, [(body, "oo oo"), (heading, "o"), (body, "o/o/o")]), updates())
  expect found.verdict == :page_breaks_change and found.pages == both(2, 2)
  expect found.moved() == if keep_with_next { [(2, 1, 2), (3, 1, 2)] } else { [(3, 1, 2)] }
}

test "widow control can add a page, and move a paragraph" {
  controlled = Style { ..body, widow_control: true }
  widow = compare(layout_of(30, [(controlled, "oo oo oo oo/o/o")]), updates())
  expect widow.pages == both(2, 3) and widow.moved() == [(2, 1, 2), (3, 2, 3)]
  plain = compare(layout_of(30, [(body, "oo oo oo oo/o/o")]), updates())
  expect plain.pages == both(2, 2) and plain.moved() == [(2, 1, 2)]

  orphan = compare(layout_of(40, [(controlled, "o/oo oo/oooo oooo")]), updates())
  expect orphan.pages == both(1, 2) and orphan.moved() == [(3, 1, 2)]
  expect compare(layout_of(40, [(body, "o/oo oo/oooo oooo")]), updates()).moves == []
}

test "keeps that can't be met still give pages" {
  (layout, page_count) = each(
    (layout_of(20, [(kept, "o/o/o/o/o")]), 3),
    (layout_of(30, [(body, "o"), (kept, "o"), (chapter, "o")]), 2),
  )

  found = compare(layout, updates())
  expect found.pages == both(page_count, page_count)
  expect found.verdict == :same_breaks and found.changed_pages == []
}

test "a guess in the font that stays makes the verdict uncertain" {
  found = compare(layout_of(30, [(head, "q"), (body, "oo")]), updates(to_bold: false))
  expect found.verdict == :uncertain and found.estimated
  expect found.missing_characters["bold"] == Both { before: ["q"], after: ["q"] }
  expect found.missing_characters["text"] == Both { before: [], after: [] }
}

test "an update to a font that no block uses changes nothing" {
  found = compare(layout_of(30, [(body, "oo oo")]), updates(to_text: false))
  expect found.verdict == :unchanged and found.missing_characters.keys() == ["text", "bold"]
}

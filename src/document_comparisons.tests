import random
import ./document_layouts { Block, Style }
import ./examples { plain_font, spacing_from }
import ./pagination { Space }

fn spacing_with(space_width: Int, o_width: Int) -> Frozen<Spacing> {
  Frozen.of(spacing_from(plain_font(space_width: space_width, o_width: o_width)))
}

// In a font that's updated, "oo oo" goes from one line to two.
fn updates(to_text: Bool = true, to_bold: Bool = true) -> FontUpdates {
  text = FontUpdate {
    units_per_em: 1000,
    before: spacing_with(250, 500),
    after: spacing_with(250, if to_text { 501 } else { 500 }),
  }

  bold = FontUpdate {
    units_per_em: 2000,
    before: spacing_with(500, 1000),
    after: spacing_with(500, if to_bold { 1002 } else { 1000 }),
  }

  Map.of_pairs([("text", text), ("bold", bold)])
}

const body = Style { font: "text", size: 10, line_width: 22.5, leading: 10 }
const head = Style { ..body, font: "bold" }
const chapter = Style { ..head, new_page: true }
const kept = Style { ..head, keep_with_next: true }

// A / stands for a line feed.
fn layout_of(page_height: Length, blocks: [(Style, Text)]) -> DocumentLayout {
  DocumentLayout {
    page_height,
    styles: Map.of_pairs(List.filled_by(blocks.size, at => ("{at}", blocks[at].0))),
    blocks: List.filled_by(blocks.size, at => {
      Block { style: "{at}", text: blocks[at].1.replace("/", "\n") }
    }),
  }
}

fn both(before: Int, after: Int) -> Both<Int> { Both { before, after } }

fn DocumentComparison.reflowed(self) -> List<Int> { @reflows.map(it => it.paragraph) }

fn DocumentComparison.moved(self) -> List<(Int, Int, Int)> {
  @moves.map(it => (it.paragraph, it.before, it.after))
}

test "two updates together add a page that neither adds alone" {
  layout = layout_of(30, [(head, "oo oo"), (body, "oo oo")])
  to_text = each(true, false)
  one = compare(layout, updates(to_text, to_bold: not to_text))
  expect one.verdict == :lines_change and one.lines == both(2, 3) and one.pages == both(1, 1)
  expect one.changed_pages == [1]

  all = compare(layout, updates())
  expect all.verdict == :page_count_changes and all.lines == both(2, 4) and all.pages == both(1, 2)
  expect all.reflowed() == [1, 2] and all.changed_pages == [1, 2] and all.moves == []
  expect not all.estimated
}

test "a chapter takes up the slack" {
  layout = layout_of(20, [(chapter, "o"), (body, "oo oo/o"), (chapter, "o"), (body, "o")])
  found = compare(layout, updates())
  expect found.verdict == :page_breaks_change
  expect found.lines == both(5, 6) and found.pages == both(3, 3)
  expect found.reflowed() == [2] and found.changed_pages == [1, 2] and found.moves == []
}

test "a heading stays with its text" {
  keep_with_next = each(true, false)
  heading = Style { ..head, leading: 15, space_before: 10, keep_with_next }
  found = compare(layout_of(45, [(body, "oo oo"), (heading, "o"), (body, "o/o/o")]), updates())
  expect found.verdict == :page_breaks_change and found.pages == both(2, 2)
  expect found.moved() == if keep_with_next { [(2, 1, 2), (3, 1, 2)] } else { [(3, 1, 2)] }
}

test "widow control can add a page, and move a paragraph" {
  controlled = Style { ..body, widow_control: true }
  widow = compare(layout_of(30, [(controlled, "oo oo oo oo/o/o")]), updates())
  expect widow.pages == both(2, 3) and widow.moved() == [(2, 1, 2), (3, 2, 3)]
  plain = compare(layout_of(30, [(body, "oo oo oo oo/o/o")]), updates())
  expect plain.pages == both(2, 2) and plain.moved() == [(2, 1, 2)]

  orphan = compare(layout_of(40, [(controlled, "o/oo oo/oooo oooo")]), updates())
  expect orphan.pages == both(1, 2) and orphan.moved() == [(3, 1, 2)]
  expect compare(layout_of(40, [(body, "o/oo oo/oooo oooo")]), updates()).moves == []
}

test "keeps that can't be met still give pages" {
  (layout, page_count) = each(
    (layout_of(20, [(kept, "o/o/o/o/o")]), 3),
    (layout_of(30, [(body, "o"), (kept, "o"), (chapter, "o")]), 2),
  )

  found = compare(layout, updates())
  expect found.pages == both(page_count, page_count)
  expect found.verdict == :same_breaks and found.changed_pages == []
}

test "a guess in the font that stays makes the verdict uncertain" {
  found = compare(layout_of(30, [(head, "q"), (body, "oo")]), updates(to_bold: false))
  expect found.verdict == :uncertain and found.estimated
  expect found.missing_characters["bold"] == Both { before: ["q"], after: ["q"] }
  expect found.missing_characters["text"] == Both { before: [], after: [] }
}

test "an update to a font that no block uses changes nothing" {
  found = compare(layout_of(30, [(body, "oo oo")]), updates(to_text: false))
  expect found.verdict == :unchanged and found.missing_characters.keys() == ["text", "bold"]
}

// A slow model of the rules for documents in README.md. It only sets words of o's, with one space
// between them.
data ModelLine { paragraph: Int, start: Int, end: Int, overflows: Bool }

// A line, and which one it is of the `count` in its paragraph.
data ModelSlot { line: ModelLine, style: Style, index: Int, count: Int }

// An o is `o_width` thousandths of an em in either font, and a space is 250.
fn model_paragraph(paragraph: Int, text: Str, style: Style, o_width: Int) -> List<ModelLine> {
  room = style.line_width.units * 1000
  var lines = List<ModelLine>(), start = 0
  loop {
    ends = List
      .filled_by(text.size - start + 1, it => start + it)
      .filter(end => end == text.size or (end > start and text[end - 1] == ' '))
    fitting = ends.filter(end => {
      ink = text[start..end].trim()
      (ink.count("o") * o_width + ink.count(" ") * 250) * style.size.units <= room
    })

    end = fitting.last() else ends[0]
    lines.push(ModelLine { paragraph, start, end, overflows: fitting.is_empty() })
    if end == text.size { return lines }
    start = end
  }
}

fn model_slots(blocks: [(Style, Text)], wider_fonts: [Text]) -> List<ModelSlot> {
  var slots = List<ModelSlot>(), number = 0
  for (style, text) in blocks {
    for paragraph in text.split('/') {
      number += 1
      o_width = if wider_fonts.has(style.font) { 501 } else { 500 }
      lines = model_paragraph(number, paragraph, style, o_width)
      for index, line in lines {
        slots.push(ModelSlot { line, style, index, count: lines.size })
      }
    }
  }

  slots
}

fn ModelSlot.must_start_page(self) -> Bool { @index == 0 and @style.new_page }

fn model_fits(page: [ModelSlot], page_height: Length) -> Bool {
  spaces = page[1..].filter(it => it.index == 0).sum(it => it.style.space_before.units)
  page.sum(it => it.style.leading.units) + spaces <= page_height.units
    and not page[1..].any(it => it.must_start_page())
}

fn model_may_end(rest: [ModelSlot], size: Int) -> Bool {
  if size == rest.size or rest[size].must_start_page() { return true }
  last = rest[size - 1]
  lines_left = last.count - 1 - last.index
  if lines_left == 0 { return not last.style.keep_with_next }
  not (last.style.widow_control and (last.index == 0 or lines_left == 1))
}

// Tries every size for each page.
fn model_pages(slots: [ModelSlot], page_height: Length) -> List<List<ModelLine>> {
  var pages = List<List<ModelLine>>(), rest = slots
  while not rest.is_empty() {
    sizes =
      List.filled_by(rest.size, it => it + 1).filter(it => model_fits(rest[..it], page_height))
    size = sizes.filter(it => model_may_end(rest, it)).max() else sizes[sizes.size - 1]
    pages.push(rest[..size].map(it => it.line))
    rest = rest[size..]
  }

  pages
}

fn model_page_of(paragraph: Int, pages: [List<ModelLine>]) -> Int {
  at = pages.find_where(page => page.any(it => it.paragraph == paragraph))
  (at else panic("every paragraph is on a page")) + 1
}

fn model_lines_of(paragraph: Int, slots: [ModelSlot]) -> List<ModelLine> {
  slots.map(it => it.line).filter(it => it.paragraph == paragraph)
}

fn expect_as_modeled(page_height: Length, blocks: [(Style, Text)], wider_fonts: [Text]) -> Verdict {
  layout = layout_of(page_height, blocks.map(((style, text)) => (style, "{text}/")))
  found = compare(layout, updates(wider_fonts.has("text"), wider_fonts.has("bold")))

  (old_slots, new_slots) = (model_slots(blocks, []), model_slots(blocks, wider_fonts))
  (before, after) = (model_pages(old_slots, page_height), model_pages(new_slots, page_height))
  expect found.lines == both(old_slots.size, new_slots.size)
  overflows =
    both(old_slots.count(it => it.line.overflows), new_slots.count(it => it.line.overflows))
  expect found.overflowing_lines == overflows
  expect found.pages == both(before.size, after.size)

  numbers = old_slots.filter(it => it.index == 0).map(it => it.line.paragraph)
  reflowed = numbers.filter(it => model_lines_of(it, old_slots) != model_lines_of(it, new_slots))
  expect found.reflowed() == reflowed
  expect found.moved()
    == numbers
      .map(it => (it, model_page_of(it, before), model_page_of(it, after)))
      .filter(it => it.1 != it.2)
  expect found.changed_pages == List
    .filled_by(before.size + after.size, it => it + 1)
    .filter(it => before.get(it - 1) != after.get(it - 1))

  old_starts = before.map(page => (page[0].paragraph, page[0].start))
  new_starts = after.map(page => (page[0].paragraph, page[0].start))
  shifts = blocks.any(((style, text)) => wider_fonts.has(style.font) and text.has('o'))
  expect found.verdict == model_verdict(
    before.size != after.size,
    old_starts != new_starts,
    not reflowed.is_empty(),
    shifts,
    overflows != both(0, 0),
  )
  found.verdict
}

table model_verdict(
  adds_pages: Bool,
  moves_starts: Bool,
  reflows: Bool,
  shifts: Bool,
  overflows: Bool,
) -> Verdict {
  true | _    | _    | _    | _    => :page_count_changes
  _    | true | _    | _    | _    => :page_breaks_change
  _    | _    | true | _    | _    => :lines_change
  _    | _    | _    | true | true => :uncertain
  _    | _    | _    | true | _    => :same_breaks
  _    | _    | _    | _    | _    => :unchanged
}

// Five o's overflow every line, on both sides.
fn random_word_size(edit rng: random.Rng) -> Int {
  if rng.below(20) == 0 { 5 } else { 1 + rng.below(3) }
}

fn random_block(edit rng: random.Rng) -> (Style, Text) {
  style = Style {
    font: if rng.below(2) == 0 { "text" } else { "bold" },
    size: 10,
    line_width: if rng.below(4) == 0 { 15 } else { 22.5 },
    leading: if rng.below(3) == 0 { 15 } else { 10 },
    space_before: Space(5 * rng.below(3)),
    new_page: rng.below(6) == 0,
    keep_with_next: rng.below(3) == 0,
    widow_control: rng.below(2) == 0,
  }

  paragraphs = List.filled_by(1 + rng.below(3), _ => {
    List.filled_by(rng.below(7), _ => "o".repeat(random_word_size(edit rng))).join(" ")
  })

  (style, paragraphs.join("/"))
}

test "documents compare as they do in a slow model" {
  var rng = random.new(1), verdicts = Set<Verdict>()
  for _ in 0..3_000 {
    blocks = List.filled_by(1 + rng.below(5), _ => random_block(edit rng))
    wider_fonts = updates().keys().filter(_ => rng.below(4) > 0)
    verdicts.add(expect_as_modeled(Length(15 + 5 * rng.below(12)), blocks, wider_fonts))
  }

  expect verdicts.size == Verdict.all.size
}

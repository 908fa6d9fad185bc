// Sets a document before and after an update to its fonts, and says what moves.
import json { Json }
import ./differences { Differences, TwiceSet, count_overflows, keeps_glyphs, lines_in, set_twice }
import ./document_layouts { DocumentLayout, Paragraph }
import ./lengths { Length, measure_of }
import ./lines { Line, Measure }
import ./missing_characters { Missing, covers_all, lists_missing, missing_in, needs_guess }
import ./notes { keeps_spacing }
import ./page_changes {
  Move, Paged, are_numbered, changed_pages, moves, page_change, paragraph_count,
}
import ./pagination { Flow, SetLine, paginate }
import ./reflows { Reflow, shows }
import ./shaping { label_speaks_for }
import ./spacing { Spacing, UnitsPerEm }
import ./verdicts { Both, Verdict }

pub data FontUpdate { units_per_em: UnitsPerEm, before: Frozen<Spacing>, after: Frozen<Spacing> }

// By each font's id.
pub type FontUpdates = Map<Text, FontUpdate>

pub data DocumentComparison {
  verdict: Verdict,
  lines: Both<Int>,
  overflowing_lines: Both<Int>,
  pages: Both<Int>,
  missing_characters: Map<Text, Missing>,
  estimated: Bool,
  changed_pages: List<Int>,
  moves: List<Move>,
  reflows: List<Reflow>,
}

pub DocumentComparison is Json

pub fn compare(layout: DocumentLayout, fonts: FontUpdates) -> DocumentComparison {
  require layout.uses_only(fonts)
  spec set = set_both_sides(layout.paragraphs(), fonts, layout.page_height)

  claim result.lines.before == set.before.lines.size and result.lines.after == set.after.lines.size
  claim result.pages.before == set.before.pages.size and result.pages.after == set.after.pages.size
  claim result.overflowing_lines.before == set.before.lines.count(it => it.line.overflows)
  claim result.overflowing_lines.after == set.after.lines.count(it => it.line.overflows)
  claim result.changed_pages == changed_pages(set.before, set.after)
  claim result.moves == moves(set.before, set.after)
  claim result.reflows == set.found.reflows

  claim (result.verdict is :unchanged) == set.found.is_unchanged
  claim (result.verdict is :unchanged | :same_breaks | :uncertain) == set.found.reflows.is_empty()
  claim (result.verdict is :page_count_changes) == (result.pages.before != result.pages.after)
  claim (result.verdict is :page_breaks_change)
    == (result.pages.before == result.pages.after
      and set.before.page_starts() != set.after.page_starts())
  claim if result.verdict is :same_breaks | :uncertain {
    (result.verdict is :uncertain)
      == (result.estimated or result.overflowing_lines != Both { before: 0, after: 0 })
  }

  // Nobody is promised the same breaks while a line of any paragraph overflows.
  claim if result.verdict is :same_breaks {
    every paragraph in layout.paragraphs() { not has_overflow(paragraph, fonts) }
  }

  claim if every paragraph in layout.paragraphs() { is_safe_for(paragraph, fonts) } {
    result.verdict is :unchanged
  }

  // Nobody is told that their lines hold while there's a page to proofread again.
  claim if result.verdict is :unchanged | :same_breaks | :uncertain {
    result.changed_pages.is_empty()
  }

  claim identical(result.missing_characters, missing_by_font(layout.paragraphs(), fonts))
  claim result.estimated
    == any _, missing in result.missing_characters { missing.before.size + missing.after.size > 0 }

  // Unless the customer is told otherwise, no width was guessed in any font.
  claim if not result.estimated {
    every paragraph in layout.paragraphs() {
      fonts.get(paragraph.style.font) is some(font)
        and font.before.covers(paragraph.text.char_list())
        and font.after.covers(paragraph.text.char_list())
    }
  }

  paragraphs = layout.paragraphs()
  BothSides { before, after, found } = take set_both_sides(paragraphs, fonts, layout.page_height)
  missing = missing_by_font(paragraphs, fonts)
  estimated = missing.any((_, it) => needs_guess(it))
  prove every paragraph in paragraphs {
    if not estimated {
      font = fonts[paragraph.style.font]
      font.before.covers(paragraph.text.char_list())
        and font.after.covers(paragraph.text.char_list())
    }
  } by {
    // The paragraph is one of its font's texts, and nothing is missing from those.
    spec id = paragraph.style.font
    spec texts = texts_in(id, paragraphs)
    prove missing[id].before.is_empty() and missing[id].after.is_empty()
    prove covers_all(fonts[id].before, texts) and covers_all(fonts[id].after, texts)
  }

  // Where every line holds, so does every page, and their starts needn't be compared.
  verdict = found.verdict(
    pages: if found.reflows.is_empty() { :same_count } else { page_change(before, after) },
    is_estimated: estimated,
  )

  DocumentComparison {
    verdict,
    lines: found.lines,
    overflowing_lines: found.overflowing_lines,
    pages: Both { before: before.pages.size, after: after.pages.size },
    missing_characters: missing,
    estimated,
    changed_pages: changed_pages(before, after),
    moves: moves(before, after),
    reflows: found.into_reflows(),
  }
}

data BothSides { before: Paged, after: Paged, found: Differences }

fn measure_for(paragraph: Paragraph, fonts: FontUpdates) -> Measure {
  require fonts.has(paragraph.style.font)
  spec em = fonts[paragraph.style.font].units_per_em
  claim every units: Int {
    (units <= result.line_width)
      == (units * paragraph.style.size.units <= paragraph.style.line_width.units * em)
  }

  claim em - 1 <= 2 * result.missing_width <= em

  style = paragraph.style
  measure_of(style.size, style.line_width, fonts[style.font].units_per_em)
}

fn lines_before(paragraph: Paragraph, fonts: FontUpdates) -> List<Line> {
  lines_in(fonts[paragraph.style.font].before, paragraph.text, measure_for(paragraph, fonts))
}

fn lines_after(paragraph: Paragraph, fonts: FontUpdates) -> List<Line> {
  lines_in(fonts[paragraph.style.font].after, paragraph.text, measure_for(paragraph, fonts))
}

spec fn has_overflow(paragraph: Paragraph, fonts: FontUpdates) -> Bool {
  (any line in lines_before(paragraph, fonts) { line.overflows })
    or any line in lines_after(paragraph, fonts) { line.overflows }
}

fn is_unmoved(paragraph: Paragraph, fonts: FontUpdates) -> Bool {
  font = fonts[paragraph.style.font]
  keeps_glyphs(paragraph.text, font.before, font.after)
}

// Whether the update to this paragraph's font is layout-safe, and adds none of its characters.
pub spec fn is_safe_for(paragraph: Paragraph, fonts: FontUpdates) -> Bool {
  fonts.get(paragraph.style.font) is some(font)
    and keeps_spacing(font.before, font.after)
    and label_speaks_for(paragraph.text.char_list(), font.before, font.after)
}

// The lines of the paragraph with this number, as the document holds them.
spec fn lines_of(number: Int, lines: [SetLine]) -> [Line] {
  lines.filter(it => it.paragraph == number).map(it => it.line)
}

spec fn counts_lines(found: Differences, before: [SetLine], after: [SetLine]) -> Bool {
  found.lines.before == before.size
    and found.lines.after == after.size
    and found.overflowing_lines.before == before.count(it => it.line.overflows)
    and found.overflowing_lines.after == after.count(it => it.line.overflows)
}

spec fn follow_styles(lines: [SetLine], paragraphs: [Paragraph]) -> Bool {
  every line in lines {
    paragraphs.get(line.paragraph - 1) is some(paragraph) and line.flow == paragraph.style.flow()
  }
}

fn set_both_sides(paragraphs: [Paragraph], fonts: FontUpdates, page_height: Length) -> BothSides {
  proved require every paragraph in paragraphs { fonts.has(paragraph.style.font) }

  // Each side has every line of every paragraph, in its style, and is cut into pages by the rules.
  claim every at, paragraph in paragraphs {
    lines_of(at + 1, result.before.lines) == lines_before(paragraph, fonts)
      and lines_of(at + 1, result.after.lines) == lines_after(paragraph, fonts)
  }

  claim follow_styles(result.before.lines, paragraphs)
  claim follow_styles(result.after.lines, paragraphs)
  claim paragraph_count(result.before.lines) == paragraphs.size
  claim paragraph_count(result.after.lines) == paragraphs.size
  claim result.before.pages == paginate(result.before.lines, page_height)
  claim result.after.pages == paginate(result.after.lines, page_height)

  claim counts_lines(result.found, result.before.lines, result.after.lines)
  claim if result.found.overflowing_lines == Both { before: 0, after: 0 } {
    every paragraph in paragraphs { not has_overflow(paragraph, fonts) }
  }

  claim result.found.is_unchanged == every paragraph in paragraphs { is_unmoved(paragraph, fonts) }
  claim result.found.is_unchanged
    or any paragraph in paragraphs { not is_safe_for(paragraph, fonts) }
  claim if result.found.reflows.is_empty() { result.before == result.after }

  // A paragraph is shown exactly when it breaks differently, and as it was set on each side.
  claim every at, paragraph in paragraphs {
    (any reflow in result.found.reflows { reflow.paragraph == at + 1 })
      == (lines_before(paragraph, fonts) != lines_after(paragraph, fonts))
  }

  claim every reflow in result.found.reflows {
    paragraphs.get(reflow.paragraph - 1) is some(paragraph)
      and shows(reflow.before, lines_before(paragraph, fonts), paragraph.text.char_list())
      and shows(reflow.after, lines_after(paragraph, fonts), paragraph.text.char_list())
  }

  var before = List<SetLine>(), after = List<SetLine>(), found = Differences()
  for at, paragraph in paragraphs {
    invariant found.added.size == at
      and every i in 0..at { found.added[i] == set_in_fonts(paragraphs[i], fonts) }

    invariant are_numbered(before) and paragraph_count(before) == at
    invariant are_numbered(after) and paragraph_count(after) == at
    invariant follow_styles(before, paragraphs[..at]) and follow_styles(after, paragraphs[..at])
    invariant every i in 0..at {
      lines_of(i + 1, before) == lines_before(paragraphs[i], fonts)
    }

    invariant every i in 0..at { lines_of(i + 1, after) == lines_after(paragraphs[i], fonts) }
    invariant counts_lines(found, before, after)
    invariant if found.reflows.is_empty() { before == after }

    set = set_in_fonts(paragraph, fonts)
    add_paragraph(edit before, at + 1, paragraph.style.flow(), set.before)
    add_paragraph(edit after, at + 1, paragraph.style.flow(), set.after)
    found.add(set)
  }

  BothSides { before: Paged(before, page_height), after: Paged(after, page_height), found }
}

fn set_in_fonts(paragraph: Paragraph, fonts: FontUpdates) -> TwiceSet {
  claim result.characters == paragraph.text.char_list()
  claim result.before == lines_before(paragraph, fonts)
  claim result.after == lines_after(paragraph, fonts)
  claim result.keeps_glyphs == is_unmoved(paragraph, fonts)

  font = fonts[paragraph.style.font]
  set_twice(paragraph.text, measure_for(paragraph, fonts), font.before, font.after)
}

fn add_paragraph(edit lines: List<SetLine>, number: Int, flow: Flow, broken: [Line]) {
  proved require are_numbered(lines) and paragraph_count(lines) == number - 1
  proved require every line in lines { line.paragraph < number }
  proved require broken.size > 0
    and every i in 0..broken.size { (broken[i].start == 0) == (i == 0) }
  claim lines == old lines + broken.map(line => SetLine { paragraph: number, line, flow })
  claim are_numbered(lines) and paragraph_count(lines) == number
  claim lines_of(number, lines) == broken
  claim lines.count(it => it.line.overflows)
    == (old lines).count(it => it.line.overflows) + count_overflows(broken)
  claim every other in 1..number { lines_of(other, lines) == lines_of(other, old lines) }

  for line in broken { lines.push(SetLine { paragraph: number, line, flow }) }
}

fn missing_by_font(paragraphs: [Paragraph], fonts: FontUpdates) -> Map<Text, Missing> {
  claim every id: Text { result.has(id) == fonts.has(id) }
  claim every id, font in fonts {
    texts = texts_in(id, paragraphs)
    result.get(id) is some(listed)
      and lists_missing(listed.before, font.before, texts)
      and lists_missing(listed.after, font.after, texts)
      and listed.before.is_empty() == covers_all(font.before, texts)
      and listed.after.is_empty() == covers_all(font.after, texts)
  }

  var missing = Map<Text, Missing>()
  for id, font in fonts {
    missing[id] = missing_in(texts_in(id, paragraphs), font.before, font.after)
  }

  missing
}

fn texts_in(font: Str, paragraphs: [Paragraph]) -> List<Str> {
  from paragraphs
  claim every paragraph in paragraphs { paragraph.style.font != font or result.has(paragraph.text) }
  claim every text in result {
    any paragraph in paragraphs { paragraph.style.font == font and paragraph.text == text }
  }

  paragraphs.filter(it => it.style.font == font).map(it => it.text)
}

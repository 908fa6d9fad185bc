// Cuts a document's lines into pages.
import ./lengths { Length, Points }
import ./lines { Line }
import ./page_rules { Galley, hold_lines, more_lines_take_more }

pub type Space = Points where 0 <= it <= 100_000

// The part of a paragraph's style that decides which pages its lines go on.
pub data Flow {
  leading: Length,
  space_before: Space = 0,
  new_page: Bool = false,
  keep_with_next: Bool = false,
  widow_control: Bool = false,
}

// A line of a document. The first paragraph is number 1.
pub data SetLine { paragraph: Int, line: Line, flow: Flow }

// The document's lines from `start` up to `end`.
pub data Page { start: Int, end: Int }

pub fn paginate(lines: [SetLine], page_height: Length) -> List<Page> {
  spec galley = Galley { lines, page_height: page_height.units }
  claim galley.breaks_into(result)

  // Whatever the keeps ask for, no line is lost or repeated, and none runs off its page.
  claim hold_lines(result, lines.size)
  claim every page in result { galley.height(page.start, page.end) <= page_height.units }

  var pages = List<Page>(), start = 0
  while start < lines.size {
    end = page_end(lines, start, page_height)
    pages.push(Page { start, end })
    start = end
  }

  pages
}

fn page_end(lines: [SetLine], start: Int, page_height: Length) -> Int {
  require 0 <= start < lines.size
  require lines[start].flow.leading <= page_height
  spec galley = Galley { lines, page_height: page_height.units }
  claim start < result <= lines.size
  claim galley.is_page(start, result)

  var room = page_height.units - lines[start].flow.leading.units, last_allowed: Int? = none
  for at in start + 1..lines.size {
    invariant room == page_height.units - galley.height(start, at)
    invariant galley.fits(start, at)
    invariant if last_allowed is some(end) {
      start < end < at and galley.fits(start, end) and galley.may_end(end)
    }

    invariant every place in (last_allowed else start) + 1..at { not galley.may_end(place) }

    match break_before(lines, at) {
      :forced => return at
      :allowed => last_allowed = at
      :forbidden => {}
    }

    room -= lines[at].flow.leading.units
    if starts_paragraph(lines, at) { room -= lines[at].flow.space_before.units }
    if room < 0 {
      // No later place can fit either, so there's no need to look further.
      prove every later in at + 1..lines.size + 1 { not galley.fits(start, later) } by {
        // A longer page is at least as tall as this one.
        more_lines_take_more(galley, start, at + 1, later)
      }

      return last_allowed else at
    }
  }

  lines.size
}

type PageBreak = forced | allowed | forbidden

fn break_before(lines: [SetLine], at: Int) -> PageBreak {
  require 0 < at < lines.size

  flow = lines[at].flow
  if starts_paragraph(lines, at) {
    if flow.new_page { return :forced }
    return if lines[at - 1].flow.keep_with_next { :forbidden } else { :allowed }
  }

  strands_a_line = starts_paragraph(lines, at - 1) or ends_paragraph(lines, at)
  if flow.widow_control and strands_a_line { :forbidden } else { :allowed }
}

fn starts_paragraph(lines: [SetLine], at: Int) -> Bool {
  at == 0 or lines[at - 1].paragraph != lines[at].paragraph
}

fn ends_paragraph(lines: [SetLine], at: Int) -> Bool {
  at + 1 == lines.size or starts_paragraph(lines, at + 1)
}

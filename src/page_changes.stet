// Says how a document's pages differ between two settings of its text.
import ./lengths { Length }
import ./page_rules { hold_lines }
import ./pagination { Page, SetLine, paginate }
import ./verdicts { PageChange }

// A document's lines, and the pages that they're on. The first page is number 1.
pub type Paged { pub readonly lines: List<SetLine>, pub readonly pages: List<Page> }
  claim hold_lines(@pages, @lines.size) and are_numbered(@lines)

// Whether the paragraphs come in order, and just the first line of each starts at 0.
pub spec fn are_numbered(lines: [SetLine]) -> Bool {
  every i in 0..lines.size {
    lines[i].paragraph == paragraph_count(lines[..i]) + if lines[i].line.start == 0 { 1 } else { 0 }
  }
}

pub spec fn paragraph_count(lines: [SetLine]) -> Int { lines.last()?.paragraph else 0 }

pub fn Paged.new(take lines: List<SetLine>, page_height: Length) -> Paged {
  proved require are_numbered(lines)
  claim result.lines == old lines
  claim result.pages == paginate(old lines, page_height)

  pages = paginate(lines, page_height)
  Paged { lines, pages }
}

// Returns none if there's no such page.
pub fn Paged.lines_on(self, number: Int) -> [SetLine]? {
  claim (result is not none) == (1 <= number <= @pages.size)
  claim if result is some(found) {
    found == @lines[@pages[number - 1].start..@pages[number - 1].end]
  }

  if not (1 <= number <= @pages.size) { return none }
  page = @pages[number - 1]
  @lines[page.start..page.end]
}

pub fn changed_pages(before: Paged, after: Paged) -> List<Int> {
  claim every number: Int {
    result.has(number) == (before.lines_on(number) != after.lines_on(number))
  }

  claim every i in 1..result.size { result[i - 1] < result[i] }
  claim if before == after { result.is_empty() }

  var changed = List<Int>()
  for number in 1..max(before.pages.size, after.pages.size) + 1 {
    invariant every it: Int {
      changed.has(it) == (it < number and before.lines_on(it) != after.lines_on(it))
    }

    if before.lines_on(number) != after.lines_on(number) { changed.push(number) }
  }

  changed
}

// Where in the text each page starts, as a paragraph and a position in it.
pub fn Paged.page_starts(self) -> List<(Int, Int)> {
  claim result.size == @pages.size
  claim every i in 0..result.size {
    @lines_on(i + 1)?.first() is some(top) and result[i] == (top.paragraph, top.line.start)
  }

  @pages.map(page => (@lines[page.start].paragraph, @lines[page.start].line.start))
}

pub fn page_change(before: Paged, after: Paged) -> PageChange {
  if before.pages.size != after.pages.size { return :count_differs }
  if before.page_starts() != after.page_starts() { :starts_differ } else { :same_count }
}

// The page that a paragraph's first line was on, and the one that it goes to.
pub data Move { paragraph: Int, before: Int, after: Int }

// Whether the paragraph's first line is on this page.
spec fn Paged.starts_on(self, paragraph: Int, number: Int) -> Bool {
  @pages.get(number - 1) is some(page) and any at in page.start..page.end {
    @lines[at].paragraph == paragraph and @lines[at].line.start == 0
  }
}

spec fn Move.is_true(self, before: Paged, after: Paged) -> Bool {
  @before != @after
    and before.starts_on(@paragraph, @before)
    and after.starts_on(@paragraph, @after)
}

spec fn stays(paragraph: Int, before: Paged, after: Paged) -> Bool {
  any number: Int {
    before.starts_on(paragraph, number) and after.starts_on(paragraph, number)
  }
}

pub fn moves(before: Paged, after: Paged) -> List<Move> {
  proved require paragraph_count(before.lines) == paragraph_count(after.lines)
  claim every move in result { move.is_true(before, after) }
  claim every i in 1..result.size { result[i - 1].paragraph < result[i].paragraph }
  claim every paragraph in 1..paragraph_count(before.lines) + 1 {
    stays(paragraph, before, after) or any move in result { move.paragraph == paragraph }
  }

  (old_pages, new_pages) = (before.first_pages(), after.first_pages())
  var found = List<Move>()
  for at, old_page in old_pages {
    invariant every move in found { move.is_true(before, after) and move.paragraph <= at }
    invariant every paragraph in 1..at + 1 {
      stays(paragraph, before, after) or any move in found { move.paragraph == paragraph }
    }

    if old_page != new_pages[at] {
      found.push(Move { paragraph: at + 1, before: old_page, after: new_pages[at] })
    }
  }

  found
}

// The page that each paragraph starts on.
fn Paged.first_pages(self) -> List<Int> {
  claim result.size == paragraph_count(@lines)
  claim every i in 0..result.size { @starts_on(i + 1, result[i]) }

  var found = List<Int>()
  for done, page in @pages {
    invariant found.size == paragraph_count(@lines[..(@pages[..done].last()?.end else 0)])

    for at in page.start..page.end {
      invariant found.size == paragraph_count(@lines[..at])

      if @lines[at].line.start == 0 { found.push(done + 1) }
    }
  }

  found
}

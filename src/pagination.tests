const plain = Flow { leading: 10 }
const chapter = Flow { leading: 10, new_page: true }
const kept = Flow { leading: 10, keep_with_next: true }
const controlled = Flow { leading: 10, widow_control: true }

// Each paragraph is a flow and a count of lines. Returns how many lines each page has.
fn page_sizes(page_height: Length, paragraphs: [(Flow, Int)]) -> List<Int> {
  var lines = List<SetLine>()
  for at, (flow, line_count) in paragraphs {
    for start in 0..line_count {
      line = Line { start, end: start + 1, overflows: false }
      lines.push(SetLine { paragraph: at + 1, line, flow })
    }
  }

  paginate(lines, page_height).map(page => page.end - page.start)
}

test "an exact fit fits" {
  expect page_sizes(30, [(plain, 4)]) == [3, 1]
  expect page_sizes(29.99, [(plain, 4)]) == [2, 2]
  expect page_sizes(10, [(plain, 2)]) == [1, 1]
}

test "only a paragraph's first line takes space before it, and not at the top of a page" {
  spaced = Flow { leading: 10, space_before: 5 }
  expect page_sizes(45, [(spaced, 2), (spaced, 2)]) == [4]
  expect page_sizes(44.99, [(spaced, 2), (spaced, 2)]) == [3, 1]

  far = Flow { leading: 10, space_before: 100 }
  expect page_sizes(30, [(far, 1), (far, 3)]) == [1, 3]
}

test "a new page starts whatever precedes it, and leaves no page empty" {
  expect page_sizes(20, [(chapter, 2), (chapter, 1), (chapter, 3)]) == [2, 1, 2, 1]
  expect page_sizes(30, [(plain, 1), (kept, 1), (chapter, 1)]) == [2, 1]
}

test "a kept paragraph's last line goes with the next one's first" {
  expect page_sizes(30, [(plain, 1), (kept, 1), (kept, 1), (plain, 1)]) == [1, 3]
  expect page_sizes(30, [(kept, 3), (plain, 1)]) == [2, 2]
  expect page_sizes(30, [(plain, 1), (kept, 1)]) == [2]
}

test "widow control leaves neither a first nor a last line alone" {
  expect page_sizes(30, [(plain, 2), (controlled, 2)]) == [2, 2]
  expect page_sizes(30, [(plain, 1), (controlled, 3)]) == [1, 3]
  expect page_sizes(30, [(controlled, 4)]) == [2, 2]
  expect page_sizes(30, [(plain, 2), (controlled, 1), (controlled, 1)]) == [3, 1]
}

test "a page with no allowed place to end takes all the lines that fit" {
  expect page_sizes(20, List.filled(5, (kept, 1))) == [2, 2, 1]
  expect page_sizes(20, [(controlled, 3)]) == [2, 1]
}

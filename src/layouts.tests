import ./examples { Edit, ledger_with, small_font }
import ./reflows { LineText }

// At 10 points, a point is 100 of Ledger's units, and "oo oo" is 22.5 points wide.
fn compare_after(text: Str, line_width: Length, changes: [(Str, Str)]) -> Comparison {
  layout = Layout { text, size: 10, line_width, lines_per_page: 2 }
  compare(layout, 1000, ledger_with([]), ledger_with(changes))
}

const wider_o = [(`"o":500`, `"o":501`)]

test "one unit of width can add a page" {
  comparison = compare_after("AV\r\noo oo\n", 22.5, wider_o)
  expect json.encode(comparison)
    == [
      `{"verdict":"page_count_changes","lines":{"before":2,"after":3},`,
      `"overflowing_lines":{"before":0,"after":0},"pages":{"before":1,"after":2},`,
      `"missing_characters":{"before":[],"after":[]},"reflows":[{"paragraph":2,`,
      `"before":[{"text":"oo oo","overflows":false}],`,
      `"after":[{"text":"oo","overflows":false},{"text":"oo","overflows":false}]}]}`,
    ].join("")
}

test "the verdict says how much moves" {
  expect compare_after("AV fi", 22.5, wider_o).verdict == :unchanged
  expect compare_after("oo oo", 22.54, wider_o).verdict == :same_breaks
  expect compare_after("oo oo", 22.53, wider_o).verdict == :lines_change
}

test "a word that starts to overflow changes its line" {
  expect compare_after("oo", 10, wider_o).verdict == :lines_change
}

test "each line that overflows is counted, even in a paragraph that doesn't move" {
  comparison = compare_after("AVAV o WW\no\nWW", 10, wider_o)
  expect comparison.verdict == :uncertain
  expect comparison.overflowing_lines == Both { before: 3, after: 3 }
}

test "a line is shown with the tab that makes it overflow" {
  tabbed = (`" ":250`, `" ":250,"\t":1000`)
  layout = Layout { text: "ooo\t ", size: 10, line_width: 25, lines_per_page: 2 }
  comparison = compare(layout, 1000, ledger_with([tabbed]), ledger_with([tabbed, wider_o[0]]))
  expect comparison.reflows[0].before == [LineText { text: "ooo\t", overflows: false }]
  expect comparison.reflows[0].after == [LineText { text: "ooo\t", overflows: true }]
}

test "blank lines count toward the pages" {
  expect compare_after("o\n\no", 100, []).pages == Both { before: 2, after: 2 }
  expect compare_after("\n", 100, []).pages == Both { before: 1, after: 1 }
}

test "a text that's only a byte order mark is one blank line" {
  comparison = compare_after("\u{feff}", 100, [])
  expect comparison.lines.after == 1 and comparison.pages.after == 1
}

test "a last page that's partly full counts, and an empty one doesn't" {
  (line_count, page_count) = each((1, 1), (2, 1), (3, 2), (4, 2), (5, 3))
  comparison = compare_after("oo ".repeat(line_count), 10, [])
  expect comparison.lines.after == line_count and comparison.pages.after == page_count
}

test "breaks aren't promised to hold where a width was guessed" {
  expect compare_after("oz", 100, wider_o).verdict == :uncertain
  expect compare_after("Az", 100, wider_o).verdict == :unchanged

  // A glyph that's removed is guessed at from then on.
  expect compare_after("oA", 100, [(`"o":500,`, "")]).verdict == :uncertain

  // This update is layout-safe, and the new z is even as wide as the guess.
  added = compare_after("zoz", 100, [(`"o":500`, `"o":500,"z":500`)])
  expect added.verdict == :uncertain
  expect added.missing_characters.before == ["z"] and added.missing_characters.after == []
}

test "each missing character is listed once, whichever paragraph it's in" {
  missing = compare_after("zéz\noyz", 100, [(`"o":500,`, `"y":500,`)]).missing_characters
  expect missing.before == ["z", "é", "y"] and missing.after == ["z", "é", "o"]
}

test "a line's width in points is never rounded up" {
  // At 7 points, "oo oo" is 15.75 points wide.
  (line_width, line_count) = each((Length(15.75), 1), (Length(15.74), 2))
  layout = Layout { text: "oo oo", size: 7, line_width, lines_per_page: 1 }
  expect compare(layout, 1000, ledger_with([]), ledger_with([])).lines.after == line_count
}

test "a missing character is half an em wide, rounded down to a whole unit" {
  (units_per_em, width) = each((16, 8), (1000, 500), (1001, 500), (2048, 1024), (16_384, 8192))
  layout = Layout { text: "z", size: 10, line_width: 10, lines_per_page: 1 }
  expect layout.measure(units_per_em) == Measure { line_width: units_per_em, missing_width: width }
}

test "any layout can be compared, and going back undoes an update" (
  layout: Layout,
  units_per_em: UnitsPerEm,
  first: List<Edit>,
  second: List<Edit>,
) {
  (one, other) = (small_font(first), small_font(first + second))
  (forth, back) =
    (compare(layout, units_per_em, one, other), compare(layout, units_per_em, other, one))
  expect forth.verdict == back.verdict and forth.pages.after == back.pages.before
  expect forth.pages.before >= 1
}

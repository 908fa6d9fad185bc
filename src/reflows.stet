// How a comparison shows the lines of a paragraph that breaks differently.
import ./lines { Line }

pub data LineText { text: Text, overflows: Bool }

// The first paragraph is number 1.
pub data Reflow { paragraph: Int, before: List<LineText>, after: List<LineText> }

pub spec fn shows(shown: [LineText], broken: [Line], characters: [Char]) -> Bool {
  shown.size == broken.size and every i in 0..broken.size { shown[i].is_of(broken[i], characters) }
}

// Whether this has all of the line's characters, apart from spaces at its end.
spec fn LineText.is_of(self, line: Line, characters: [Char]) -> Bool {
  end = line.start + @text.char_list().size
  0 <= line.start <= end <= line.end <= characters.size
    and @text.char_list() == characters[line.start..end]
    and (every at in end..line.end { characters[at] == ' ' })
    and @overflows == line.overflows
}

pub fn texts_of(broken: [Line], characters: [Char]) -> List<LineText> {
  claim shows(result, broken, characters)

  broken.map(line => LineText(line, characters))
}

fn LineText.new(line: Line, characters: [Char]) -> LineText {
  claim result.is_of(line, characters)

  whole = characters[line.start..line.end]
  shown = whole[..(whole.find_last_where(character => character != ' ') else -1) + 1]
  var text = ""
  for at, character in shown {
    invariant text.char_list() == shown[..at]

    text.push_char(character)
  }

  LineText { text, overflows: line.overflows }
}

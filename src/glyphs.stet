// The names that a font's spacing is written in. Each is a string in JSON.

const max_name_size = 63
pub const max_joined_letters = 8
const name_bytes = ascii_set_where(c => c is 'a'..='z' | 'A'..='Z' | '0'..='9' | '_' | '.' | '-')

fn is_name(text: Str) -> Bool {
  1 <= text.size <= max_name_size and text.bytes.all(byte => name_bytes.has(byte))
}

// A character's own glyph is written as that character. A longer name, such as "f_i", is a glyph
// that only a substitution can put in the text.
pub type Glyph = character(Char) | named(Text)

pub Glyph is Shown {
  fn text(self) -> Text {
    match self {
      :character(character) => "{character}"
      :named(name) => name
    }
  }
}

pub Glyph is FromText {
  misfit = "must be one character, or a name of up to 63 letters, digits, dots, _ and -"
  fn read(text: Str) -> Glyph? {
    if text.char_list() is [character] { return Glyph.character(character) }
    if is_name(text) { Glyph.named(text) } else { none }
  }
}

// The name of a kerning group, which is written with an @ before it.
pub data Group { name: Text }

pub Group is Shown {
  fn text(self) -> Text { "@{@name}" }
}

pub Group is FromText {
  misfit = "must be @ and then up to 63 letters, digits, dots, _ and -"
  fn read(text: Str) -> Group? {
    name = try text.strip_prefix("@")
    if is_name(name) { Group { name } } else { none }
  }
}

// One side of a kerning rule.
pub type Side = glyph(Glyph) | group(Group)

pub Side is Shown {
  fn text(self) -> Text {
    match self {
      :glyph(glyph) => glyph.text()
      :group(group) => group.text()
    }
  }
}

pub Side is FromText {
  misfit = "must be a glyph, or @ and a group's name"
  fn read(text: Str) -> Side? {
    if Group.read(text) is some(group) { return Side.group(group) }
    Side.glyph(try Glyph.read(text))
  }
}

// The characters that a substitution joins into one glyph.
pub data Letters { characters: List<Char> }

pub Letters is Shown {
  fn text(self) -> Text { @characters.map(character => "{character}").join("") }
}

pub Letters is FromText {
  misfit = "must be 2 to 8 characters, with no spaces"
  fn read(text: Str) -> Letters? {
    characters = text.char_list()
    if not (2 <= characters.size <= max_joined_letters) { return none }
    if characters.any(character => character.is_space()) { return none }
    Letters { characters }
  }
}

expect Side.read("@") == Side.glyph(:character('@'))
expect Side.read("@round") == Side.group(Group { name: "round" })
expect Side.read("é") == Side.glyph(:character('é'))
expect Side.read("f_i") == Side.glyph(:named("f_i"))
expect Side.read(each("", "f i", "@@", "éé")) is none
expect Letters.read(each("", "f", "f i", "abcdefghi")) is none

test "a name is written as it was read" (text: Text) {
  if Side.read(text) is some(side) { expect side.text() == text }
  if Letters.read(text) is some(letters) { expect letters.text() == text }
}

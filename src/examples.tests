// Fonts for the tests.
import json
import ./glyphs { Glyph, Group, Letters, Side }
import ./spacing { Design, Spacing }

// A and Á are kerned against V and W by their groups, except that Á isn't against W.
pub const ledger_json: Text = [
  `{"widths":{" ":250,"-":300,"A":600,"Á":600,"V":600,"W":900,"f":300,"i":250,"o":500,"f_i":520},`,
  `"substitutions":{"fi":"f_i"},`,
  `"left_groups":{"@A":["A","Á"]},`,
  `"right_groups":{"@V":["V","W"]},`,
  `"kerning":{"@A":{"@V":-80},"Á":{"W":0}}}`,
].join("")

// Ledger with an o that's one unit wider.
pub fn wider_o() -> Text { ledger_json.replace(`"o":500`, `"o":501`) }

// A font with a space and an o. `more` is the JSON of any other widths.
pub fn plain_font(more: Str = "", space_width: Int = 250, o_width: Int = 500) -> Text {
  "\{\"widths\":\{\" \":{space_width},\"o\":{o_width}{more}}}"
}

pub fn spacing_from(design_json: Str) -> Spacing { Spacing(json.decode<Design>(design_json)) }

// Ledger, with some of its JSON replaced.
pub fn ledger_with(replacements: [(Str, Str)]) -> Spacing {
  var text = copy ledger_json
  for (from, to) in replacements {
    expect text.contains(from)
    text = text.replace(from, to)
  }

  spacing_from(text)
}

// Generated fonts are made by edits to a few glyphs and groups, so that their rules overlap.
pub const small_glyphs: List<Glyph> = [
  :character('a'),
  :character('b'),
  :character('c'),
  :character(' '),
  :named("x_1"),
  :named("x_2"),
  :character('-'),
]

pub const small_letters: List<Letters> = [
  Letters { characters: ['a', 'b'] },
  Letters { characters: ['b', 'c'] },
  Letters { characters: ['a', 'b', 'c'] },
  Letters { characters: ['a', '-'] },
  Letters { characters: ['-', 'b'] },
]

pub type GlyphIndex = Int where 0 <= it < 7
pub type LettersIndex = Int where 0 <= it < 5
pub type GroupName = p | q
pub type Amount = Int where 0 <= it <= 2
pub type SmallSide = glyph(GlyphIndex) | group(GroupName)

pub type Edit =
  | width(GlyphIndex, Amount?)
  | join(LettersIndex, GlyphIndex?)
  | left_group(GlyphIndex, GroupName?)
  | right_group(GlyphIndex, GroupName?)
  | kern(SmallSide, SmallSide, Amount)

// Starts from a font that lacks c and x_2. What refers to a missing glyph or group is left out.
pub fn small_font(edits: [Edit]) -> Spacing {
  var widths: [Amount?; 7] = [1, 1, none, 1, 1, none, 0]
  var joins: [GlyphIndex?; 5] = [4, none, none, none, none]
  var lefts: [GroupName?; 7] = [:p, :p, none, none, :q, none, :p]
  var rights: [GroupName?; 7] = [:p, :q, :q, none, none, none, :q]
  var rules: List<(SmallSide, SmallSide, Amount)> = [(:group(:p), :group(:q), 1)]
  for step in edits {
    match step {
      :width(glyph, width) => widths[glyph] = width
      :join(letters, glyph) => joins[letters] = glyph
      :left_group(glyph, group) => lefts[glyph] = group
      :right_group(glyph, group) => rights[glyph] = group
      :kern(left, right, amount) => rules.push((left, right, amount))
    }
  }

  var design = Design { widths: Map.of_pairs([(Glyph.named(".notdef"), 500)]) }
  for at, glyph in small_glyphs {
    design.widths[glyph] = 300 + 200 * (widths[at] else continue)
    if lefts[at] is some(it) {
      design.left_groups.get_or_insert(group_named(it), []).push(glyph)
    }

    if rights[at] is some(it) {
      design.right_groups.get_or_insert(group_named(it), []).push(glyph)
    }
  }

  for at, letters in small_letters {
    glyph = small_glyphs[joins[at] else continue]
    if design.widths.has(glyph)
        and letters.characters.all(it => design.widths.has(:character(it))) {
      design.substitutions[letters] = glyph
    }
  }

  for (left, right, amount) in rules {
    left_side = side_in(design, design.left_groups, left) else continue
    right_side = side_in(design, design.right_groups, right) else continue
    design.kerning.get_or_insert(left_side, Map())[right_side] = -150 * amount
  }

  Spacing(design)
}

fn group_named(group: GroupName) -> Group { Group { name: group.name } }

fn side_in(design: Design, groups: Map<Group, List<Glyph>>, side: SmallSide) -> Side? {
  match side {
    :glyph(at) => if design.widths.has(small_glyphs[at]) {
      Side.glyph(small_glyphs[at])
    } else {
      none
    }
    :group(it) => if groups.has(group_named(it)) { Side.group(group_named(it)) } else { none }
  }
}

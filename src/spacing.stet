// A font's spacing: its widths, substitutions and kerning, in whole font units.
import json { Json }
import server/store
import ./glyphs { Glyph, Group, Letters, Side }

// These are the ranges of OpenType's own fields.
pub type UnitsPerEm = Int where 16 <= it <= 16_384
pub type Width = Int where 0 <= it <= 65_535
pub type Adjustment = Int where -32_768 <= it <= 32_767

pub const max_glyphs = 4_000

// The rules that share a left side, by their right side.
pub type Rules = Map<Side, Adjustment>

// The spacing as a designer writes it. Left groups are for the first glyph of a pair, and right
// groups for the second.
pub data Design {
  widths: Map<Glyph, Width>,
  substitutions: Map<Letters, Glyph> = Map(),
  left_groups: Map<Group, List<Glyph>> = Map(),
  right_groups: Map<Group, List<Glyph>> = Map(),
  kerning: Map<Side, Rules> = Map(),
}

pub Design is Json

pub table Mistake | advice: Literal {
  no_glyphs       | "must have at least one glyph"
  too_many_glyphs | "must have at most 4,000 glyphs"
  unknown_glyph   | "names a glyph that has no width"
  unknown_group   | "names a group that isn't defined for that side"
  empty_group     | "must have at least one glyph"
  grouped_twice   | "has a glyph that's already in a group on that side"
}

// `place` is a path in the Design, such as "kerning.A.@round".
pub data InvalidDesign { place: Text, mistake: Mistake }

// A Design that has no mistakes, with its groups turned around to be looked up by glyph.
pub type Spacing {
  pub readonly widths: Map<Glyph, Width>,
  pub readonly substitutions: Map<Letters, Glyph>,
  pub readonly left_group_of: Map<Glyph, Group>,
  pub readonly right_group_of: Map<Glyph, Group>,
  pub readonly kerning: Map<Side, Rules>,
}
  claim every _, glyph in @substitutions { @widths.has(glyph) }

pub Spacing is store.Row
pub Spacing is Equal

pub fn Spacing.new(design: Design) -> Spacing {
  claim if succeeds {
    result.widths == design.widths
      and result.substitutions == design.substitutions
      and result.kerning == design.kerning
      and is_inverse(result.left_group_of, design.left_groups)
      and is_inverse(result.right_group_of, design.right_groups)
  }

  claim if succeeds { result.names_only_its_glyphs() }

  Design { widths, substitutions, left_groups, right_groups, kerning } = design
  if widths.is_empty() { fail InvalidDesign { place: "widths", mistake: :no_glyphs } }
  if widths.size > max_glyphs {
    fail InvalidDesign { place: "widths", mistake: :too_many_glyphs }
  }

  for letters, glyph in substitutions {
    if not widths.has(glyph) or not letters.characters.all(it => widths.has(:character(it))) {
      fail InvalidDesign { place: "substitutions.{letters}", mistake: :unknown_glyph }
    }
  }

  left_group_of = groups_by_glyph(left_groups, widths, "left_groups")
  right_group_of = groups_by_glyph(right_groups, widths, "right_groups")
  check_kerning(design)
  Spacing { widths, substitutions, left_group_of, right_group_of, kerning }
}

// So a character that has no width is never joined or kerned.
pub spec fn Spacing.names_only_its_glyphs(self) -> Bool {
  (every letters, _ in @substitutions { @covers(letters.characters) })
    and (every glyph, _ in @left_group_of { @widths.has(glyph) })
    and (every glyph, _ in @right_group_of { @widths.has(glyph) })
    and kerns_only(@kerning, @widths)
}

pub proof fn equal_spacings_name_alike(one: Spacing, same: Spacing) {
  require one == same
  claim if one.names_only_its_glyphs() { same.names_only_its_glyphs() }

  prove every glyph: Glyph { one.widths.has(glyph) == same.widths.has(glyph) }
  prove every letters, _ in same.substitutions {
    one.substitutions.has(letters)
      and one.covers(letters.characters) == same.covers(letters.characters)
  }

  prove every left, rules in same.kerning {
    one.kerning.get(left) is some(equal)
      and equal == rules
      and every right, _ in rules { equal.has(right) }
  }
}

spec fn kerns_only(kerning: Map<Side, Rules>, widths: Map<Glyph, Width>) -> Bool {
  every left, rules in kerning {
    (if left is :glyph(glyph) { widths.has(glyph) }) and every right, _ in rules {
      if right is :glyph(glyph) { widths.has(glyph) }
    }
  }
}

spec fn is_inverse(group_of: Map<Glyph, Group>, groups: Map<Group, List<Glyph>>) -> Bool {
  (every glyph, group in group_of { groups.get(group) is some(members) and members.has(glyph) })
    and every group, members in groups {
      every glyph in members { group_of.get(glyph) == group }
    }
}

// A glyph in two groups on one side is refused, since either group's kerning could be meant.
fn groups_by_glyph(
  groups: Map<Group, List<Glyph>>,
  widths: Map<Glyph, Width>,
  field: Str,
) -> Map<Glyph, Group> {
  claim if succeeds { is_inverse(result, groups) }
  claim if succeeds {
    every glyph, _ in result { widths.has(glyph) }
  }

  var group_of = Map<Glyph, Group>()
  for group, members in groups {
    if members.is_empty() {
      fail InvalidDesign { place: "{field}.{group}", mistake: :empty_group }
    }

    for at, glyph in members {
      place = "{field}.{group}[{at}]"
      if not widths.has(glyph) { fail InvalidDesign { place, mistake: :unknown_glyph } }
      if group_of.has(glyph) { fail InvalidDesign { place, mistake: :grouped_twice } }
      group_of[glyph] = group
    }
  }

  group_of
}

fn check_kerning(design: Design) {
  claim if succeeds { kerns_only(design.kerning, design.widths) }

  for left, rules in design.kerning {
    if mistake_in(left, design.widths, design.left_groups) is some(mistake) {
      fail InvalidDesign { place: "kerning.{left}", mistake }
    }

    for right, _ in rules {
      if mistake_in(right, design.widths, design.right_groups) is some(mistake) {
        fail InvalidDesign { place: "kerning.{left}.{right}", mistake }
      }
    }
  }
}

fn mistake_in(side: Side, widths: Map<Glyph, Width>, groups: Map<Group, List<Glyph>>) -> Mistake? {
  match side {
    :glyph(glyph) => if widths.has(glyph) { none } else { :unknown_glyph }
    :group(group) => if groups.has(group) { none } else { :unknown_group }
  }
}

// The Design that this was made from.
pub fn Spacing.design(self) -> Design {
  Design {
    widths: @widths,
    substitutions: @substitutions,
    left_groups: members_by_group(@left_group_of),
    right_groups: members_by_group(@right_group_of),
    kerning: @kerning,
  }
}

fn members_by_group(group_of: Map<Glyph, Group>) -> Map<Group, List<Glyph>> {
  var groups = Map<Group, List<Glyph>>()
  for glyph, group in group_of { groups.get_or_insert(group, []).push(glyph) }
  groups
}

pub fn Spacing.covers(self, characters: [Char]) -> Bool {
  // The claims about labels rest on this one.
  claim result == every character in characters { @widths.has(:character(character)) }

  characters.all(character => @widths.has(:character(character)))
}

// The glyph that replaces exactly these characters.
pub fn Spacing.substitute(self, characters: [Char]) -> Glyph? {
  @substitutions.get(Letters { characters })
}

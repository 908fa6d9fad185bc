// The effective adjustment of a pair of glyphs, once groups and exceptions are expanded.
import ./glyphs { Glyph, Group, Side }
import ./spacing { Rules, Spacing }

// The most specific rule wins, even if it's 0. Where one exception names the left glyph and another
// names the right, the left one wins, as in UFO fonts.
pub spec fn effective_adjustment(spacing: Spacing, left: Glyph, right: Glyph) -> Int {
  left_group = side_of(spacing.left_group_of.get(left))
  right_group = side_of(spacing.right_group_of.get(right))
  rule(spacing, Side.glyph(left), Side.glyph(right))
    else rule(spacing, Side.glyph(left), right_group)
    else rule(spacing, left_group, Side.glyph(right))
    else rule(spacing, left_group, right_group)
    else 0
}

spec fn side_of(group: Group?) -> Side? { Side.group(try group) }

spec fn rule(spacing: Spacing, left: Side?, right: Side?) -> Int? {
  (try spacing.kerning.get(try left)).get(try right)
}

pub fn adjustment(spacing: Spacing, left: Glyph, right: Glyph) -> Int {
  claim result == effective_adjustment(spacing, left, right)

  Row(spacing, left).at(Column(spacing, right))
}

// The rules that can apply to a glyph on the left of a pair. Rows and Columns let a comparison of
// all pairs look up each glyph's groups once.
pub type Row { own: read Rules?, of_group: read Rules? }

pub fn Row.new(spacing: Spacing, left: Glyph) -> Row {
  Row {
    own: rules_for(spacing, Side.glyph(left)),
    of_group: rules_for(spacing, spacing.left_group_of.get(left).map(group => Side.group(group))),
  }
}

fn rules_for(spacing: Spacing, left: Side?) -> read Rules? {
  from spacing

  spacing.kerning.get(try left)
}

// The names by which a rule can refer to a glyph on the right of a pair.
pub data Column { own: Side, group: Side? }

pub spec fn Column.is_for(self, spacing: Spacing, right: Glyph) -> Bool {
  @own == Side.glyph(right) and @group == side_of(spacing.right_group_of.get(right))
}

pub fn Column.new(spacing: Spacing, right: Glyph) -> Column {
  claim result.is_for(spacing, right)

  own = Side.glyph(right)
  group = spacing.right_group_of.get(right) else return Column { own, group: none }
  Column { own, group: Side.group(group) }
}

pub fn Row.at(self, column: Column) -> Int {
  if @own is some(rules) and column.find_in(rules) is some(exception) { return exception }
  if @of_group is some(rules) and column.find_in(rules) is some(usual) { return usual }
  0
}

fn Column.find_in(self, rules: Rules) -> Int? {
  if rules.get(@own) is some(exception) { return exception }
  rules.get(try @group)
}

pub proof fn missing_glyphs_are_not_kerned(spacing: Spacing, left: Glyph, right: Glyph) {
  claim if spacing.names_only_its_glyphs()
      and not (spacing.widths.has(left) and spacing.widths.has(right)) {
    effective_adjustment(spacing, left, right) == 0
  }
}

pub proof fn equal_spacings_kern_alike(one: Spacing, same: Spacing, left: Glyph, right: Glyph) {
  require one == same
  claim effective_adjustment(one, left, right) == effective_adjustment(same, left, right)

  prove every first: Side?, second: Side? {
    rule(one, first, second) == rule(same, first, second)
  } by {
    equal_spacings_share_rules(one, same, first, second)
  }

  prove one.right_group_of.get(right) == same.right_group_of.get(right)
}

proof fn equal_spacings_share_rules(one: Spacing, same: Spacing, left: Side?, right: Side?) {
  require one == same
  claim rule(one, left, right) == rule(same, left, right)

  if left is some(first) and right is some(second) {
    prove one.kerning.get(first) == same.kerning.get(first)
  }
}

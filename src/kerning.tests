import ./examples { spacing_from }

// The adjustment of AV, where A is in the left group @l and V is in the right group @r.
fn av_with(kerning: Str) -> Int {
  groups = `"left_groups":{"@l":["A"]},"right_groups":{"@r":["V"]}`
  spacing = spacing_from(`{"widths":{"A":1,"V":1},` + groups + `,"kerning":` + kerning + "}")
  expect adjustment(spacing, :character('V'), :character('A')) == 0
  adjustment(spacing, :character('A'), :character('V'))
}

test "the most specific rule wins" {
  expect av_with(`{}`) == 0
  expect av_with(`{"@l":{"@r":-1}}`) == -1
  expect av_with(`{"@l":{"@r":-1,"V":-2}}`) == -2
  expect av_with(`{"@l":{"@r":-1,"V":-2},"A":{"@r":-3}}`) == -3
  expect av_with(`{"@l":{"@r":-1,"V":-2},"A":{"@r":-3,"V":-4}}`) == -4
}

test "an exception of 0 cancels its group's kerning" {
  expect av_with(`{"@l":{"@r":-1},"A":{"V":0}}`) == 0
}

test "an exception for another pair leaves the group's kerning" {
  expect av_with(`{"@l":{"@r":-1},"A":{"A":5}}`) == -1
}

// Fonts for the tests.
import json
import ./spacing { Design, Spacing }

// A and Á are kerned against V and W by their groups, except that Á isn't against W.
pub const ledger_json: Text = [
  `{"widths":{" ":250,"-":300,"A":600,"Á":600,"V":600,"W":900,"f":300,"i":250,"o":500,"f_i":520},`,
  `"substitutions":{"fi":"f_i"},`,
  `"left_groups":{"@A":["A","Á"]},`,
  `"right_groups":{"@V":["V","W"]},`,
  `"kerning":{"@A":{"@V":-80},"Á":{"W":0}}}`,
].join("")

pub fn spacing_from(design_json: Str) -> Spacing { Spacing(json.decode<Design>(design_json)) }

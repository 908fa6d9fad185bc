import ./examples { ledger_with }

// Each glyph's name, and how far it moves the text along.
fn advances(spacing: Spacing, text: Str) -> Text {
  shape(spacing, text.char_list())
    .map(it => if it.width is some(width) {
      "{it.glyph}={it.kerning + width}"
    } else {
      "{it.glyph}?"
    })
    .join(" ")
}

test "pairs are kerned, and a missing character has no width" {
  expect advances(ledger_with([]), "AVÁWAzV") == "A=600 V=520 Á=600 W=900 A=600 z? V=600"
  expect advances(ledger_with([]), "") == ""
}

test "the leftmost substitution wins, and then the longest" {
  spacing = ledger_with([
    (`"fi":"f_i"`, `"fi":"f_i","ff":"f_f","ffi":"f_f_i"`),
    (`"o":500`, `"o":500,"f_f":580,"f_f_i":800`),
  ])

  expect advances(spacing, "offi") == "o=500 f_f_i=800"
  expect advances(spacing, "fffif") == "f_f=580 f_i=520 f=300"
  expect advances(ledger_with([(`"fi"`, `"fififiof"`)]), "fififiofi") == "f_i=520 i=250"
}

test "a ligature is kerned as itself, and not as its letters" {
  spacing = ledger_with([(`"Á":{"W":0}`, `"i":{"o":-5},"f":{"i":-7},"f_i":{"V":-9}`)])
  expect advances(spacing, "fiofiV") == "f_i=520 o=500 f_i=520 V=591"
}

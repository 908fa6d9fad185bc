# Notes

## Open questions about the spec
- **Is a revision that only adds characters layout-safe?** Yes here, since the spec speaks of
  *existing* widths. But text that already used such a character drew it from a fallback font, and
  can move. So the label only speaks for text that the earlier revision covered, and a customer's
  own comparison never relies on the label.
- **Does "in whole font units" mean that fractions are rounded?** Here they're refused, so that
  rounding can't hide a change.
- **Which program's line breaks?** The spec names none. README.md describes the plain typesetter
  that's used, and a program that hyphenates or justifies will break lines elsewhere.

## Rules that must always hold
1. A revision is labeled layout-safe only if existing widths, substitutions and effective pair
   adjustments are unchanged, so adopting it never moves text that the revision before it covered.
2. The notes list every real spacing change and nothing else. Regrouping letters without changing
   their spacing produces no note.
3. My samples are never shown to anyone else, or changed by them.
4. I'm never told that my layout stays as it is when an update would move its lines.
5. A released revision and its label never change, and my sample stays on its revision until I
   adopt another.
6. Only the foundry releases, and what it releases is the version of the draft that it reviewed.

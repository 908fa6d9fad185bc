// A document's layout: blocks of text, each in one of its styles.
import json { Json }
import ./lengths { Length }
import ./pagination { Flow, Space }
import ./paragraphs { max_text_size, paragraphs_of }

pub const max_styles = 50
pub const max_blocks = 5_000

pub type StyleName = Text where 1 <= it.char_count() <= 40

// `font` is a font's id, and the lengths are in points.
pub data Style {
  font: Text,
  size: Length,
  line_width: Length,
  leading: Length,
  space_before: Space = 0,
  new_page: Bool = false,
  keep_with_next: Bool = false,
  widow_control: Bool = false,
}

pub fn Style.flow(self) -> Flow {
  Style { leading, space_before, new_page, keep_with_next, widow_control, .. } = self
  Flow { leading, space_before, new_page, keep_with_next, widow_control }
}

// Each line of `text` is a paragraph.
pub data Block { style: StyleName, text: Text }

pub type Styles = Map<StyleName, Style> where 1 <= it.size <= max_styles
pub type Blocks = List<Block> where 1 <= it.size <= max_blocks

pub data DocumentLayout { page_height: Length, styles: Styles, blocks: Blocks }
  where blocks.sum(block => block.text.size) <= max_text_size, "has over 250,000 bytes of text",
    every block in blocks { styles.has(block.style) }, "has a block whose style isn't defined",
    every _, style in styles { style.leading <= page_height },
    "has a style whose leading is above the page height"

pub DocumentLayout is Json

pub fn DocumentLayout.uses_only<T>(self, fonts: Map<Text, T>) -> Bool {
  claim result == every _, style in @styles { fonts.has(style.font) }

  @styles.all((_, style) => fonts.has(style.font))
}

pub data Paragraph { text: Str, style: read Style }

pub fn DocumentLayout.paragraphs(self) -> List<Paragraph> {
  claim every paragraph in result {
    any block in @blocks {
      @styles.get(block.style) == paragraph.style and paragraphs_of(block.text).has(paragraph.text)
    }
  }

  @blocks.flat_map(block => {
    paragraphs_of(block.text).map(text => Paragraph { text, style: @styles[block.style] })
  })
}

// The colors and shapes that the screens share.
import extra/tui { Frame, Style }
import ./bathers { Liking }

// Every screen is drawn on a page of this size.
pub const page_columns = 80
pub const page_rows = 24

pub const plain = Style {}
pub const bold = Style { bold: true }
pub const faint = Style { color: :numbered(244) }
pub const fire = Style { color: :numbered(208), bold: true }
pub const gold = Style { color: :numbered(178), bold: true }
pub const planned = Style { color: :numbered(71), bold: true }
pub const warning = Style { color: :numbered(203), bold: true }

// A die's face glows less as it cools.
table ember_color(pips: Int) -> u8 {
  1    => 250
  2    => 187
  3    => 222
  4    => 214
  5    => 208
  else => 203
}

pub fn ember(pips: Int) -> Style { Style { color: :numbered(ember_color(pips)), reverse: true } }

// The word and the color for a room's heat.
table climate(heat: Int) -> (Str, u8) {
  0     => ("cold", 244)
  1..=3 => ("cool", 39)
  4..=6 => ("warm", 214)
  7..=9 => ("hot", 203)
  else  => ("scalding", 170)
}

pub fn heat_word(heat: Int) -> Str { climate(heat).0 }
pub fn heat_style(heat: Int) -> Style { Style { color: :numbered(climate(heat).1), bold: true } }
pub fn liking_style(liking: Liking) -> Style { heat_style(liking.ideal) }

pub fn range_text(liking: Liking) -> Text {
  "{liking.name.pad_end(4)} {liking.ideal - 1}-{liking.ideal + 1}"
}

pub fn box(edit page: Frame, left: Int, top: Int, width: Size, height: Size, style: Style) {
  require width >= 2 and height >= 2

  edge = "─".repeat(width - 2)
  page.put(left, top, "╭{edge}╮", style)
  for row in top + 1..top + height - 1 {
    page.put(left, row, "│", style)
    page.put(left + width - 1, row, "│", style)
  }

  page.put(left, top + height - 1, "╰{edge}╯", style)
}

pub fn centered(edit page: Frame, left: Int, row: Int, width: Int, text: Str, style: Style) {
  page.put(left + (width - text.char_count()) / 2, row, text, style)
}

// Writes a row of labels, each followed by its value or its key.
pub fn labeled(edit page: Frame, left: Int, row: Int, items: [(Text, Text)], gap: Size = 3) {
  page.put(left, row, "", plain)
  for (label, value) in items {
    page.append("{label} ", faint)
    page.append("{value}{" ".repeat(gap)}", bold)
  }
}

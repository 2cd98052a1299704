// Helpers for tests that read a screen.
import extra/tui { Frame, Style }

pub const going_out_notice = "A 1 would go out before it reached a room."

type Cell { char: Char, style: Style }
pub type Screen { rows: List<List<Cell>> }

pub fn Screen.new(page: Frame) -> Screen {
  var rows = List<List<Cell>>()
  for runs in page.runs() {
    var cells = List<Cell>()
    for run in runs {
      for char in run.text.chars { cells.push(Cell { char, style: run.style }) }
    }

    cells.grow_to(page.columns, Cell { char: ' ', style: Style {} })
    rows.push(cells)
  }

  Screen { rows }
}

// The text in these cells, without the blanks at either end.
pub fn Screen.text_at(self, column: Int, row: Int, width: Int) -> Text {
  var text = ""
  for cell in @rows[row][column..column + width] { text.push_char(cell.char) }
  text.trim()
}

pub fn Screen.style_at(self, column: Int, row: Int) -> Style { @rows[row][column].style }

// The dice and the sum that each room shows after this label, read from the screen alone.
pub fn rows_labeled(screen: Str, label: Str) -> List<(List<Int>, Int)> {
  var rows = List<(List<Int>, Int)>()
  for cell in screen.split_text("│") {
    rest = cell.strip_prefix(label) else continue
    (faces, sum) = (rest[..rest.size - 2], rest[rest.size - 2..].trim())
    pips = faces.bytes.filter(byte => byte.is_digit()).map(digit => Int(digit - '0'))
    rows.push((pips, sum.to_int() else panic("no sum in {cell}")))
  }

  rows
}

// The heats of rooms 1 to 6. The screen has the odd rooms above the even ones.
pub fn heats_labeled(screen: Str, label: Str) -> List<Int> {
  rows = rows_labeled(screen, label)
  [0, 3, 1, 4, 2, 5].map(at => rows[at].1)
}

pub fn next_heats(screen: Str) -> List<Int> { heats_labeled(screen, "next") }

// What q's question can say.
pub table Question | warning: Str {
  single_day       | "This day won't be saved."
  saved_week       | "The week is saved up to the start of this hour."
  failed_save      | "Saving failed, so only the last good save will be kept."
}

// Whether all of the question and its answers can be read, however they're wrapped.
pub fn is_asking(screen: Str, question: Question = :single_day) -> Bool {
  squeezed(screen).contains("Leave the fires? {question.warning} quit y stay n")
}

// Joins a table's columns, or wrapped lines, by single spaces.
pub fn squeezed(text: Str) -> Text { text.words().list().join(" ") }

// Helpers for tests that read a drawn page by column and row.
import extra/tui { Frame, Style }

type Cell { char: Char, style: Style }
pub type Screen { rows: List<List<Cell>> }

pub fn Screen.new(page: Frame) -> Screen {
  var rows = List<List<Cell>>()
  for runs in page.runs() {
    var cells = List<Cell>()
    for run in runs {
      for char in run.text.chars { cells.push(Cell { char, style: run.style }) }
    }

    cells.grow_to(page.columns, Cell { char: ' ', style: Style {} })
    rows.push(cells)
  }

  Screen { rows }
}

// The text in these cells, without the blanks at either end.
pub fn Screen.text_at(self, column: Int, row: Int, width: Int) -> Text {
  var text = ""
  for cell in @rows[row][column..column + width] { text.push_char(cell.char) }
  text.trim()
}

pub fn Screen.style_at(self, column: Int, row: Int) -> Style { @rows[row][column].style }

// What the screen shows, and what each key does.
import extra/term_ui as ui
import extra/tui { Frame }
import ./floor_plan
import ./game { Game }
import ./paint { page_columns, page_rows }

// This runs again after every key or timer, so change the state only inside a handler.
pub fn show(edit day: Game) {
  ui.with_size((columns, rows) => {
    if columns < page_columns or rows < page_rows {
      ui.text(
        "The baths need a terminal of {page_columns} by {page_rows}. Enlarge this one, or press q."
      )
    } else {
      if not day.is_over() and ui.is_pressed(:enter) {
        for slot in 0..4 {
          day.assign(slot, :fetch_wood) catch _ { panic("fetching burns no wood") }
        }

        day.end_hour()
      }

      ui.canvas((edit frame) => {
        frame.put_frame((columns - page_columns) / 2, (rows - page_rows) / 2, page_for(day))
      })
    }

    if ui.is_pressed(:char('q')) { ui.quit() }
  })
}

fn page_for(day: Game) -> Frame {
  var page = Frame.new((page_columns, page_rows))
  page.put(0, 0, "DICE UNDER THE BATHHOUSE", paint.fire)
  floor_plan.draw(edit page, day)
  page
}

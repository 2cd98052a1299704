// Joins the keys, the saving and the drawing into the view that the terminal runs.
import extra/term_ui as ui
import ./drawing
import ./keyboard
import ./paint { page_columns, page_rows }
import ./window { Window }

pub const animation_tick = 30ms
const animation_percent_per_tick = 5

// This runs again after every key or timer, so change the state only inside a handler.
pub fn show(edit window: Window) {
  ui.with_size((columns, rows) => {
    is_page_shown = columns >= page_columns and rows >= page_rows
    ui.intercept_keys(event => {
      is_taken = keyboard.handle(edit window, event, is_page_shown)
      window.save_if_due()
      is_taken
    })

    if not is_page_shown { return drawing.show_in_small_terminal(window.state) }
    if window.state.animation is not none and ui.every("animation", animation_tick) {
      window.state.advance_animation(animation_percent_per_tick)
    }

    drawing.show_page(window.state, columns, rows)
  })
}

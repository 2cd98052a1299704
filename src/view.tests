// A Session runs the view with no terminal.

// Returns the text on the screen after these keys are typed.
fn screen_after(keys: Str, size: (Int, Int) = (80, 24)) -> Text {
  var day = Game.new(1), session = ui.Session.new(size)
  session.send_keys(keys)
  frame = session.render((edit provider) => with ui.View = edit provider { show(edit day) })
  frame.text()
}

test "Enter moves the embers a room to the east" {
  expect screen_after("").contains("═▶│now   5           5│═▶│now               0│")
  expect screen_after("\r").contains("═▶│now               0│═▶│now   4           4│")
}

test "a small terminal is asked to grow" {
  expect screen_after("", each((79, 24), (80, 23))).contains("80 by 24")
}

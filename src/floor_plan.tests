test "every die of a crowd is drawn, up to the ten that a room could hold" {
  count = each(1..=10)
  var page = Frame.new((80, 24))
  draw_dice(edit page, 1, now_row, "now", List.filled(count, Die { pips: 5, place: :under(1) }))

  line = page.text().trim()
  expect line.ends_with(" {count * 5}") and line[..line.size - 2].count("5") == count
}

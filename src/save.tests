// The first day of a week, after this many hours of fetching wood.
fn saved_after(hours: Int) -> Saved {
  var kept = Week.new(1), day = Game.new(1)
  for _ in 0..hours {
    for slot in 0..4 { day.assign(slot, :fetch_wood) }
    day.end_hour()
  }

  if day.is_over() { kept.close_day(day.tips()) }
  Saved.new(kept, day)
}

test "a week reads back as it was saved, in every hour" {
  saved = saved_after(each(0..=12))
  expect decode(encode(saved)) == saved
}

test "a save that's cut short, added to or changed anywhere is refused" {
  whole = encode(saved_after(each(1, 12)))
  expect decode(whole + [0]) is none and decode(List.filled(whole.size, u8(0))) is none
  for at in 0..whole.size {
    var damaged = copy whole
    damaged[at] ^= 1
    expect decode(whole[..at]) is none and decode(damaged) is none
  }
}

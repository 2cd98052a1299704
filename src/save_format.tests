// The bytes of a save, with no file.
import codec
import ./game { Game }
import ./sample_play { fetch_with_the_rest }
import ./save { Saved, decode, encode }
import ./week { Week }

// The first day of a week, after this many hours of fetching wood.
fn saved_after(hours: Int) -> Saved {
  var week = Week.new(1), day = Game.new(1)
  for _ in 0..hours {
    fetch_with_the_rest(edit day)
    day.end_hour()
  }

  if day.is_over() { week.close_day(day.tips()) }
  Saved.new(week, day)
}

test "a week reads back as it was saved, in every hour" {
  saved = saved_after(each(0..=12))
  expect decode(encode(saved)) == saved
}

test "a save that's cut short, added to or changed anywhere is refused" {
  whole = encode(saved_after(each(1, 12)))
  expect decode(whole + [0]) is none and decode(List.filled(whole.size, u8(0))) is none
  for at in 0..whole.size {
    var damaged = copy whole
    damaged[at] ^= 1
    expect decode(whole[..at]) is none and decode(damaged) is none
  }
}

test "a week that was saved before there was a z still opens" {
  // That program wrote this after the first hour of the second day, with the bellows.
  written = """
    Zf1SGIKbQ7LFhb0wlT4TnxnT8PICAQeD/z6jwlfPAAEAoQPKE5YnqssYQxgjGBmG4gZaEjMxsqT6tHTI
    YUYFAAQCAABsRAECBQVEAgIEBUQDBAUFRAEFBgZEAwMFBUQBAgMERAICBAREAwMDBUQBAgMGRAECAwRE
    AgQEBUQDBAUFZsBvcsBvcsBvcsBvcsBvcsBvcoXhK9xt14MZ03r0RAICBAULRAICBAWD/z6jwlfPAAEA
    ZODg4OCjAlI8KvoEwdSzAwLB1LMEBcHUswGsBM4U3zDJSDzYwMLnRlNhYmluYaEChwX6EAMEAcAXWUdP
    Y3RhdmlhYALAgtpFR2FpdXNgA8DC50VGZWxpeGAEwBdZRkZsYXZpYWAFwILaRUp1bGlhYAXAgtpFTGl2
    aWFgBsAXWUZMdWNpdXNgB8DC50ZNYXJjdXNgB8DC50RDYXRvYAjAgtpFVGl0dXNgCcAXWUVSdWZ1c2AK
    """
  contents = codec.from_base64(written) else panic("it isn't base64")
  saved = decode(contents) else panic("the save didn't open")
  expect saved.week.today == 2 and saved.week.purse == 7 and saved.week.owned.bellows
  expect saved.day.hour() == 2 and saved.day.orders.wood == 11
}

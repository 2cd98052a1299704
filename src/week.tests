fn first_evening(tips: Tips) -> Week {
  var week = Week.new(1)
  week.close_day(tips)
  week
}

test "exactly enough pays each rent, and the seventh wins" {
  var week = Week.new(max_first_day)
  for tips in [25, 40, 55, 70, 85, 100] {
    week.close_day(tips)
    expect week.purse == 0 and not week.is_over()
    week.begin_next_day()
  }

  expect week.day_number() == u64.max_value()
  week.close_day(115)
  expect week.purse == 0 and week.is_over() and not week.is_lost()
}

test "a coin too few loses the week, and no rent is taken" {
  week = first_evening(24)
  expect week.is_lost() and week.is_over()
  expect week.purse == 24 and week.ledger == [Entry { tips: 24, rent: 0 }]
}

test "an improvement costs its price, and is sold once" {
  (improvement, price) =
    each((Improvement.woodshed, 10), (Improvement.porch_furnace, 20), (Improvement.bellows, 35))
  var short = first_evening(24 + price), week = first_evening(25 + price)
  expect short.buy(improvement) fails :not_enough_coins

  week.buy(improvement)
  expect week.purse == 0 and week.ledger[0].spent == price
  expect Improvement.all.filter(other => week.owned.has(other)) == [improvement]
  expect week.buy(improvement) fails :already_owned
}

test "nothing is sold during a day, or once the week is over" {
  var morning = first_evening(100), lost = first_evening(24)
  morning.begin_next_day()
  expect morning.buy(:woodshed) fails :market_closed
  expect lost.buy(:woodshed) fails :market_closed
}

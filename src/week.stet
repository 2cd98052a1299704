// A week's accounts: the purse, the rent, and what has been bought.
import bytes { Bytes }
import ./game { Game }
import ./improvements { Improvement, Improvements, listed_worth }

pub const days_in_week = 7
pub const rents: [Size; days_in_week] = [25, 40, 55, 70, 85, 100, 115]

// The last day's number has to fit too.
pub const max_first_day: u64 = u64.max_value() - 6

pub type FirstDay = u64 where it <= max_first_day
pub type Weekday = Int where 1 <= it <= days_in_week

// Twelve bathers stay three hours each, and tip 4 an hour at most.
pub type Tips = Int where 0 <= it <= 144

// A finished day. `rent` is what was paid, so it's 0 on the day that loses the week.
pub data Entry { tips: Tips, rent: Size, spent: Size = 0 }

pub type Week {
  pub readonly first_day: FirstDay,
  pub readonly today: Weekday = 1,
  pub readonly purse: Int = 0,
  pub readonly owned: Improvements = Improvements {},
  pub readonly ledger: List<Entry> = [],
}
  claim @ledger.size == @today - 1 or @ledger.size == @today
  claim @purse >= 0 and @purse == @ledger.sum(entry => entry.tips - entry.rent - entry.spent)

  // All that's owned was paid for, just once, and nothing else was.
  claim @ledger.sum(entry => entry.spent) == listed_worth(@owned)

  // Every rent was paid in full, except today's if the purse didn't cover it.
  claim every at, entry in @ledger {
    entry.rent == listed_rent(at + 1)
      or (entry.rent == 0 and at + 1 == @today and @purse < listed_rent(@today))
  }

  // Once the seventh day has closed, or a rent has gone unpaid, nothing changes the week. This uses
  // none of the market's rules, so that a slip in those can't spend the score.
  claim every method {
    if (old @ledger).size == 7 or (old @ledger).any(entry => entry.rent == 0) {
      identical(self, old self)
    }
  }

pub Week is Bytes

pub type PurchaseRefusal = market_closed | already_owned | not_enough_coins

// The rents as README.md has them.
pub spec fn listed_rent(weekday: Int) -> Int { 10 + 15 * weekday }

pub fn Week.new(first_day: FirstDay) -> Week {
  claim result.purse == 0 and result.ledger.is_empty() and result.owned == Improvements {}

  Week { first_day }
}

pub fn Week.day_number(self) -> u64 {
  claim never panics
  claim result == @first_day + u64(@today) - 1

  @first_day + u64(@today - 1)
}

pub fn Week.rent_due(self) -> Size { rents[@today - 1] }

// Whether today is in the ledger yet.
pub fn Week.is_evening(self) -> Bool { @ledger.size == @today }
pub fn Week.is_lost(self) -> Bool { @is_evening() and @ledger[@today - 1].rent == 0 }
pub fn Week.is_over(self) -> Bool { @is_lost() or @ledger.size == days_in_week }
pub fn Week.is_between_days(self) -> Bool { @is_evening() and not @is_over() }

// Whether the day is in the ledger just if it has ended, and until then is played with what's
// owned.
pub spec fn is_in_step(week: Week, day: Game) -> Bool {
  if week.is_evening() {
    day.is_over() and week.ledger[week.today - 1].tips == game.tips_earned(day)
  } else {
    not day.is_over() and day.orders.owned == week.owned
  }
}

// Whether the tips have gone in, and the rent has come out if that left enough.
pub spec fn is_settled(before: Week, after: Week, tips: Int) -> Bool {
  rent = listed_rent(before.today)
  can_pay = before.purse + tips >= rent
  identical(after, Week { ..before, purse: after.purse, ledger: after.ledger })
    and after.purse == before.purse + tips - (if can_pay { rent } else { 0 })
    and after.is_lost() == not can_pay
    and after.is_over() == (not can_pay or before.today == 7)
    and after.ledger.last() is some(entry)
    and entry.tips == tips
    and after.ledger == before.ledger + [entry]
}

pub fn Week.close_day(edit self, tips: Tips) {
  proved require not @is_evening()
  claim never panics
  claim is_settled(old self, self, tips)

  rent = if @purse + tips >= @rent_due() { @rent_due() } else { 0 }
  @purse += tips - rent
  @ledger.push(Entry { tips, rent })
}

pub spec fn can_buy(week: Week, improvement: Improvement) -> Bool {
  week.is_between_days() and not week.owned.has(improvement) and week.purse >= improvement.price
}

// Whether just this has been added to what's owned, and its price is in today's spending.
pub spec fn is_bought(before: Week, after: Week, improvement: Improvement) -> Bool {
  after.first_day == before.first_day
    and after.today == before.today
    and after.purse == before.purse - improvement.price
    and (every other in Improvement.all {
      after.owned.has(other) == (before.owned.has(other) or other == improvement)
    })
    and after.ledger.size == before.ledger.size
    and every at, entry in after.ledger {
      was = before.ledger[at]
      entry.tips == was.tips
        and entry.rent == was.rent
        and entry.spent == was.spent + if at + 1 == before.today { improvement.price } else { 0 }
    }
}

pub fn Week.buy(edit self, improvement: Improvement) {
  claim succeeds == can_buy(old self, improvement)
  claim if succeeds { is_bought(old self, self, improvement) } else { identical(self, old self) }

  if not @is_between_days() { fail PurchaseRefusal.market_closed }
  if @owned.has(improvement) { fail PurchaseRefusal.already_owned }
  if @purse < improvement.price { fail PurchaseRefusal.not_enough_coins }

  @purse -= improvement.price
  @ledger[@today - 1].spent += improvement.price
  @owned.add(improvement)
}

pub spec fn is_next_morning(before: Week, after: Week) -> Bool {
  after.today == before.today + 1 and identical(after, Week { ..before, today: after.today })
}

pub fn Week.begin_next_day(edit self) {
  proved require @is_between_days()
  claim is_next_morning(old self, self)

  @today += 1
}

// The state of the interface, and what the player can do to it.
import ./game { Game, differs_only_in_orders }
import ./improvements { Improvement, Improvements }
import ./orders {
  Job, JobRefusal, Slot, Turn, TurnRefusal, can_turn, differs_only_in_jobs, hand_size, is_assigned,
  is_turned, is_unassigned, lacks_furnace, lacks_wood, min_fire_pips, stokes_with_a_one,
}
import ./save { Saved }
import ./week { PurchaseRefusal, Week, can_buy, is_bought, is_in_step, is_next_morning, is_settled }

// What covers the game, if anything. Beneath it is an hour, the chart or the market.
pub type Mode = playing | reading_rules | confirming_quit

// Whether a week has changed and is to be saved, or else how its latest save went.
pub type Saving = due | done | failed(reason: Text)

// The hour that has just ended, which is shown for a moment while its dice move.
pub data Animation { before: Game, week: Week?, percent: Int = 0 }

// Where the player stands in an hour. Going back to one also undoes a closing and any purchases
// after it, since it has the week's accounts.
type Position { day: Game, week: Week?, selected: Slot, assigned: List<Slot> }
  claim every slot in 0..hand_size { @day.orders.jobs[slot] is none or @assigned.has(slot) }
  claim if @week is some(week) { is_in_step(week, @day) }

// Where the player was just before they ended the last hour, or else why it can't be taken back.
type LastHour = ended(Position) | none_today | none_since_resuming | already_taken_back

// Other modules can change the day only by the methods below, so their claims cover every key.
pub type App {
  pub readonly day_number: u64,
  pub readonly day: Game,
  // This is none when a single day is played.
  pub readonly week: Week? = none,
  pub saving: Saving = :done,
  pub mode: Mode = :playing,
  // Whether a week's evening shows the market in place of the chart. This isn't a Mode, because the
  // rules and q's question can each cover the market, and have to go back to it.
  pub is_at_market: Bool = false,
  pub readonly selected: Slot = 0,
  // The dice that were given jobs this hour, with the latest last.
  pub readonly assigned: List<Slot> = [],
  // Why the last key was refused, or which purchases it undid.
  pub readonly notice: Text = "",
  pub readonly animation: Animation? = none,
  last_hour: LastHour = :none_today,
}
  claim every slot in 0..hand_size { @day.orders.jobs[slot] is none or @assigned.has(slot) }
  claim if @week is some(week) { is_in_step(week, @day) }

  // What can be taken back is one hour ago, on this day of this week.
  claim if @last_hour is :ended(before) {
    before.day.chart.size + 1 == @day.chart.size
      and before.week?.first_day == @week?.first_day
      and before.week?.today == @week?.today
  }

  // Nothing else that the player does changes where z, or a save, would take their day back to.
  claim every method except [end_hour, take_back_hour, deal_another_day, begin_next_day] {
    identical(@last_hour, old @last_hour)
      and identical(@day.at_start_of_hour(), (old @day).at_start_of_hour())
  }

// A day whose number is short enough to pass on to a friend.
pub fn any_day() -> u64 { u64(1 + Random.below(99_999)) }

fn any_day_but(played: u64) -> u64 {
  var number = any_day()
  while number == played { number = any_day() }
  number
}

pub fn App.new(day_number: u64, owned: Improvements = Improvements {}) -> App {
  App { day_number, day: Game.new(day_number, owned) }
}

pub fn App.at_dawn(take week: Week) -> App {
  proved require not week.is_evening()
  claim result.week == week and identical(result.day, Game.new(week.day_number(), week.owned))

  App { ..App.new(week.day_number(), week.owned), week }
}

pub fn App.resume(saved: Saved) -> App {
  claim result.week == saved.week and identical(result.day, saved.day)
  claim result.last_hour is not :ended(_)

  App {
    day_number: saved.week.day_number(),
    day: saved.day,
    week: saved.week,
    last_hour: :none_since_resuming,
  }
}

pub fn App.deal_another_day(edit self) {
  claim @day_number != old @day_number and @day.chart.is_empty()

  self = App.new(any_day_but(@day_number))
}

pub fn App.has_progress_to_lose(self) -> Bool {
  @saving is :failed(_) or (@day.hour() > 1 and not @day.is_over())
}

// Whether the day has ended, but its last dice are still seen to move.
pub fn App.is_in_last_animation(self) -> Bool { @day.is_over() and @animation is not none }

// Any key does this first, so the player never has to wait for an animation.
pub fn App.dismiss(edit self) {
  @notice.clear()
  @animation = none
}

// An animation waits while the terminal is too small, and would hide the question once that grew.
pub fn App.ask_before_quitting(edit self) {
  @dismiss()
  @mode = :confirming_quit
}

pub fn App.advance_animation(edit self, percent: Int) {
  edit animation = @animation else return
  animation.percent += percent
  if animation.percent > 100 { @animation = none }
}

// The selection wraps around at the ends of the hand.
pub fn App.move_selection(edit self, step: Int) {
  @selected = (@selected + step).floor_mod(hand_size)
}

pub fn App.assign(edit self, job: Job) {
  claim never panics
  claim terminates

  // The selected die gets the job, unless that puts a 1 in a furnace, needs more wood or leaves a
  // shutter as it began. A furnace that isn't owned does nothing at all.
  spec before = old @day.orders
  spec slot = old @selected
  spec is_wasted = job == :steer((old @day.old_shutters)[before.roll[slot] - 1])
  claim if lacks_furnace(before, job) {
    identical(self, old self)
  } else if is_wasted or stokes_with_a_one(before, slot, job) or lacks_wood(before, slot, job) {
    identical(self, App { ..old self, notice: @notice }) and not @notice.is_empty()
  } else {
    is_assigned(before, @day.orders, slot, job)
      and (@day.orders.is_complete() or @day.orders.jobs[@selected] is none)
  }

  claim differs_only_in_jobs(before, @day.orders)
  claim differs_only_in_orders(old @day, @day)

  room = @day.orders.roll[@selected]
  if job is :steer(shutter) and @day.old_shutters[room - 1] == shutter {
    return @notice.add("Room {room}'s shutter was already set that way when the hour began.")
  }

  @day.assign(@selected, job) catch refusal {
    return @notice.add(job_notice(refusal, @day.orders.owned))
  }

  @assigned.push(@selected)
  @select_idle_die()
}

fn job_notice(refusal: JobRefusal, owned: Improvements) -> Text {
  match refusal {
    :not_owned => ""
    :would_go_out =>
      "A 1 would go out before it reached a room. A furnace takes a {min_fire_pips} or more."
    :not_enough_wood =>
      "A fire needs {owned.logs_per_fire()} logs. What you fetch comes back next hour."
  }
}

// Moves on to the next die that has no job, if there is one.
fn App.select_idle_die(edit self) {
  for step in 0..hand_size {
    slot = (@selected + step) % hand_size
    if @day.orders.jobs[slot] is none {
      @selected = slot
      return
    }
  }
}

// Returns a die to the hand: the selected one or, if that has no job, the one that was placed last.
pub fn App.unassign(edit self) {
  claim is_unassigned(old @day.orders, @day.orders, @selected)
  claim differs_only_in_orders(old @day, @day)

  // If any die has a job then one comes back, and it's the selected one if that has a job.
  spec jobs = old @day.orders.jobs
  claim jobs == [none; 4] or jobs[@selected] is not none
  claim if jobs[old @selected] is not none { @selected == old @selected }

  if @day.orders.jobs[@selected] is none {
    @selected = @assigned.last_where(slot => @day.orders.jobs[slot] is not none) else return
  }

  @day.unassign(@selected)
}

// Turns the selected die with the bellows, or says why it can't. Without them it does nothing.
pub fn App.turn(edit self, turn: Turn) {
  spec before = old @day.orders
  claim if not before.owned.bellows {
    identical(self, old self)
  } else if can_turn(before, @selected, turn) {
    is_turned(before, @day.orders, @selected, turn)
      and identical(self, App { ..old self, day: @day })
  } else {
    identical(self, App { ..old self, notice: @notice }) and not @notice.is_empty()
  }

  claim differs_only_in_orders(old @day, @day)

  @day.turn(@selected, turn) catch refusal { @notice.add(turn_notice(refusal)) }
}

table turn_notice(refusal: TurnRefusal) -> Str {
  :not_owned      => ""
  :has_a_job      => "A die that has a job can't be turned. Take it back first."
  :bellows_in_use => "The bellows turn only one die. Turn the other one back first."
  :no_such_face   => "A die can't be turned below 1 or above 6."
  :turned_already => "A die can be turned only one pip from its roll."
}

fn App.position(self) -> Position {
  Position { day: @day, week: @week, selected: @selected, assigned: @assigned }
}

// The day as Game.end_hour leaves it, so that all of its claims carry over.
spec fn after_hour(day: Game) -> Game {
  require not day.is_over() and day.orders.is_complete()

  var after = copy day
  after.end_hour()
  after
}

pub fn App.end_hour(edit self) {
  claim never panics
  claim terminates

  // An hour ends if, and only if, there's one left and every die has a job.
  claim if (old @day.chart).size < 12 and not (old @day.orders.jobs).has(none) {
    @day.chart == old @day.chart + [(old @day).forecast().heats]
      and identical(@day, after_hour(old @day))
      and (@week is none or @saving == :due)
  } else {
    identical(@day, old @day)
  }

  // The accounts change only as the day closes, when its tips go in and its rent comes out.
  claim if old @week is some(before) and @day.is_over() and not (old @day).is_over() {
    @week is some(after) and is_settled(before, after, @day.tips())
  } else {
    @week == old @week
  }

  // An hour that ends is the one to take back, and an Enter that's refused leaves the last.
  claim if @day.chart.size > (old @day.chart).size {
    @last_hour is :ended(before) and identical(before, (old self).position())
  } else {
    identical(@last_hour, old @last_hour)
  }

  if @day.is_over() { return }
  if not @day.orders.is_complete() {
    @select_idle_die()
    return @notice.add("Every die needs a job first. Fetching wood is always allowed.")
  }

  @last_hour = :ended(@position())
  @animation = Animation { before: @day, week: @week }
  @day.end_hour()
  if edit @week is some(week) {
    if @day.is_over() { week.close_day(@day.tips()) }
    @saving = :due
  }

  @selected = 0
  @assigned.clear()
}

// Goes back to just before the last hour was ended, or says why it can't.
pub fn App.take_back_hour(edit self) {
  claim never panics
  claim if old @last_hour is :ended(before) {
    identical(@position(), before) and (@week is none or @saving == :due)
  } else {
    identical(self, App { ..old self, notice: @notice }) and not @notice.is_empty()
  }

  // When it works, there's a notice just if I no longer own what I did.
  claim if old @last_hour is :ended(_) and (old @notice).is_empty() {
    @notice.is_empty() == (@week?.owned == (old @week)?.owned)
  }

  // It never works twice running.
  claim @last_hour is not :ended(_)

  match @last_hour {
    :ended(before) => {
      if @week is some(week) and before.week is some(earlier) {
        @notice.add(undone_purchases_notice(earlier.owned, week.owned))
      }

      (@day, @week, @selected, @assigned) =
        (before.day, before.week, before.selected, before.assigned)
      @last_hour = :already_taken_back
      @animation = none
      if @week is not none { @saving = :due }
    }
    :none_today => @notice.add("There's no hour to take back. None has ended today.")
    :none_since_resuming =>
      @notice.add("There's no hour to take back. None has ended since you started the program.")
    :already_taken_back => @notice.add("You can go back only one hour. End this one first.")
  }
}

// This is empty if nothing was bought.
fn undone_purchases_notice(before: Improvements, after: Improvements) -> Text {
  bought = Improvement.all.filter(improvement => after.has(improvement) != before.has(improvement))
  var names = bought.map(improvement => improvement.title.lower_ascii())
  last = names.pop() else return ""
  listed = if names.is_empty() { last } else { "{names.join(", ")} and {last}" }
  "Your purchase of the {listed} has been undone."
}

// This is only here to be proved. Ending an hour and taking it back leaves everything as it was,
// apart from the animation, the save that's due and the hour to take back. Ending it again then
// gives just what it did the first time.
pub fn taking_back_an_hour_leaves_no_trace(before: App) -> ProofOnly<Bool> {
  require not before.day.is_over() and before.day.orders.is_complete()
  claim result

  var state = copy before
  state.end_hour()
  first_time = copy state
  state.take_back_hour()
  restored = copy state
  state.end_hour()
  proof_only(
    identical(restored, App {
      ..before,
      animation: none,
      saving: first_time.saving,
      last_hour: :already_taken_back,
    }) and identical(state, first_time)
  )
}

// Buys an improvement, or says why it can't.
pub fn App.buy(edit self, improvement: Improvement) {
  claim identical(@day, old @day)
  claim if old @week is some(before) {
    if can_buy(before, improvement) {
      @week is some(after) and is_bought(before, after, improvement) and @saving == :due
    } else {
      identical(self, App { ..old self, notice: @notice }) and not @notice.is_empty()
    }
  }

  edit week = @week else return
  week.buy(improvement) catch refusal {
    return @notice.add(purchase_notice(refusal, improvement, week.purse))
  }

  @saving = :due
}

fn purchase_notice(refusal: PurchaseRefusal, improvement: Improvement, purse: Int) -> Text {
  name = improvement.title.lower_ascii()
  match refusal {
    :market_closed => "The market has nothing to sell now."
    :already_owned => "You already own the {name}."
    :not_enough_coins =>
      "You can't afford the {name}: you need {improvement.price} coins, and have {purse}."
  }
}

// Goes on from a week's evening to its next day, or to a new week if this one is over.
pub fn App.begin_next_day(edit self) {
  claim if old @week is some(before) and before.is_evening() {
    @week is some(after)
      and @saving == :due
      and identical(@day, Game.new(after.day_number(), after.owned))
      and if before.is_over() {
        after == Week.new(after.first_day) and after.first_day != before.first_day
      } else {
        is_next_morning(before, after)
      }
  } else {
    identical(self, old self)
  }

  var week = @week else return
  if not week.is_evening() { return }
  if week.is_over() { week = Week.new(any_day_but(week.first_day)) } else { week.begin_next_day() }
  self = App.at_dawn(week)
  @saving = :due
}

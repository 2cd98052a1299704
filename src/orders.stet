// The dice that were rolled this hour, and the job that each has been given so far.
import bytes { Bytes }
import ./hypocaust { Die, Furnace, Pips, Shutter, Shutters }
import ./improvements { Improvements }

pub const hand_size = 4

// The step out of the furnace costs a pip, so a 1 would go out before it reached a room.
pub const min_fire_pips = 2

// A position in the hand.
pub type Slot = Int where 0 <= it < hand_size
pub type Roll = [Pips; hand_size]

// A die steers only the shutter of the room whose number it shows.
pub type Job = stoke(Furnace) | steer(Shutter) | fetch_wood

// `wood` is what was in the shed when the hour began. Wood that's fetched comes back at its end.
pub type Orders {
  // The dice as they count for every job, and as they were before the bellows turned any.
  pub readonly roll: Roll,
  pub readonly as_rolled: Roll,
  pub readonly wood: Size,
  pub readonly owned: Improvements,
  pub readonly jobs: [Job?; hand_size] = [none; hand_size],
}
  claim listed_logs(@owned) * @jobs.count(job => job is some(:stoke(_))) <= @wood
  claim every slot in 0..hand_size { @jobs[slot] is not some(:stoke(_)) or @roll[slot] >= 2 }
  claim @owned.porch_furnace or not @jobs.has(:stoke(:porch))

  // A furnace takes one die, and so does a shutter.
  claim every i in 0..hand_size {
    every j in 0..i {
      not (@jobs[i] is some(:stoke(_)) and @jobs[i] == @jobs[j])
        and not (@jobs[i] is some(:steer(_))
          and @jobs[j] is some(:steer(_))
          and @roll[i] == @roll[j])
    }
  }

  // Only the bellows change a die: one die at most, and by one pip.
  claim pips_turned(@roll, @as_rolled) <= if @owned.bellows { 1 } else { 0 }

pub Orders is Bytes

pub type JobRefusal = not_owned | would_go_out | not_enough_wood

pub table Turn | step: Int {
  up           | 1
  down         | -1
}

pub type TurnRefusal = not_owned | has_a_job | bellows_in_use | no_such_face | turned_already

spec fn pips_turned(roll: Roll, as_rolled: Roll) -> Int {
  [0, 1, 2, 3].sum(slot => (roll[slot] - as_rolled[slot]).abs())
}

// What a fire burns, as README.md has it.
spec fn listed_logs(owned: Improvements) -> Int {
  if owned.woodshed { 2 } else { 3 }
}

pub fn Orders.new(roll: Roll, wood: Size, owned: Improvements = Improvements {}) -> Orders {
  Orders { roll, as_rolled: roll, wood, owned }
}

pub fn can_stoke(pips: Pips) -> Bool { pips >= min_fire_pips }

pub fn logs_burned(jobs: [Job?; hand_size], owned: Improvements) -> Int {
  owned.logs_per_fire() * jobs.count(job => job is some(:stoke(_)))
}

pub spec fn differs_only_in_jobs(before: Orders, after: Orders) -> Bool {
  identical(after, Orders { ..before, jobs: after.jobs })
}

// Whether two dice want the same furnace, or the same room's shutter.
spec fn are_rivals(job: Job, pips: Pips, other_job: Job?, other_pips: Pips) -> Bool {
  (job is :stoke(_) and other_job == job)
    or (job is :steer(_) and other_job is some(:steer(_)) and other_pips == pips)
}

// Whether this die has been given this job, and every other has kept its own unless it's a rival.
pub spec fn is_assigned(before: Orders, after: Orders, slot: Slot, job: Job) -> Bool {
  after.jobs[slot] == job and every other in 0..hand_size {
    had = before.jobs[other]
    is_rival = are_rivals(job, before.roll[slot], had, before.roll[other])
    other == slot or after.jobs[other] == if is_rival { none } else { had }
  }
}

pub spec fn stokes_with_a_one(orders: Orders, slot: Slot, job: Job) -> Bool {
  job is :stoke(_) and orders.roll[slot] == 1
}

pub spec fn lacks_furnace(orders: Orders, job: Job) -> Bool {
  job == :stoke(:porch) and not orders.owned.porch_furnace
}

// A fire needs its own logs, on top of those for the other dice that are in other furnaces.
pub spec fn lacks_wood(orders: Orders, slot: Slot, job: Job) -> Bool {
  other_fires = range_list(0, hand_size).count(other => {
    other != slot and orders.jobs[other] is some(:stoke(_)) and orders.jobs[other] != job
  })

  job is :stoke(_) and orders.wood < listed_logs(orders.owned) * (other_fires + 1)
}

pub spec fn is_refused(orders: Orders, slot: Slot, job: Job) -> Bool {
  lacks_furnace(orders, job)
    or stokes_with_a_one(orders, slot, job)
    or lacks_wood(orders, slot, job)
}

// Gives a die a job in place of any that it had. A die that already has that furnace or shutter
// goes back to the hand.
pub fn Orders.assign(edit self, slot: Slot, job: Job) {
  claim if succeeds { is_assigned(old self, self, slot, job) } else { @jobs == old @jobs }
  claim fails == is_refused(old self, slot, job)
  claim (fails :not_owned) == lacks_furnace(old self, job)
  claim (fails :would_go_out)
    == (stokes_with_a_one(old self, slot, job) and not lacks_furnace(old self, job))
  claim differs_only_in_jobs(old self, self)

  // Only a fire can be refused, and not one that has its furnace, a 2 or more and enough logs.
  // These would catch a slip in is_refused or lacks_wood that the code shares.
  claim if job is not :stoke(_) { succeeds }
  claim if @roll[slot] >= 2 and logs_burned(old @jobs, @owned) + listed_logs(@owned) <= @wood {
    succeeds or lacks_furnace(old self, job)
  }

  if job is :stoke(furnace) and not @owned.has_furnace(furnace) { fail JobRefusal.not_owned }
  if job is :stoke(_) and not can_stoke(@roll[slot]) { fail JobRefusal.would_go_out }

  var jobs = @jobs
  for other in 0..hand_size {
    if @is_in_the_way(other, @roll[slot], job) { jobs[other] = none }
  }

  jobs[slot] = job
  if logs_burned(jobs, @owned) > @wood { fail JobRefusal.not_enough_wood }
  @jobs = jobs
}

fn Orders.is_in_the_way(self, other: Slot, pips: Pips, job: Job) -> Bool {
  match job {
    :stoke(_) => @jobs[other] == job
    :steer(_) => @jobs[other] is some(:steer(_)) and @roll[other] == pips
    :fetch_wood => false
  }
}

// Whether this die has lost its job, and nothing else has changed.
pub spec fn is_unassigned(before: Orders, after: Orders, slot: Slot) -> Bool {
  differs_only_in_jobs(before, after) and every other in 0..hand_size {
    after.jobs[other] == if other == slot { none } else { before.jobs[other] }
  }
}

pub fn Orders.unassign(edit self, slot: Slot) {
  claim is_unassigned(old self, self, slot)

  @jobs[slot] = none
}

// The bellows turn an idle die within 1 to 6, if they're free or this turns their die back.
pub spec fn can_turn(orders: Orders, slot: Slot, turn: Turn) -> Bool {
  pips = orders.roll[slot] + if turn == :up { 1 } else { -1 }
  orders.owned.bellows
    and orders.jobs[slot] is none
    and 1 <= pips <= 6
    and (orders.roll == orders.as_rolled or pips == orders.as_rolled[slot])
}

// Whether this die has gained or lost a pip, and nothing else has changed.
pub spec fn is_turned(before: Orders, after: Orders, slot: Slot, turn: Turn) -> Bool {
  change = if turn == :up { 1 } else { -1 }
  identical(after, Orders { ..before, roll: after.roll }) and every other in 0..hand_size {
    after.roll[other] == before.roll[other] + if other == slot { change } else { 0 }
  }
}

pub fn Orders.turn(edit self, slot: Slot, turn: Turn) {
  claim succeeds == can_turn(old self, slot, turn)
  claim (fails :not_owned) == not @owned.bellows
  claim if succeeds { is_turned(old self, self, slot, turn) } else { identical(self, old self) }

  if not @owned.bellows { fail TurnRefusal.not_owned }
  if @jobs[slot] is not none { fail TurnRefusal.has_a_job }
  if @roll != @as_rolled and not @differs_from_roll(slot) { fail TurnRefusal.bellows_in_use }

  pips = Pips.of(@roll[slot] + turn.step) else fail TurnRefusal.no_such_face
  if (pips - @as_rolled[slot]).abs() > 1 { fail TurnRefusal.turned_already }
  @roll[slot] = pips
}

pub fn Orders.differs_from_roll(self, slot: Slot) -> Bool { @roll[slot] != @as_rolled[slot] }

pub fn Orders.is_complete(self) -> Bool {
  claim result == not @jobs.has(none)

  @jobs.all(job => job is not none)
}

// The shutters once the dice have turned them.
pub fn Orders.steer(self, shutters: Shutters) -> Shutters {
  claim every slot in 0..hand_size {
    if @jobs[slot] is some(:steer(shutter)) { result[@roll[slot] - 1] == shutter }
  }

  claim every room in 1..=6 {
    result[room - 1] == shutters[room - 1]
      or any slot in 0..hand_size { @jobs[slot] is some(:steer(_)) and @roll[slot] == room }
  }

  var turned = shutters
  for slot in 0..hand_size {
    if @jobs[slot] is some(:steer(shutter)) { turned[@roll[slot] - 1] = shutter }
  }

  turned
}

pub fn Orders.furnace_dice(self) -> List<Die> {
  // Each die that stokes a furnace is in that furnace, with the pips that it shows, and there are
  // no others.
  claim result.size == @jobs.count(job => job is some(:stoke(_)))
  claim every slot in 0..hand_size {
    if @jobs[slot] is some(:stoke(furnace)) {
      result.has(Die { pips: @roll[slot], place: :furnace(furnace) })
    }
  }

  var dice = List<Die>()
  for slot in 0..hand_size {
    if @jobs[slot] is some(:stoke(furnace)) {
      dice.push(Die { pips: @roll[slot], place: :furnace(furnace) })
    }
  }

  dice
}

// A die fetches a log for each of its pips.
pub fn Orders.logs_fetched(self) -> Size {
  var logs: Size = 0
  for slot in 0..hand_size {
    if @jobs[slot] is some(:fetch_wood) { logs += @roll[slot] }
  }

  logs
}

// What a die with this job adds to the shed, or takes from it.
spec fn change_in_logs(job: Job?, pips: Pips, owned: Improvements) -> Int {
  match job {
    some(:stoke(_)) => -listed_logs(owned)
    some(:fetch_wood) => pips
    some(:steer(_)) | none => 0
  }
}

pub fn Orders.wood_left(self) -> Size {
  claim result
    == @wood
      + range_list(0, hand_size).sum(slot => change_in_logs(@jobs[slot], @roll[slot], @owned))

  @wood - logs_burned(@jobs, @owned) + @logs_fetched()
}

// Players of different skill, to check that the game rewards thought.
import random
import ./game { Game }
import ./orders { Job }
import ./sample_play { fetch_with_the_rest }

const jobs: [Job; 6] = [
  :fetch_wood,
  :stoke(:a),
  :stoke(:b),
  :steer(:east),
  :steer(:across),
  :steer(:shut),
]

type Player = idle | careless | stoker | careful

fn finish_hour(edit day: Game) {
  fetch_with_the_rest(edit day)
  day.end_hour()
}

// The tips after this hour, plus a little for the wood and the heat that are left for later.
fn worth(take day: Game) -> Int {
  finish_hour(edit day)
  day.tips() * 4 + min(day.orders.wood, 7) + day.floor.sum(die => die.pips - 1)
}

// Tries every way to give the dice the first `job_count` jobs, and never looks at later dice.
fn best_orders(day: Game, job_count: Int) -> Game {
  var best = copy day, best_worth = -1
  for choice in 0..job_count.pow(4) {
    var trial = copy day
    for slot in 0..4 {
      trial.assign(slot, jobs[choice / job_count.pow(slot) % job_count]) catch _ {}
    }

    trial_worth = worth(trial)
    if trial_worth > best_worth { (best, best_worth) = (trial, trial_worth) }
  }

  best
}

fn tips_earned(player: Player, day_number: u64) -> Int {
  var day = Game.new(day_number), rng = random.stream(day_number, 1)
  while not day.is_over() {
    match player {
      :idle => {}
      :careless => for slot in 0..4 {
        day.assign(slot, jobs[rng.below(6)]) catch _ {}
      }
      :stoker => day = best_orders(day, 3)
      :careful => day = best_orders(day, 6)
    }

    finish_hour(edit day)
  }

  day.tips()
}

fn average_tips(player: Player) -> Int {
  List.filled_by(10, i => tips_earned(player, u64(i + 1))).sum() / 10
}

test "fires pay, placing them well pays more, and using the shutters pays most" {
  expect average_tips(:idle) < 10
  expect 15 <= average_tips(:careless) < 30
  expect 35 <= average_tips(:stoker) < 50
  expect 60 <= average_tips(:careful) < 75
}

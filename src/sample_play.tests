// Ways to play hours, days and weeks, which several files of tests share.
import ./game { Game }
import ./improvements { Improvement }
import ./player { left }
import ./week { FirstDay, Tips, Week }

// These win the week that begins with day 1, if each evening has its purchases. Each word is the
// keys of one hour.
pub const winning_days: [Str; 7] = [
  "wwab wwwa wwab wwab wwwc wwba wabs wwab cwba awsb wwba wwwa",
  "ww+aw +swca ww+ab cbwa wc+ab ecbw +sawb wwb+a s+wab ewbw -swwa wa+bw",
  "w+awb wac-s +awbp ce+pb ww+as +wwpc pwab wswa +wpab ewa+p sww+b ww+ab",
  "wwap wsc+b +cwpa pe+wa wb-sw wwp+a cw+ab w-pwb ww+bp p+wac wwea ww+ab",
  "wwa+p +wabp w+awb -cwap s+pwa wwab w+bpa pw+bw b+awp wb+aw wwb+a c+wab",
  "wwab ww+ap +wwbp w+psc ww+cb +awwp w-bsa cs+cp wwww ww+ap wwa+b wwb+a",
  "wwab ww-pa waw+p pwac wsw+a +pwab wcb+p wwc+a wcwp -awbp ww+ab ew+ba",
]

pub const winning_purchases: [Str; 7] = ["3", "12", "", "", "", "", ""]

// On day 1 this earns 3 coins, and loses.
pub const idle_day = "wwww wwww wwww wwww wwww wwww wwww wwww wwww wwww wwww wwww"

// Each hour ends with Enter, and a space skips the last animation.
pub fn keys_for(hours: Str) -> Text { "{hours.replace(" ", "\r")}\r " }

// Keys that play out any day, and light both furnaces when there's the wood for it.
pub fn whole_day() -> Text { "{left}a{left}{left}bwwww\r".repeat(12) }

// The space skips the last animation, so that the next key is the chart's.
pub fn to_the_chart() -> Text { "{whole_day()} " }

pub fn fetch_with_the_rest(edit day: Game) {
  for slot in 0..4 {
    if day.orders.jobs[slot] is none { day.assign(slot, :fetch_wood) }
  }
}

// The most that the ledger allows for a day: twelve bathers, for three hours each, at 4 an hour.
const most_tips: Tips = 12 * 3 * 4

// A week at dawn, after days that each earned the most. `bought` is bought on the first evening.
pub fn rich_week(days_paid: Int = 1, first_day: FirstDay = 1, bought: [Improvement] = []) -> Week {
  var week = Week.new(first_day)
  for day in 1..=days_paid {
    week.close_day(most_tips)
    if day == 1 {
      for improvement in bought { week.buy(improvement) }
    }

    week.begin_next_day()
  }

  week
}

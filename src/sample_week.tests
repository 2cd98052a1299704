// Ways to play the week that begins with day 1. Each word is the keys of one hour.

// These win, if each evening has its purchases.
pub const winning_purchases: [Str; 7] = ["3", "12", "", "", "", "", ""]

pub const winning_days: [Str; 7] = [
  "wwab wwwa wwab wwab wwwc wwba wabs wwab cwba awsb wwba wwwa",
  "ww+aw +swca ww+ab cbwa wc+ab ecbw +sawb wwb+a s+wab ewbw -swwa wa+bw",
  "w+awb wac-s +awbp ce+pb ww+as +wwpc pwab wswa +wpab ewa+p sww+b ww+ab",
  "wwap wsc+b +cwpa pe+wa wb-sw wwp+a cw+ab w-pwb ww+bp p+wac wwea ww+ab",
  "wwa+p +wabp w+awb -cwap s+pwa wwab w+bpa pw+bw b+awp wb+aw wwb+a c+wab",
  "wwab ww+ap +wwbp w+psc ww+cb +awwp w-bsa cs+cp wwww ww+ap wwa+b wwb+a",
  "wwab ww-pa waw+p pwac wsw+a +pwab wcb+p wwc+a wcwp -awbp ww+ab ew+ba",
]

// This earns 3 coins, and loses.
pub const idle_day = "wwww wwww wwww wwww wwww wwww wwww wwww wwww wwww wwww wwww"

// Each hour ends with Enter, and a space skips the last replay.
pub fn keys_for(hours: Str) -> Text { "{hours.replace(" ", "\r")}\r " }

// Reading the rules, and what they say.
import ./player { Player, screen_after }
import ./sample_play { idle_day, rich_week }

test "the rules can be read at any time, and leave the day as it was" {
  expect screen_after("wwww?").contains("A room's heat is the sum")
  expect screen_after("wwww?u{each("\r", "\x1b", " ", "?")}") == screen_after("wwww")
}

test "the rules give the numbers that the game plays by" {
  rules = screen_after("?")
  expect rules.contains("for 12 hours. Each hour, give 4 dice") and rules.contains("Burn 3 logs")
  expect rules.contains("Takes a 2 or more. Burn 3 logs to heat room 1 (A) or 2 (B).")
  expect rules.contains("stay 3 hours. Each hour they walk up to 2\ndoors")
  expect rules.contains("one of its 2 seats") and rules.contains("--week FILE")
  expect rules.contains("cool 1-3   tips 1 an hour, or 2 at exactly 2")
  expect rules.contains("warm 4-6   tips 2 an hour, or 3 at exactly 5")
  expect rules.contains("hot  7-9   tips 3 an hour, or 4 at exactly 8")
}

test "the rules explain the week, and follow each purchase at once" {
  var player = Player.in_week(rich_week())
  _ = player.play_hours(idle_day)
  bought = "{each("", "1")}{each("", "2")}{each("", "3")}"
  rules = player.press("m{bought}{each("", "n")}?")
  expect rules.contains(if bought.contains("1") { "Burn 2 logs" } else { "Burn 3 logs" })
  expect rules.contains("to heat room 6 (P).") == bought.contains("2")
  expect rules.contains("a pip, before it has a job.") == bought.contains("3")
  expect rules.contains("hour ends, z takes it back.") and not rules.contains("final")
  expect rules.lines().filter(line => line != "").last_items(5).join("\n") == """
    A week has 7 days. Each night your tips go in the purse, and the rent comes out:
    25, 40, 55, 70, 85, 100, 115. Fall short, and the week is lost. Pay them all to
    win, and the purse is your score. The market (m, at closing) sells improvements
    that last the week. It's saved at each dawn, hour's end and purchase, and by z.
    to the furnaces Enter   quit q
    """
}

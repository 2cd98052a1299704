# Dice Under the Bathhouse
This is a dice placement game for the terminal. Each die is a load of heat that travels beneath the floors of a Roman bath, losing a pip as it goes. You steer it to the bathers upstairs, and collect their tips. You can play a single day, or a week that has rent to pay and is saved as you go.

## Your first hour
The game needs a terminal of 80 by 24 or more. Build it, and play day 1:

    stet build
    tmp/main --day 1

1. Press Enter to leave the rules. Your dice are 3, 4, 4 and 5.
2. Press `w` twice, to send the first two dice for wood.
3. Press `a` and then `b`, to put the other two in the furnaces.
4. Press Enter to end the hour.

The dice creep along, and the screen then shows this:

    DICE UNDER THE BATHHOUSE   Hour 2 of 12   Wood 7 → 7   Tips 2 → 4
             ╭─ Room 1 ──────────╮  ╭─ Room 3 ──────────╮  ╭─ Room 5 ──────────╮
    Furnace  │                   │  │☺ Livia            │  │                   │
    ╭─ A ─╮  ├┬┬┬┬┬┬┬┬┬┬┬┬┬┬┬┬┬┬┬┤  ├≈≈≈≈≈≈ cool ≈≈≈≈≈≈≈┤  ├≈≈≈≈≈≈ cool ≈≈≈≈≈≈≈┤
    │     │═▶│now   3           3│═▶│now   4           4│═▶│now               0│═▶≈
    │     │  │next              0│  │next  2           2│  │next  3           3│
    ╰─────╯  ╰───────────────────╯  ╰───────────────────╯  ╰───────────────────╯
                    ╨     ╥                ╨     ╥                ╨     ╥  ◀ way in
             ╭─ Room 2 ──────────╮  ╭─ Room 4 ──────────╮  ╭─ Room 6 ──────────╮
    Furnace  │                   │  │☹ Marcus           │  │                   │
    ╭─ B ─╮  ├┬┬┬┬┬┬┬┬┬┬┬┬┬┬┬┬┬┬┬┤  ├≈≈≈≈≈≈ cool ≈≈≈≈≈≈≈┤  ├≈≈≈≈≈≈ cool ≈≈≈≈≈≈≈┤
    │     │═▶│now   4           4│═▶│now   2           2│═▶│now               0│═▶≈
    │     │  │next              0│  │next  3           3│  │next  1           1│
    ╰─────╯  ╰───────────────────╯  ╰───────────────────╯  ╰───────────────────╯
    ╭───────╮╭───────╮╭───────╮╭───────╮  Bather  likes     stay  room   heat  tip
    │       ││       ││ ●     ││ ●   ● │  Marcus  warm 4-6  2/3   3 → 4    3   brr
    │   ●   ││   ●   ││   ●   ││   ●   │  Livia   cool 1-3  1/3  in → 3    2   ●●
    │       ││       ││     ● ││ ●   ● │  Titus   hot  7-9  comes in hour 3
    ╰── ▲ ──╯╰───────╯╰───────╯╰───────╯  Julia   hot  7-9  comes in hour 4
                                          Octavia warm 4-6  comes in hour 5
                                          Felix   cool 1-3  comes in hour 5

    This 1: wood w   room 1 east e   across c   shut s   undo u
    choose a die ← →   end the hour Enter   undo hour z   rules ?   quit q

Your 4 and 5 have cooled to a 3 and a 4 under rooms 1 and 2. You have 7 logs, and 2 coins in tips. In each room, `now` shows the dice beneath it and their sum, which is its heat. `next` is the forecast for the end of this hour, and it changes as you place dice.

A day's number always gives the same dice and bathers. Without `--day`, you get a random day. A single day isn't saved.

## Playing a day

    furnace A → 1 → 3 → 5 → chimney
                ↕   ↕   ↕      ← bathers come in here
    furnace B → 2 → 4 → 6 → chimney

A day has 12 hours. In each of them you roll four dice, and give every one a job.

| Key | What it does |
|-|-|
| `a` `b` | Puts the selected die in that furnace, which burns 3 logs. A furnace takes a 2 or more. |
| `e` `c` `s` | Sets the shutter of **the room whose number the die shows** to east, across or shut. It stays that way until another die turns it. |
| `w` | Fetches a log for each pip, to burn from the next hour on. |
| `←` `→` | Selects a die. |
| `u` or Backspace | Takes back the selected die or, if that has no job, the last one placed. |
| Enter | Ends the hour, once every die has a job. |
| `z` | Takes back the hour that you last ended, even from the closing chart. It goes back one hour only, and the same dice come next. |
| `?` | Shows the rules. |
| `q` | Quits. From the second hour until the day ends, or if a week can't be saved, it asks first. Ctrl-C quits at once. |

A furnace or a shutter takes one die an hour, so a second die sends the first back to your hand. You can't spend a die on setting a shutter to where it stood when the hour began.

When the hour ends, every die in a furnace or under a floor takes one step and loses a pip. A shut room keeps its dice, but they still cool.

Then the bathers choose, in the order that they arrived. Each walks up to two doors, to the room nearest their liking that has one of its two seats free. A tie goes to the shorter walk, and then to the lower number. They stay three hours, and tip for each hour that satisfied them.

| Liking | Heat | Coins an hour |
|-|-|-|
| cool | 1 to 3 | 1, or 2 at exactly 2 |
| warm | 4 to 6 | 2, or 3 at exactly 5 |
| hot | 7 to 9 | 3, or 4 at exactly 8 |

No single die can make a room hot, so pool them with the shutters. The day ends with the tips and a chart of every room's heat. A good day earns 60 coins, and a great one 75.

## Playing a week

    tmp/main --week FILE

This goes on with the week in FILE, or begins one if there's no such file. Its seven days are day numbers N to N+6. `--day N` chooses N for a new week, and otherwise it's random. Only the purse and the improvements carry over from day to day.

The purse starts empty. At closing, the day's tips go in and its rent comes out: 25, 40, 55, 70, 85, 100, then 115. If the purse has less, no rent is taken and the week is lost. Paying the seventh rent wins, and the purse is your score.

From the closing chart, `m` opens the market, and `m` goes back. There `n` begins the next day or, once the week is over, a new random week in FILE. The market shows your ledger, and sells these improvements for the rest of the week.

| Key | Improvement | Coins | What it does |
|-|-|-|-|
| `1` | Woodshed | 10 | Every fire burns 2 logs. |
| `2` | Porch furnace | 20 | A third furnace, key `p`, feeds room 6. |
| `3` | Bellows | 35 | `+` (or `=`) and `-` turn the selected die by a pip, within 1 to 6, if it has no job. Only one die in the hand may differ from its roll, and by one pip. |

`z` on the closing chart also takes back that evening's tips, rent and purchases, and names each purchase that it undid.

### Saving
The week is saved when a day begins, an hour ends or is taken back, or you buy something. You come back to the start of the hour that you left, or to the chart if the day had ended. If a save fails, the game says so and goes on, and the next save or `q` tries again.

A save also fails if another window or program has changed FILE. To keep this window's week, move FILE away, and the next save makes it again. To go on with the one in FILE, quit and come back. This protection has three limits:
- If two windows save at the same instant, either may win, and FILE still opens. On one machine they take turns, and the loser is told. A save fails if it has waited a second for its turn.
- What another kind of program, or another machine, writes in the instant before a save replaces FILE can still be lost.
- If a save fails and FILE can't then be read, the window can't tell whether it got there. Until it can, it takes a FILE with just that save's bytes for its own.

## What's proved
`stet prove` shows that these hold of the game behind the screen, whatever you own.
- **Heat.** A room's heat is the sum of the dice beneath it. Each hour, each die follows its shutter for one step at most, and loses one pip. None is counted twice, and none is lost unless it goes out or up the chimney. Every fire puts heat under its room.
- **The forecast.** It uses the furnaces and shutters as you've set them. The hour ends with just the dice, heats, seats, wood and tips that were forecast, and the chart records those heats.
- **Your dice.** Jobs and turns of the bellows are refused only as the rules above say, and a refusal changes nothing in the day. You never burn wood that you don't have. You can't get stuck, since a die can always fetch wood, and an hour can always be ended once every die has a job.
- **Bathers.** Each of the day's twelve has a seat for just their three hours, chooses it as described above, and tips what the table says. The day's total is the sum of those tips.
- **The purse.** It's the finished days' tips less the rent paid and the prices of what you own, and is never negative. The week is lost just if the purse can't cover a rent. A week that's won or lost sells nothing.
- **Taking back an hour.** It restores the day, the dice to come, the purse and the ledger exactly. It never works twice running, or goes back into an earlier day.
- **Saving.** What a save writes during play opens as just the week in play, at the start of the hour. The save goes ahead only if FILE is gone or has bytes that this window has noted as its own.
- **Quitting.** From the second hour until the day ends, `q` never quits without asking. While the last save has failed, it never quits without either saving or asking.

## What's only tested
`stet test --scripts` checks the rest.
- **The screens** are compared with the game behind them, on generated days and sample weeks. Only some of the colors are checked.
- **The keys** are tested for what each does on which screen, and for what its notice says. That includes when the market sells, and that `q` tries a failed save again.
- **The file** is tested through kills, power cuts, a failing disk and other writers, nearly all of them simulated. It isn't proved that a due save is made, that the first save holds the new week, that a window notes the right bytes as its own, or that FILE still opens after a crash.
- **The deal** is tested for its dice, its bathers and the state of the baths at dawn. Scripted players check the balance, for a single day only.

Whole days are also played against a separate model of the rules, as a check on the claims themselves. Indexes and arithmetic that aren't proved safe, as in the drawing, are checked as the game runs.

# Dice Under the Bathhouse
A dice placement game for the terminal. Each die is a load of heat that travels beneath the floors of a Roman bath, losing a pip as it goes. Steer it to the bathers upstairs, and collect their tips.

    stet build
    tmp/main            # a new day
    tmp/main --day 1    # a day's number always gives the same dice and bathers

It needs a terminal of 80 by 24 or more, and saves nothing.

## How to play

    furnace A → 1 → 3 → 5 → chimney
                ↕   ↕   ↕      ← bathers come in here
    furnace B → 2 → 4 → 6 → chimney

A day has 12 hours, and each is a round. You roll four dice, and give each one a job.

| Key | What it does |
|-|-|
| `a` `b` | Puts the die in that furnace, which burns 3 logs. A furnace takes one die an hour. |
| `e` `c` `s` | Sets the shutter of **the room whose number the die shows** to east, across or shut. It stays that way until another die turns it. |
| `w` | Fetches a log for each pip, to burn from the next hour on. |
| `←` `→` | Chooses a die. |
| `u` or Backspace | Takes a die back. |
| Enter | Ends the hour. |
| `?` `q` | Shows the rules, or quits. |

When the hour ends, every die in a furnace or under a floor takes one step and loses a pip. A shut room keeps its dice, but they still cool. A room's heat is the sum of the dice beneath it: `now` shows them as they are, and `next` is the forecast, which changes as you place dice.

Then each bather walks up to two doors, to the room nearest their liking that has one of its two seats free. They stay three hours, and tip for each hour that satisfied them.

| Liking | Heat | Coins an hour |
|-|-|-|
| cool | 1 to 3 | 1, or 2 at exactly 2 |
| warm | 4 to 6 | 2, or 3 at exactly 5 |
| hot | 7 to 9 | 3, or 4 at exactly 8 |

No single die can make a room hot, so pool them with the shutters. The day ends with the tips and a chart of every room's heat. 60 coins is a good day, and 75 a great one.

## What's proved
- A room's heat is the sum of the dice beneath it.
- In a round, each die takes one step the way its shutter points and loses one pip. None is counted twice, and none is lost unless it goes out or up the chimney.
- Each bather who is in the baths takes a room that's nearest their liking, among those within two doors that have a seat left. No room gets more than two.
- The forecast uses the shutters as your dice have set them. The hour ends with just the dice, heats and seats that it gave, and those heats are what's recorded for the chart.
- An hour's fires never burn more wood than it began with, and no furnace or shutter has two dice.
- An hour earns a tip if, and only if, its heat is in the bather's range.

## What's only tested
Whole days are played against a separate model of the rules. That covers which dice the furnaces send, the count of wood, when bathers come and go, where they walk from, how they break ties, the size of each tip and the total, and that a day can be finished. The keys and everything on the screen, including the forecast and the chart as they're drawn, are also only tested. Indexes and arithmetic that the compiler can't prove safe are checked as the game runs.

# Dice Under the Bathhouse
A dice placement game for the terminal. Each die is a load of heat that travels beneath the floors of a Roman bath, losing a pip as it goes. Steer it to the bathers upstairs, and collect their tips.

    stet build
    tmp/main                # a new day
    tmp/main --day 1        # a day's number always gives the same dice and bathers
    tmp/main --week FILE    # a week, with rent and improvements, that's saved in FILE

It needs a terminal of 80 by 24 or more. In a smaller one the game waits, and you can only quit. A single day saves nothing.

## How to play

    furnace A → 1 → 3 → 5 → chimney
                ↕   ↕   ↕      ← bathers come in here
    furnace B → 2 → 4 → 6 → chimney

A day has 12 hours, and each is a round. You roll four dice, and give each one a job.

| Key | What it does |
|-|-|
| `a` `b` | Puts the die in that furnace, which burns 3 logs. A furnace takes a 2 or more, and one die an hour. |
| `e` `c` `s` | Sets the shutter of **the room whose number the die shows** to east, across or shut. It stays that way until another die turns it. |
| `w` | Fetches a log for each pip, to burn from the next hour on. |
| `←` `→` | Chooses a die. |
| `u` or Backspace | Takes a die back. |
| Enter | Ends the hour. |
| `z` | Takes back the hour that you last ended, even from the closing chart. |
| `?` `q` | Shows the rules, or quits. From the second hour until the day ends, or if a week can't be saved, `q` asks first. |

Capital letters work too, and a line feed, which is what tmux sends for the keypad's Enter, does just what Enter does.

`z` puts you where you were just before that Enter, and the same dice come next. Use it as often as you like, but it goes back one hour only. It's refused until you've ended an hour since the day began, since your last `z` that worked, and since you started the program.

When the hour ends, every die in a furnace or under a floor takes one step and loses a pip. A shut room keeps its dice, but they still cool. A room's heat is the sum of the dice beneath it: `now` shows them as they are, and `next` is the forecast, which changes as you place dice.

Then each bather walks up to two doors, to the room nearest their liking that has one of its two seats free. They stay three hours, and tip for each hour that satisfied them.

| Liking | Heat | Coins an hour |
|-|-|-|
| cool | 1 to 3 | 1, or 2 at exactly 2 |
| warm | 4 to 6 | 2, or 3 at exactly 5 |
| hot | 7 to 9 | 3, or 4 at exactly 8 |

No single die can make a room hot, so pool them with the shutters. The day ends with the tips and a chart of every room's heat. 60 coins is a good day, and 75 a great one.

## A week
`--week FILE` goes on with the week in FILE, or begins one if there's no such file. Its seven days are day numbers N to N+6. `--day N` chooses N for a new week, and otherwise it's random. Only the purse and the improvements carry over from day to day.

The purse starts empty. At closing, the day's tips go in and its rent comes out: 25, 40, 55, 70, 85, 100, then 115. If the purse has less, no rent is taken and the week is lost. Paying the seventh rent wins, and the purse is your score.

From the closing chart, `m` opens the market, and `m` goes back. The market has your ledger, and sells these for the rest of the week. There `n` begins the next day or, once the week is over, a new random week in FILE.

| Key | Improvement | Coins | What it does |
|-|-|-|-|
| `1` | Woodshed | 10 | Every fire burns 2 logs. |
| `2` | Porch furnace | 20 | A third furnace, key `p`, feeds room 6. |
| `3` | Bellows | 35 | `+` (or `=`) and `-` turn the selected die by a pip, within 1 to 6, if it has no job. Only one die in the hand may differ from its roll, and by one pip. |

`z` on the closing chart also takes back that evening's tips, rent and purchases, and a notice names each purchase that it undid. It does nothing at the market.

The week is saved when a day begins, an hour ends or is taken back, or you buy something. You come back to the start of the hour that you left, or to the chart if the day had ended. If a save fails, the game says so and goes on, and the next save tries again. So does `q`, and if that fails too, it asks before it quits, on any screen. Ctrl-C quits at once.

A save replaces FILE only if it still holds just what this window last read or wrote there, and makes it again if it's gone. If another window or program has changed FILE, the save fails and says so. To keep this window's week, move FILE away before the next save. To go on with the one in FILE, quit and come back. There are three limits:
- If two windows save at the same instant, either may win, and FILE still opens. On one machine they take turns, and the loser is told. A save fails if it has waited a second for its turn.
- What another kind of program, or another machine, writes in the instant before a save replaces FILE can still be lost.
- If a save fails and FILE can't then be read, the window can't tell whether it got there. Until it can, it takes a FILE with just that save's bytes for its own.

It exits with status 1, and leaves FILE alone, if FILE can't be read or created or isn't a whole saved week, if `--day` is given with an existing FILE, or if N is too large for seven days.

## What's proved
These hold whatever you own. They're about the game behind the screen: what's drawn, and which key does what, are only tested, apart from the rules on quitting.

**Heat**
- A room's heat is the sum of the dice beneath it.
- Each hour, each die takes one step the way its shutter points, or stays if that's shut, and loses one pip. No die is counted twice, and none is lost unless it goes out or up the chimney.
- The furnaces send just the dice that you put in them, and each puts heat under its furnace's room.
- The forecast uses the furnaces and shutters as your dice have set them. The hour ends with just the dice, heats, seats, wood and tips that were forecast, and the chart records those heats. The shutters stay as they were set.

**Your dice**
- A job goes to the selected die. The other dice keep theirs, unless one had the same furnace or shutter, and that one goes back to the hand.
- If any die has a job, you can take one back: the selected die, if that has a job. Giving a job or taking a die back changes nothing else in the day.
- A job is refused only if it puts a 1 in a furnace, needs wood or a furnace that you don't have, or would leave a shutter as the hour began. A refused job changes nothing in the day, and its die stays selected.
- Each fire takes 3 logs, or 2 with the woodshed, and each pip sent for wood adds one. An hour's fires never burn more wood than it began with.
- Only one die in the hand can differ from its roll, by one pip, and only with the bellows. Within that limit, you can turn the selected die just when it has no job and stays from 1 to 6. A turn changes only that die's number, and a refused one changes nothing in the day.
- You can't get stuck. A die can always fetch wood, and any of the 12 hours can be ended once every die has a job, but not before. The next hour's dice have no jobs. Neither giving a job nor ending an hour can crash or hang.

**Bathers**
- A day has twelve bathers. Each gets a seat in the hour that they're due and the next two, and in no other.
- In the order that they arrived, each takes the room nearest their liking, among those within two doors that have a seat left. A tie goes to the shorter walk, and then to the lower number. No room gets more than two bathers.
- Each hour, a bather tips what the table of likings says for their room's heat. The day's total is the sum of those tips.

**The purse**
- The purse is the finished days' tips less the rent paid and the prices of what you own, and is never negative.
- A day's tips go in once, as its last hour ends. Its rent then comes out if the purse covers it, and otherwise the week is lost.
- While the market is selling, you can buy an improvement just if you don't own it and can afford it.
- A week that's won or lost sells nothing. That the market sells on every other evening, and never during a day, is only tested.
- The next day is dealt from the next day number, with the same purse and improvements.

**Taking back an hour**
- It restores the day, the dice to come, the selected die, the purse and the ledger exactly as they were before the hour ended. Whatever you placed, turned or bought since is undone. Ending the hour again the same way gives just what it did the first time.
- When it works, it leaves a notice just if it changed what you own. What that notice says is only tested.
- You can take back an hour that has just ended, but never two running, one from an earlier day, or one from before you came back to a week. A refusal changes nothing in the day or the week.

**Saving and quitting**
- What a save writes during play opens as just the week in play, at the start of the hour, with the same dice to come.
- Ending an hour, taking it back, buying and beginning the next day each mark the week as needing a save. That the save is then made is only tested, and so is the first save, which creates FILE.
- Every save during play checks FILE first, and goes ahead just if it's gone or has bytes that this window has noted as its own. That it notes the right ones is only tested.
- From the second hour until the day ends, `q` never quits without asking first. While the last save has failed, it never quits without either saving or asking. Asking changes nothing in the day or the week.

## What's only tested
- **The screen.** Generated days are played by key, and the header, floor plan, hand, guest list, closing chart and ledger are each compared with the game behind them (src/drawing.tests). One screen is compared whole. The animation's first and last frames are checked on generated days. In every frame, dice that set out together are checked to stay in sight, though one may pass over a die that didn't set out with it. Of the colors, only those of the floors, the seated bathers, their likings and heats, and the chart's bars are checked.
- **The keys,** including which die the arrows select and which `u` takes back when the selected one has no job, keys that cut the animation short, capital letters, a line feed as Enter, and quitting, resizing and putting the terminal back. The question that `q` asks is read back at every size from 30 by 6 to 81 by 25.
- **`z`:** the screens on which it works, which reason a refusal gives, and which purchases its notice names. Generated weeks in which every hour is taken back and played another way are compared with ones that were played that way at once.
- **A week's screens and keys:** its heading, the market and its ledger, the rules, and a week that's won and ones that are lost (src/week_play.tests).
- **The file:** making it, refusing it, that each save is made before the next key, that a week saved before there was a `z` opens (src/save.tests), and that the file still opens after a kill, a power cut, a failing disk or a second program (src/saving.tests and test/week.py). Generated runs of two windows, other writers and a failing disk check which saves are made and which are refused, and what the warning says.
- **`q` after a failed save:** that it tries the save again before it asks, that the question shows on every screen, and what each answer does.
- **How a day is dealt:** its dice, its bathers' names and likings, the wood, embers and shutters at dawn, and that `--day N` plays day N.
- **The balance,** by scripted players of different skill, for a single day only.

Whole days are also played against a separate model of the rules, with and without each improvement, as a check on the claims themselves. Indexes and arithmetic that aren't proved safe, as in the drawing, are checked as the game runs.

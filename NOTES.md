# Notes

## Rules that must always hold
1. A room's heat is exactly the sum of the dice beneath it.
2. A die moves at most once in a round, the way its shutter points, and loses exactly one pip.
3. A bather takes the reachable room nearest their liking, and no room holds more bathers than it has seats.
4. The forecast is what will happen, with the shutters and furnaces as I've set them right now, whatever I own.
5. Each die does one job, and I never burn wood that I don't have.
6. Only a satisfied bather tips, and every satisfied bather does.
7. I can always finish the day, and its chart shows the heat that each room really had.
8. Every fire that I pay for puts heat under a room.
9. A refused job changes nothing in my day.
10. Whatever the size of the window, `q` never quits without asking from the second hour until the day ends, nor without either saving or asking while the last save has failed.
11. My purse is exactly the finished days' tips, less rent paid and purchases, each counted once, and is never negative.
12. Coming back gives me just the week that was saved, with the same dice to come.
13. Stopping the program at any moment leaves a save that opens.
14. `z` puts my day back exactly as it was before the Enter that ended the last hour, and however I then play that hour, the day goes on just as if I had played it that way the first time. It goes back one hour only, and never into an earlier day.
15. A save never replaces what something else had already put in FILE.
16. A week that's over sells nothing.

## Other rules that a player would notice

### A day
- A day begins with 6 logs, every shutter open to the east, and a 5 under room 1 and a 3 under room 2. Wood that's left at its end is worth nothing.
- A die whose job is refused stays selected. A furnace's notice for a 1 says that it would go out before it reached a room, even if wood is short too. The line that offers jobs doesn't offer a 1 the furnaces.
- There are four bathers of each liking. They come in hours 1 to 10, with two in hours 5 and 7. The first never likes it hot.
- Bathers choose afresh each hour, so an earlier one may take a later one's seat.
- The entrance is one door from rooms 5 and 6, so a newcomer can't reach room 1 or 2.

### The screen and the keys
- Bathers are drawn, and floors are colored, as the forecast has them.
- The chart's bars share one scale, which goes up to 9, or to the day's greatest heat if that's more.
- The closing title changes at 30, 45, 60 and 75 coins. From a single day's chart, `r` plays the day again and `n` deals another.
- On every screen, a capital letter does just what its small letter does, and a line feed, which tmux sends for the keypad's Enter, does just what Enter does.
- Any key skips the animation at the end of an hour, and still does its usual job. After the last hour it only brings up the chart, though Ctrl-C still quits.
- A terminal that's too small to show the game takes only `q`, the question's answers, and the terminal's own keys, such as Ctrl-C. The animation waits there too.

### `q` and `z`
- `q` first tries a failed save again, even while its question is open. It then asks if saving still fails, or from the second hour until the day ends. Otherwise it quits, even in a first hour that `z` went back to, except that in the last hour's animation it only brings up the chart, if the terminal has room for that.
- Asking skips the animation and leaves the rules. `y` quits, and `n` or Escape goes back to the game. Neither `y` nor Ctrl-C tries a save again. The question can be read whole down to 30 by 6, and stays open when the window shrinks or grows.
- `z` is offered during play and on the chart, where it reopens a week that has just been won or lost, and does nothing at the market. I can use it as often as I like, but it's refused until I've ended an hour since the day began, since my last `z` that worked, and since I started the program.
- After `z`, the same die is selected, `u` takes dice back in the order that it would have before that Enter, and coming back finds that hour's dice as they were rolled, with no jobs and no turn.

### A week
- The day of the week, the purse and tonight's rent take the title's place while I play. The closing chart still gives the day's number, and adds the rent and the purse.
- A turned die is marked with the number that it rolled. It stays turned if it's taken back or sent back to the hand. The bellows are free again each hour.
- A purchase first counts in the next day's play, though the rules page follows it at once. The market lets me spend coins that the next rent will need.
- The ledger's rent is what was paid, so it's 0 on the day that loses the week. The shortfall is that rent less the purse, with the day's tips in it.
- Leaving the rules goes back to the market, if that's where I opened them.
- A random week begins at a day number from 1 to 99,999, and `n` never deals the week that has just ended.

### A week's file
- The program exits with status 1, and leaves FILE alone, if FILE can't be read or created or isn't a whole saved week, if `--day` is given with an existing FILE, or if N is too large for seven days.
- A new week's FILE is made before the screen opens, and stays even if there turns out to be no terminal.
- Coming back writes nothing, so a FILE that can be read but not written opens, and its first save fails.
- A save that has been damaged or edited is refused if its checksum no longer matches. One whose checksum was worked out again may open.
- The warning that a save failed stays until one succeeds, though a notice or the rules may cover it.
- If two windows play one FILE, each keeps to its own week, and FILE has the week of the one that saved first.
- Whether FILE has changed goes by its bytes alone. A folder or a pipe in its place is a change. A FILE that can't be read isn't replaced, and the warning gives that reason.

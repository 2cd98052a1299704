# Notes

## Open question
- If `q` is pressed on the rules and I stay, should I be back on the rules? For now asking leaves them, even after a failed save, and `n` or Escape only closes the question.

## Rules that must always hold
1. A room's heat is exactly the sum of the dice beneath it.
2. A die moves at most once in a round, the way its shutter points, and loses exactly one pip.
3. A bather takes the reachable room nearest their liking, and no room holds more bathers than it has seats.
4. The forecast is what will happen, with the shutters and furnaces as I've set them right now, whatever I own.
5. Each die does one job, and I never burn wood that I don't have.
6. Only a satisfied bather tips, and every satisfied bather does.
7. I can always finish the day, and its chart shows the heat that each room really had.
8. Every fire that I pay for puts heat under a room.
9. A refused job changes nothing in my day.
10. From the second hour until the day ends, `q` never quits without asking, whatever the size of the window.
11. My purse is exactly the finished days' tips, less rent paid and purchases, each counted once, and is never negative.
12. Coming back gives me just the week that was saved, with the same dice to come.
13. Stopping the program at any moment leaves a save that opens.
14. `z` puts my day back exactly as it was before the Enter that ended the last hour. It goes back one hour only, and never into an earlier day.
15. When I play that hour again, the day goes on just as if I had played it that way the first time.
16. A save never replaces what something else had already put in FILE.
17. While the last save has failed, `q` never quits without either saving or asking.
18. A week that's over sells nothing.

## Other rules that a player would notice
- A day begins with 6 logs, every shutter open to the east, and a 5 under room 1 and a 3 under room 2.
- A die that's put on a furnace or a shutter that already has one sends the other back to the hand.
- A die can't be spent on setting a shutter to where it stood when the hour began.
- A furnace refuses a 1, with a notice that it would go out before it reached a room, even if wood is short too. The 1 stays selected, and the line that offers jobs doesn't offer it the furnaces.
- A die that a shut shutter holds still loses a pip each hour.
- An hour can't end until all four dice have jobs. Wood that's left at the end of the day is worth nothing.
- Twelve bathers come each day, four of each liking, in hours 1 to 10, with two in hours 5 and 7. The first never likes it hot.
- A room is reachable if it's at most two doors away and has a free seat.
- Bathers choose afresh each hour, in the order that they arrived, so an earlier one may take a later one's seat.
- Between rooms that are equally near their liking, a bather takes the shorter walk, and then the lower number.
- The entrance is one door from rooms 5 and 6, so a newcomer can't reach room 1 or 2.
- Bathers are drawn, and floors are colored, as the forecast has them.
- The chart's bars share one scale, which goes up to 9, or to the day's greatest heat if that's more.
- The closing title changes at 30, 45, 60 and 75 coins. From a single day's chart, `r` replays the day and `n` deals another.
- Any key skips the animation at the end of an hour, and still does its usual job. After the last hour it only brings up the chart, though Ctrl-C still quits.
- Unless a save has failed, `q` asks first only from the second hour until the day ends. `y` quits, and `n` or Escape stays. Staying goes back to the game, even if `q` was pressed on the rules. Ctrl-C always quits at once.
- A terminal that's too small to show the game takes only `q`, the question's answers, and the terminal's own keys, such as Ctrl-C. The question can be read whole down to 30 by 6, and stays open when the window shrinks or grows.
- The animation waits while the terminal is too small, unless `q` asks its question, which skips it. The day has ended by the last hour's animation, so `q` in such a terminal then quits at once, unless saving fails.
- `z` is offered during play and on the chart, even when it would be refused. Once it has worked, `u` takes dice back in the order that it would have before that Enter. Back in the first hour, `q` quits without asking, unless saving fails.
- On every screen, a capital letter does just what its small letter does.

### In a week
- The day of the week, the purse and tonight's rent take the title's place while I play. The closing chart still gives the day's number, and adds the rent and the purse.
- A turned die is marked with the number that it rolled. It stays turned if it's taken back or sent back to the hand. The bellows are free again each hour.
- A purchase first counts in the next day's play, though the rules page follows it at once. The market lets me spend coins that the next rent will need.
- The ledger's rent is what was paid, so it's 0 on the day that loses the week. The shortfall is that rent less the purse, with the day's tips in it.
- `z` on the chart reopens a week that has just been won or lost.
- Coming back after `z` finds that hour's dice as they were rolled, with no jobs and no turn.
- Leaving the rules goes back to the market, if that's where I opened them.
- A random week begins at a day number from 1 to 99,999, and `n` never deals the week that has just ended.
- The warning that a save failed stays until one succeeds, though a notice or the rules may cover it.
- Each `q` tries a failed save again, even while the question is open, but `y` and Ctrl-C don't. In the last hour's animation, `q` asks if the save fails again, and otherwise only brings up the chart.
- Coming back writes nothing, so a FILE that can be read but not written opens, and its first save fails.
- A save that has been damaged or edited isn't a whole saved week.
- A new week's FILE is made before the screen opens, and stays even if there turns out to be no terminal.
- If two windows play one FILE, each keeps to its own week, and FILE has the week of the one that saved first.
- Whether FILE has changed goes by its bytes alone. A folder or a pipe in its place is a change. A FILE that can't be read isn't replaced, and the warning gives that reason.

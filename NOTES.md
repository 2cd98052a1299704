# Notes

## Open questions about the spec
- The spec says that a die cools "by one each step". Does one that a shut shutter holds still cool? Here it does, or a room could be set once and left all day.
- The spec doesn't say what makes a room "reachable". Here it's at most two doors away and has a free seat.
- Should a bather keep a seat that they're already in? Here they all choose afresh each hour, in the order that they arrived, so an earlier one can take a later one's seat.
- Should a 1 be refused by a furnace, as a die that would change no shutter is? Here the step into the first room costs a pip too, so a 1 burns its wood and warms nothing.
- Should `q` ask first in a terminal that's too small to show the game? Here the screen says that `q` quits, and it does so at once, even in the middle of a day.
- Should capital letters work as keys? Here they do nothing, though the furnaces are labeled A and B.

## Rules that must always hold
1. A room's heat is exactly the sum of the dice beneath it.
2. A die moves at most once in a round, the way its shutter points, and loses exactly one pip.
3. A bather takes the reachable room nearest their liking, and no room holds more bathers than it has seats.
4. The forecast is what will happen, with the shutters and furnaces as I've set them right now.
5. Each die does one job, and I never burn wood that I don't have.
6. Only a satisfied bather tips, and every satisfied bather does.
7. I can always finish the day, and its chart shows the heat that each room really had.

## Other rules that a player would notice
- A day begins with 6 logs, every shutter open to the east, and a 5 under room 1 and a 3 under room 2.
- A die that's put on a furnace or a shutter that already has one sends the other back to the hand.
- A die can't be spent on setting a shutter to where it stood when the hour began.
- An hour can't end until all four dice have jobs. Wood that's left at the end of the day is worth nothing.
- Twelve bathers come each day, four of each liking, in hours 1 to 10, with two in hours 5 and 7. The first never likes it hot.
- Between rooms that are equally near their liking, a bather takes the shorter walk, and then the lower number.
- The entrance is one door from rooms 5 and 6, so a newcomer can't reach room 1 or 2.
- Bathers are drawn, and floors are colored, as the forecast has them.
- The chart's bars share one scale, which goes up to 9, or to the day's greatest heat if that's more.
- The closing title changes at 30, 45, 60 and 75 coins. From the chart, `r` replays the day and `n` deals another.
- Any key skips the animation at the end of an hour, and still does its usual job. After the last hour it only brings up the chart, though Ctrl-C still quits.
- `q` asks first from the second hour until the day ends, unless the terminal is too small to show the game. Such a terminal takes no other key. Staying goes back to the game, even if `q` was pressed on the rules.

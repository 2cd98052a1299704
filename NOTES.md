# Notes

## Open questions about the spec
- The spec says that a die cools "by one each step". Does one that a shut shutter holds still cool? Here it does, or a room could be set once and left all day.
- The spec doesn't say what makes a room "reachable". Here it's at most two doors away and has a free seat.

## Rules that must always hold
1. A room's heat is exactly the sum of the dice beneath it.
2. A die moves at most once in a round, the way its shutter points, and loses exactly one pip.
3. A bather takes the reachable room nearest their liking, and no room holds more bathers than it has seats.
4. The forecast is what will happen, with the shutters and furnaces as I've set them right now.
5. Each die does one job, and I never burn wood that I don't have.
6. Only a satisfied bather tips, and every satisfied bather does.
7. I can always finish the day, and its chart shows the heat that each room really had.

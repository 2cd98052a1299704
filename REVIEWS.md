# Reviews

## 2027-01-07, at bea1656
**No bug found.**

### What I tried
All of it was on the built program, in a pseudo-terminal.
- **The rules and `z`.** Six plays of the week that begins with day 1, with hours played at random, taken back and played again: about 11,500 keys, 500 take-backs and 85 kills. After every key the screen agreed with a separate model on dice, jobs, selection, heats, seats, wood, tips, chart and purse. Each week was won with 31 coins.
- **`z` at its edges:** twice running, in the animation, on the rules, at the market, while `q` asks, in a small terminal, after `r`, `n`, a purchase or a restart, and on a week that's won or lost.
- **The file:** cut at every length, with a bit flipped in each byte, doubled, deleted or replaced during play, reached through links, with odd and 255-byte names, and a pipe or folder in its place. Also failing saves, two programs at once, 60 kills during a run of saves, and a quit typed together with the key that saves.
- **The terminal and options:** sizes from 1 by 1 to 1,000 by 500, signals, a hang-up, a paste, bytes that aren't UTF-8, other codes for the same keys, the program piped into itself, and missing, repeated and extreme options.

I didn't try a power cut, or a FILE that the player may not write, since file modes didn't bind the user that I ran as.

### For the owner to decide
Each of these follows the tickets or NOTES.md, but could cost a player something. The worst is first. "The good day" is day 1 played by `wwab wwwa wwab wwab wwwc wwba wabs wwab cwba awsb wwba wwwa`, with Enter after each word.
1. **A forgotten window overwrites later play, with no warning.** Begin a week with `--day 1`, and open its FILE in a second window too. Play two days in the first, to a purse of 54, and then end one hour in the second. FILE is back at hour 2 of day 1, with an empty purse. Anything else that's put at FILE during play is overwritten too, even if it isn't a week. Should a save notice that FILE has changed?
2. **After a failed save, `q` at the market or on the chart neither asks nor tries again.** In a week, play the good day, press `m`, move FILE's folder away, and buy the bellows. The screen says "Will try again". Move the folder back and press `q`. It quits at once with status 0, and the purchase is lost. A win is lost in the same way, back to its twelfth hour, and so is a whole day if its saves all failed. NOTES.md has "`q` then says that play may be lost", which holds only in hours 2 to 12. Should `q` try the save again, or always ask while one has failed?
3. **`z` on the chart undoes that evening's purchases without saying so.** In a week, play the good day, press `m`, `3`, `m`, `z`, and end the hour again. The purse is 42, and the bellows are for sale. No coin is lost, but a player who doesn't notice plays the next day without them. This is NOTES.md's open question. If it stays, should there be a notice?
4. **`n` replaces a won week without asking.** It's the key that went on to the next day on six evenings. On the seventh it erases the ledger and the score from FILE, and `z` can't bring them back. Should it ask?
5. **A single day's chart can be lost unseen.** End the twelfth hour, shrink the window to 60 by 20 during the animation, and press `q`. It quits at once. Should it ask there?

### What README.md calls proved
I read each sentence against its claims. In a scratch copy, all 154 claims were still proved with three slips: the market sells after a week is won, no evening is ever saved, and a new week's FILE holds a different week. README.md called the first of those rules proved, and was easy to misread on the other two. It now says that all three are only tested. The program itself has none of these slips.

# Reviews

## 2027-01-07, at bea1656
**No bug found.**

### What I tried
All of it was on the built program, in a pseudo-terminal.
- **The rules and `z`.** Six plays of the week that begins with day 1, with hours played at random, taken back and played again: about 11,500 keys, 500 take-backs and 85 kills. After every key the screen agreed with a separate model on dice, jobs, selection, heats, seats, wood, tips, chart and purse. Each week was won with 31 coins.
- **`z` at its edges:** twice running, in the animation, on the rules, at the market, while `q` asks, in a small terminal, after `r`, `n`, a purchase or a restart, and on a week that's won or lost.
- **The file:** cut at every length, with a bit flipped in each byte, doubled, deleted or replaced during play, reached through links, with odd and 255-byte names, and a pipe or folder in its place. Also failing saves, two programs at once, 60 kills during a run of saves, and a quit typed together with the key that saves.
- **The terminal and options:** sizes from 1 by 1 to 1,000 by 500, signals, a hang-up, a paste, bytes that aren't UTF-8, other codes for the same keys, the program piped into itself, and missing, repeated and extreme options.

I didn't try a power cut, or a FILE that the player may not write, since file modes didn't bind the user that I ran as.

### For the owner to decide
Each of these follows the tickets or NOTES.md, but could cost a player something. The worst is first. "The good day" is day 1 played by `wwab wwwa wwab wwab wwwc wwba wabs wwab cwba awsb wwba wwwa`, with Enter after each word.
1. **A forgotten window overwrites later play, with no warning.** Begin a week with `--day 1`, and open its FILE in a second window too. Play two days in the first, to a purse of 54, and then end one hour in the second. FILE is back at hour 2 of day 1, with an empty purse. Anything else that's put at FILE during play is overwritten too, even if it isn't a week. Should a save notice that FILE has changed?
2. **After a failed save, `q` at the market or on the chart neither asks nor tries again.** In a week, play the good day, press `m`, move FILE's folder away, and buy the bellows. The screen says "Will try again". Move the folder back and press `q`. It quits at once with status 0, and the purchase is lost. A win is lost in the same way, back to its twelfth hour, and so is a whole day if its saves all failed. NOTES.md has "`q` then says that play may be lost", which holds only in hours 2 to 12. Should `q` try the save again, or always ask while one has failed?
3. **`z` on the chart undoes that evening's purchases without saying so.** In a week, play the good day, press `m`, `3`, `m`, `z`, and end the hour again. The purse is 42, and the bellows are for sale. No coin is lost, but a player who doesn't notice plays the next day without them. This is NOTES.md's open question. If it stays, should there be a notice?
4. **`n` replaces a won week without asking.** It's the key that went on to the next day on six evenings. On the seventh it erases the ledger and the score from FILE, and `z` can't bring them back. Should it ask?
5. **A single day's chart can be lost unseen.** End the twelfth hour, shrink the window to 60 by 20 during the animation, and press `q`. It quits at once. Should it ask there?

### What README.md calls proved
I read each sentence against its claims. In a scratch copy, all 154 claims were still proved with three slips: the market sells after a week is won, no evening is ever saved, and a new week's FILE holds a different week. README.md called the first of those rules proved, and was easy to misread on the other two. It now says that all three are only tested. The program itself has none of these slips.

## 2027-01-07, a second review, at dfbea91
**One small bug found.** It loses no data. I looked where the review above didn't, and its five questions are still open.

### The bug
**In tmux, the keypad's Enter does nothing.**
- **Input.** In an 80 by 24 pane of tmux 3.3a, run `tmp/main --day 1`. Press Enter, `wwab`, and then the keypad's Enter, as `tmux send-keys Enter wwab KPEnter` does. tmux passes that key on as a line feed, so the bytes `\rwwab\n` show the same thing without tmux.
- **The right answer.** It's hour 2, with 7 logs and 2 in tips, since README.md and the screen say that Enter ends the hour. Outside tmux the keypad's Enter (`ESC O M`) does end it. In the same pane, bash takes that key as Enter, and the game takes the keypad's `3`, `+` and `-`.
- **What it did.** It stays in hour 1, with no notice. The key doesn't leave the opening rules page either. The main Enter key works.

I had no physical keyboard. I also saw it by sending `ESC O M` to an attached tmux, which asks its terminal for that code. A terminal that sends both Enter keys as a carriage return won't show it.

### What I tried
All of it was on the built program.
- **Other weeks, played well.** 60 weeks, planned by a search over a separate model, and then played by key. They began at 55 random days, at 0, 99,999 and the largest allowed, and just below 2^32 and 2^63. Every day's tips and purse agreed with the model. Every week was won, with 63 to 160 coins, so I found no week that can't be.
- **Crowded rooms.** Eight more weeks ended by piling dice under one room, up to nine dice and a heat of 24. In every hour of all 68 weeks, the dice drawn in each room added up to its heat, and the heading fitted.
- **Older saves.** The build from before `z` (2c70bfc) saved a whole week. All 93 of its files, from each dawn, hour's end and evening's purchases, opened to the same game on the screen.
- **File modes,** in a process that they bind: a read-only, write-only or private FILE, folders that can't be written, listed or entered, and modes put right during play. Each did what README.md and NOTES.md say.
- **Inside a save:** errors and kills at its write, sync and rename, and syncs that take 4 seconds while keys, `q`, Ctrl-C or SIGTERM arrive. No key was lost, FILE always opened, and the next save removed the hidden file that a kill had left.
- **A shell in tmux:** Ctrl-Z in the animation, `fg`, `bg`, starting in the background, resizing or killing it while it's stopped, and function, control and keypad keys. Outside tmux, five other values of TERM, NO_COLOR and the C locale.
- **Fast and long play.** The same keys gave the same screen and FILE whether they came a byte at a time or all at once. After 2,500 take-backs and 20,000 presses of `w` it used 5 MB and no more open files, and it uses no CPU when idle.
- **Edited saves whose checksum was worked out again.** Of 473 with one byte changed, 339 were refused and the rest played to the market without a panic. So NOTES.md's rule that an edited save is refused doesn't cover a deliberate cheat, which I don't count as a bug. An escape code in a bather's name doesn't reach the terminal.

I didn't try a real power cut. A trace shows that a save syncs its file before the rename, and its folder after.

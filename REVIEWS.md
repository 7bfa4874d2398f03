# Reviews

## 2027-01-09, after wariness (791eb6a)
I read all the source, and played the built program in a terminal. I tried the ticket's season through its second day, an old season, `n` pressed twice, a terminal made too small, Ctrl-C, the last day number, and seasons of 100,000 steps and of 1,000 saves, which open in under a second. I tried a season's file cut short, edited, replaced or renamed while in use, reached through links, and open in two games, and a folder, a pipe and devices in its place. No season was lost, and no lead or result was wrong. But two things that the game tells you about wary keepers can mislead you.

Keys are letters: w ↑, a ←, s ↓, d →. Press Space on the opening screen and after each replay, and close the town talk after `n`.

### Bugs
1. **A wary Warden Grudge has to save you a second time, and his card doesn't warn you.**
   - Input: `--season one --day 1`, with no such file. Play `wwwwwwawwwaaaaawd`, `wwwwwdddddddddwdwdwdwdwwdwa` and `wwwwwwaawwwwwddwd`, which he saves. Follow his tip with `aaawwdddwd`, which beats him on ← 3 and → 0. Finish with `wwwwwwwdwwwdasswwwdaasswwwa` and `wawwwwaaaaaaaaawwdaawwdwwdasswwdaaaaaswwa`. After `n`, play `ddwwwwwwwasdwasdwasdwasdwasdwasdwddddwwwd`, `aaawwwwwwwaaaawwwwaaaaaaawd` and `ddddddddddddddwwwwwwwwddwwww`, which ends on his spot.
   - Right answer: NOTES.md says of his save that "Once is enough for a whole season". So either there's a way to fool him now, or his card warns that he must save you again, as it did before the first save.
   - What it did: the card says "Fooled by a lead of 4", with no warning. Both ← and → are saved, with "The lead was 3, and it takes 4", for 15 on the score. No steps before that could have helped, since his counts stay at ← 3 and → 0 until he saves you. So anyone who beats him by his first tip pays again on the next day that they try him awake.

2. **Following a wary Dot's tip can get you saved again.** This one is small.
   - Input: `--season two --day 1`, with no such file. Beat Dot with `wwwwwwawwwaaaaaaaaaassssssdddddddddddwwwdwwwdddddwa`. Finish with `wwwwwaaawdwdwdwdwwdwa`, `wwwwwwaawaawdwwaaaaawwa`, `wdddwwwwwddwwwdwdwdwa` and `wawwwwaaaaaaaaawwawwawwasswwasswwadswwd`. After `n`, `wwwwwwawwwaaaaawd` is saved, and the tip is "Cross their view, go back unseen, and cross again along the wall." Do so from left to right: `aaaaa` to the edge, `dddddddddd` across, `sdsssaaaaaaaaaaawww` back unseen, `www` up to the wall, and `dddddwa` along it.
   - Right answer: you get past, or the tip says which way to cross. NOTES.md says "The tip after a save is one that works against that day's lead".
   - What it did: saved, with "The lead was 5, and it takes 6", and the same tip again. Crossing from right to left works: `ssddddaaaaaaaaassdddddddddddwwwdwwwaaaaaaawd` gets a lead of 7.

### For the owner to decide
- **A season's file that's cut short loses moves without a word**, as NOTES.md allows. After the ticket's case 1, `n` and `wwwwwwddwwwddddwd`, the score is 32 with 1 save. With the last byte gone it's 16 with none, and with 100 gone you're back in day 1. Play then carries on from there.
- **A season's file with a line break added at its end is refused**, with only "it can't be read as a season". Many editors add one on saving. The file is left as it is, but nothing says what to take out.
- **A start with no terminal still makes the season's file.** `echo | tmp/main --season three` exits with 1, and leaves a season with a random first day, so a later `--season three --day 1` would be refused.

## 2027-01-09, a second look (846e28a)
The code is as it was for the review above, so its findings stand. I looked where it didn't.

I played 90 random whole seasons in the built program, 18 of them under the old rules, with 117,000 steps, 3,300 attempts and kills along the way. Some ran past the last day number. I compared each card, replay, finish, town talk and inspector page, scrolled to its top, with a model of my own, and nothing differed. The model took each day's lineup, who's sleepy and the keepers' views from the screen, so it doesn't check those. I also tried odd arguments and file names, function keys, pasted text, Ctrl-Z and `fg`, four signals, a closed terminal, tiny and huge terminals, restarts and best scores, and a season with 5,000 steps onto a spot. I found one small bug.

Keys are as above, and each input starts with `--day 1` and no season.

### Bugs
1. **Following Biscuit's tip from the town's edge gets you saved again.** This one is small. It's like Dot's above, but with another tip, and it needs no wariness.
   - Input: `wwwwwwawwwaaaaawd` beats Pip, and `wwwwwwwwwwwaawa` is saved by Biscuit, at the left gate. The tip is "At the edge of their view go ↑ ↑, run along the wall, and cut back." Go to the nearer end of Biscuit's dots, by the town's wall, and do so: `aaa`, `ww`, `ddd`, `wa`.
   - Right answer: you get past, or the tip says which edge. NOTES.md says "The tip after a save is one that works against that day's lead".
   - What it did: saved, with "The lead was 1, and it takes 7", and the same tip again. That side has room for a run of only 3. The far edge works: `wdddddddswwaaaaaaawd`, after the first save, gets a lead of 7.

### For the owner to decide
- **PC Ledger's warning can go while he's still sure to save you.** As NOTES.md says, it depends on how many attempts he knows of, and not on how they split. Play `wwwwwddddddddddsasaaaaaaaaasswwwwwawwwdddddddwa`, `wwwwwwwwaaawaaawwwsaaasssaasdsawdsawdsawdsawdsawdsawdsawwddwdddwwwa` and `wwaawwawawwwawaaawwwsssswwwasssdwwwwsssswwwasssdwwwwd`, and then `wwwwwwwwwwwddddddddw` onto his spot. The card says "Fooled by a lead of 3", but his counts are ← 2 and → 1, and only attempts change them. The cheapest way past him, `a`, `wwwa` and `wwwd`, costs two saves.
- **Warden Grudge can need a second save with no warning even when he isn't wary**, so a cure for the first review's bug 1 might cover this too. Play `wwwwwwawwwaaaaawd`, `wwwwwdddddddddwdwdwdwdwwdwa` and `wwwwwwaawwwwwddwd`, which he saves. Ignore his tip, with `wwwssww`. The card says "Fooled by a lead of 3", but his counts stay at 0 and 0, and both sides are saved.
- **A season's file that's overwritten during play by another of exactly the same size isn't noticed.** With `--season one`, play `wwwwww`, change those moves to `aaaaaa` in place, and play `ss`. The file then holds `aaaaaass`, which nobody played, and it opens as a season. An overwrite that changes the size ends the game with status 1, and the file is left alone.

# Reviews

## 2027-01-09, after wariness (791eb6a)
I read all the source, and played the built program in a terminal. I tried the ticket's season through its second day, an old season, `n` pressed twice, a terminal made too small, Ctrl-C, the last day number, and seasons of 100,000 steps and of 1,000 saves, which open in under a second. I tried a season's file cut short, edited, replaced or renamed while in use, reached through links, and open in two games, and a folder, a pipe and devices in its place. No season was lost, and no lead or result was wrong. But two things that the game tells you about wary keepers can mislead you.

Keys are letters: w ↑, a ←, s ↓, d →. Press Space on the opening screen and after each replay, and close the town talk after `n`.

### Bugs
1. **A wary Warden Grudge has to save you a second time, and his card doesn't warn you.**
   - Input: `--season one --day 1`, with no such file. Play `wwwwwwawwwaaaaawd`, `wwwwwdddddddddwdwdwdwdwwdwa` and `wwwwwwaawwwwwddwd`, which he saves. Follow his tip with `aaawwdddwd`, which beats him on ← 3 and → 0. Finish with `wwwwwwwdwwwdasswwwdaasswwwa` and `wawwwwaaaaaaaaawwdaawwdwwdasswwdaaaaaswwa`. After `n`, play `ddwwwwwwwasdwasdwasdwasdwasdwasdwddddwwwd`, `aaawwwwwwwaaaawwwwaaaaaaawd` and `ddddddddddddddwwwwwwwwddwwww`, which ends on his spot.
   - Right answer: NOTES.md says of his save that "Once is enough for a whole season". So either there's a way to fool him now, or his card warns that he must save you again, as it did before the first save.
   - What it did: the card says "Fooled by a lead of 4", with no warning. Both ← and → are saved, with "The lead was 3, and it takes 4", for 15 on the score. No steps before that could have helped, since his counts stay at ← 3 and → 0 until he saves you. So anyone who beats him by his first tip pays again on the next day that they try him awake.

2. **Following a wary Dot's tip can get you saved again.** This one is small.
   - Input: `--season two --day 1`, with no such file. Beat Dot with `wwwwwwawwwaaaaaaaaaassssssdddddddddddwwwdwwwdddddwa`. Finish with `wwwwwaaawdwdwdwdwwdwa`, `wwwwwwaawaawdwwaaaaawwa`, `wdddwwwwwddwwwdwdwdwa` and `wawwwwaaaaaaaaawwawwawwasswwasswwadswwd`. After `n`, `wwwwwwawwwaaaaawd` is saved, and the tip is "Cross their view, go back unseen, and cross again along the wall." Do so from left to right: `aaaaa` to the edge, `dddddddddd` across, `sdsssaaaaaaaaaaawww` back unseen, `www` up to the wall, and `dddddwa` along it.
   - Right answer: you get past, or the tip says which way to cross. NOTES.md says "The tip after a save is one that works against that day's lead".
   - What it did: saved, with "The lead was 5, and it takes 6", and the same tip again. Crossing from right to left works: `ssddddaaaaaaaaassdddddddddddwwwdwwwaaaaaaawd` gets a lead of 7.

### For the owner to decide
- **A season's file that's cut short loses moves without a word**, as NOTES.md allows. After the ticket's case 1, `n` and `wwwwwwddwwwddddwd`, the score is 32 with 1 save. With the last byte gone it's 16 with none, and with 100 gone you're back in day 1. Play then carries on from there.
- **A season's file with a line break added at its end is refused**, with only "it can't be read as a season". Many editors add one on saving. The file is left as it is, but nothing says what to take out.
- **A start with no terminal still makes the season's file.** `echo | tmp/main --season three` exits with 1, and leaves a season with a random first day, so a later `--season three --day 1` would be refused.

# Notes

## Open questions
None.

## Rules that must always hold
1. A keeper has chosen the dive before I press my key, and my key can't change it.
2. A keeper's guess uses only steps that they saw, or that a friend saw and has since told them about.
3. The counts that I'm shown after an attempt are exactly the ones that decided it.
4. If I sell a keeper one side and take the other, I get past. Otherwise I don't.
5. I can't get across town without beating a keeper at every wall.
6. I'm never stuck: any keeper can still be fooled, whatever I've shown them.
7. What a card says about a keeper is true of that keeper.
8. A run of keys plays the same trip in capitals as in small letters.
9. Any day that the game shows me can be played again with `--day`.
10. Leaving a season and coming back changes nothing. The same steps make the same season, in one sitting or many, so quitting never undoes being saved.
11. A keeper knows only what they saw from that day's gate, or were told.
12. The town talk is true, and changes only at a finish.
13. The lead on a keeper's card is the lead that decides my attempt.
14. Having beaten a keeper never lowers the lead that fools them.
15. A season that's already stored keeps every result that it had.
16. While a card warns me, neither side gets past that keeper. With no warning, one side gets past PC Ledger, and past Warden Grudge once he has counted his 5 steps.
17. A warning may give away that a lead is too small, but never which side leads.
18. Where a tip works from only one side, it says which, at every gate and for every lead.
19. A start that fails for want of a terminal makes no file and changes none.

## Other rules
- A step is seen only if it both starts and ends in the keeper's view. Buildings, trees, hedges and the like block the view, and water and flowers don't.
- Friends talk after every attempt, and otherwise 20 steps after they last did. They pass on only what they saw themselves. Biscuit has no friends.
- An attempt is a step like any other, for the counts and for the score. Bumping into something isn't a step, and nor is rolling back three cells after a save.
- A step that a keeper missed breaks a sequence. "Your last 8 steps" and "5 steps after his own last save" mean those that the keeper knows of.
- A keeper who isn't sure still dives, but covers both sides, so a wrong guess alone doesn't let you by.
- On a tie, a keeper dives left and covers both sides.
- One keeper at each wall is sleepy, which takes a third, rounded down, off the lead that fools them.
- In a season, a keeper you've got past is wary from the next morning to the end, and their card says so. Each earlier day on which you beat them adds 2 to their lead. Saves, and wins over their friends, change nothing.
- A sleepy keeper's third comes off the wary lead. Only then is it held to the most that you could show them: 7 for Dot and Biscuit, and 4 for Warden Grudge. Nobody remembers more steps when wary.
- The tip after a save is one that works against that day's lead, so Dot and Warden Grudge each have a second one. Dot's and Biscuit's always start you on the side toward the middle of town, or on the right at a middle gate, even where both would do.
- A season that was started before keepers got wary, even one with no moves yet, has nobody wary to its end. Its file stays in format 1, and a new season's is in format 2.
- Warden Grudge counts only from a save of his own, and not from one that a friend tells him of, so he has to save you before he can be fooled. That's the price of his gate. He has to save you again whenever the 5 steps that he counts fall short of today's lead.
- A card's latest arrows are of today's steps, and stay on show while you're on a spot. Working out Biscuit's dive from them is fair play.
- Pip and Dot show their counts as you walk, to teach the game. The others show theirs only after an attempt.
- A card shows both counts whole, up to seven digits each. "Counts aloud:" becomes "Counts:" only when they need the room.
- You can back off a spot with ↓, and the keeper chooses afresh when you return. You can't go back through a gate.
- There's no way to lose. Saves and steps only cost score.
- Days run from 0 to 4294967295, and the day after that is day 0, in a season too.
- Without `--season`, nothing is saved. A best score lasts only while you replay the same day.
- A season is five days in a row, and notebooks last through it. It has no restart, and n works only on the finish screen of the first four days. Its cup is gold for a total of 700 or less, and silver for 1000 or less.
- Each step of a season, and each move to the next day, is stored before its result is shown. If that fails, the game ends with status 1, and the move isn't made.
- A season's file is refused, and left as it is, if it isn't a season, can't be written, is open in another game, or starts on another day than `--day`.
- A season's file is a list of its moves, and one that holds a move that couldn't be made isn't a season. It has no checksum, so a file that's cut short or edited into other possible moves is taken at its word.
- "Day 2 of 5", on the top row of the street and the finish, is your place in the season. Anywhere else, a day's number is the one that `--day` takes.
- A night breaks a sequence, since nobody sees your first step from home.
- The town talk gives the counts at the latest finish, for a run-up that's all ↑. Its total leaves out a day that isn't finished.
- In a terminal that's too small, the game pauses.

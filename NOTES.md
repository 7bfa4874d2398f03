# Notes

## Rules that must always hold
1. A keeper has chosen the dive before I press my key, and my key can't change it.
2. A keeper knows only the steps that they saw from that day's gate, or that a friend saw and has since told them about. Their guess uses nothing else.
3. The counts that I'm shown after an attempt are exactly the ones that decided it.
4. If I sell a keeper one side and take the other, I get past. Otherwise I don't.
5. I can't get across town without beating a keeper at every wall.
6. I'm never stuck: any keeper can still be fooled, whatever I've shown them.
7. What a card says about a keeper is true of that keeper. Its lead is the one that decides my attempt, and while it warns me, neither side gets past. With no warning, one side gets past PC Ledger, and past Warden Grudge once he has counted his 5 steps.
8. A warning may give away that a lead is too small, but never which side leads.
9. The tip after a save works against that day's lead, at every gate. Where it works from only one side, it says which.
10. Having beaten a keeper never lowers the lead that fools them.
11. The town talk is true, and changes only at a finish.
12. Leaving a season and coming back changes nothing, so one that's already stored keeps every result that it had. The same steps make the same season, in one sitting or many, and quitting never undoes being saved.
13. A start that fails for want of a terminal makes no file and changes none.
14. A run of keys plays the same trip in capitals as in small letters.
15. Any day that the game shows me can be played again with `--day`.

## Other rules
- Buildings, trees, hedges and the like block a keeper's view, and water and flowers don't.
- An attempt is a step like any other, for the counts and for the score. Bumping into something isn't a step, and nor is rolling back three cells after a save.
- A step that a keeper missed breaks a sequence. So does a night, since nobody sees your first step from home.
- "Your last 8 steps" and "5 steps after his own last save" mean those that the keeper knows of.
- Dot and Warden Grudge each have a second tip, for a wary lead that their first can't build. Dot's and Biscuit's tips start you on the side toward the middle of town, or on the right at a middle gate, even where both would do.
- A card's latest arrows are of today's steps, and stay on show while you're on a spot. Working out Biscuit's dive from them is fair play.
- A card shows both counts whole, up to seven digits each. "Counts aloud:" becomes "Counts:" only when they need the room.
- Days run from 0 to 4294967295, and the day after that is day 0, in a season too.
- "Day 2 of 5", on the top row of the street and the finish, is your place in the season. Anywhere else, a day's number is the one that `--day` takes.
- A best score lasts only while you replay the same day.
- The town talk's total leaves out a day that isn't finished.
- A new season's file is in format 2. One in format 1 stays in it, and has nobody wary, even if it has no moves yet.
- A season's file is a list of its moves, and one that holds a move that couldn't be made isn't a season. It has no checksum, so a file that's cut short or edited into other possible moves is taken at its word.
- In a terminal that's too small, the game pauses.

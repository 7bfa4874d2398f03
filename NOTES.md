# Notes

## Open questions
- The brief doesn't say what happens when a keeper guesses wrong but hardly believed the guess. If any wrong guess let you by, half of all blind tries would work, and nobody would need a false habit. So a keeper whose two counts are close still dives, but leaves a leg across the other side.
- The brief has no way to lose, so the game has none. Saves and steps only cost score.

## Rules that must always hold
1. A keeper has chosen the dive before I press my key, and my key can't change it.
2. A keeper's guess uses only steps that they saw, or that a friend saw and has since told them about.
3. The counts that I'm shown after an attempt are exactly the ones that decided it.
4. If I sell a keeper one side and take the other, I get past. Otherwise I don't.
5. I can't get across town without beating a keeper at every wall.
6. I'm never stuck: any keeper can still be fooled, whatever I've shown them.

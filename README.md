# They Know Your Feints

A terminal game. Dribble across town one step at a time, past goalkeepers who study your past moves and dive where they expect you next.

    stet build
    tmp/main                  # a random day
    tmp/main --day 1          # a day always has the same keepers at the same gates
    tmp/main --season FILE    # five days, in which the keepers remember you

It needs a UTF-8 terminal of at least 80 by 24, and looks best in full color. With no color, the dots on the ground don't say whose view they're in.

## How to play
Five walls stand between you and the pitch, and each has two or three gates. Step up onto a gate's spot, `()`, and its keeper picks a dive. Then go ← or →.

The dive comes from two counts, of your ← and → steps. Each keeper counts different ones: all of them, only the latest, those that followed the same run-up, or those at gates. Some dive against your habit, because they expect a feint. A keeper covers both sides until one count leads by enough, so you have to show off a habit first.

Two keepers can be sure to save you, however you walk up, and then their card warns you. It doesn't say which side leads, and one save may not be enough.
- Warden Grudge counts the 5 steps after his own last save. His card warns you until he first saves you. After that, it warns just when his lead so far, plus however many of those 5 steps he has yet to count, is less than today's lead.
- PC Ledger counts only attempts. His card warns you just when the lead in his counts is less than today's lead, however many attempts he knows of.

A keeper sees only the dotted ground of their color. Friends wear the same shirt, and tell each other what they saw. Step into a keeper's view to learn how they count, and whether they're sleepy today.

| Key | What it does |
|-|-|
| Arrows, WASD or HJKL | Take a step |
| `i` | Inspect the counts, and the steps behind them, for any attempt so far |
| `t` | In a season, open or close the town talk |
| Space | Carry on |
| `?` | Show how to play |
| `q` | Open the menu, to restart, go to the next day or quit. In the menu and at the finish, quit |

A capital does just what its small letter does, so Caps Lock makes no difference.

A step costs 1, and being saved 15 more. A score of 220 or less wins the gold cup, and 320 the silver.

For a first feint on day 1, press Space, and then ↑ six times, ← once, ↑ three times, ← five times and ↑ once. Pip has seen you go left five times, so go →.

## A season
`--season FILE` carries on the season in FILE, or starts one if there's no such file. A new one has the day given by `--day`, or a random one, and the next four. Notebooks last all season, so a habit that you plant today can pay off tomorrow, and the inspector reaches back to the first day, with a ☾ for each night.

A keeper you've got past is wary from the next morning until the season ends, and their card says so. Each earlier day on which you beat them adds 2 to the lead that fools them, so Pip's 4 becomes 6, and then 8. If they're sleepy, a third of that larger lead comes off, rounded down. Being saved changes nothing, and nor does beating their friends. Three keepers count so few steps that their lead has to stop, or you could never fool them again: Dot's and Biscuit's at 7, and Warden Grudge's at 4. Cards and replays give today's lead, and the inspector the one that an attempt took on its own day.

A season that was started before keepers got wary carries on to its end with nobody wary.

There's no restarting or skipping: `n` goes on only from a finish. Each day wins its own cup. A total of 700 or less wins the season's gold, and 1000 the silver.

The town talk has your scores, and the counts of each keeper you've met, as they stood at the latest finish. For those who know run-ups, they're the counts for a run-up that's all ↑.

Each move is stored before you see its result, so however the game ends, you come back to where you were. It exits with status 1, and leaves FILE as it was, if FILE isn't a season, can't be written or is open in another game, or if `--day` isn't its first day. It also exits with 1 if a move can't be stored. With no terminal it exits with 1, and makes no file and changes none. Without `--season`, no file is touched.

## What's proved
These rules hold for every day and every run of keys. The proofs are about the game itself, so some things that the rules rely on are only tested: what the screen shows, a season's file, the map, who stands at which gate and who's sleepy, and which ground a keeper can see.

At a gate:
- The keeper picks a dive when you step onto the spot, from their notebook as it stands then. Your key can't change it.
- They dive to the side with the higher count, or the lower if they expect a feint, and left on a tie.
- You get past just when you go the other way and one count leads by enough.
- The lead that it takes is their usual one, plus 2 for each earlier day of the season on which you beat them. If they're sleepy, a third of that comes off, rounded down. It never passes 7 for a wary Dot or Biscuit, or 4 for a wary Warden Grudge.
- Beating a keeper never lowers that lead. It can still be lower than yesterday's if they're sleepy today. That you can always build such a lead is only tested.
- After an attempt, the game can give back the notebook that the keeper had, and it yields exactly the counts and the dive that you met.
- Pip and Dot count aloud, and nobody else does. On their spot, those are the counts behind their dive.
- Only Warden Grudge and PC Ledger give a warning. On their spot, it means that neither side gets past. With none, one side gets past PC Ledger, and past Warden Grudge once he has counted his 5 steps. When it shows on the way there is only tested.

What keepers know:
- A keeper sees a step just when it starts and ends in their view.
- Keepers in the same shirt are friends, and Biscuit has none. Friends talk after every attempt, and otherwise 20 steps after they last did.
- A notebook has each step that the keeper saw, or that a friend saw and has since told them. It has each once, as you took it, and nothing else.
- A keeper counts just the steps of their notebook that their rule names: all of them, the last 8, those after the same run-up, or those at gates. Warden Grudge counts the 5 after the last save that he saw. That he sees no saves but his own is only tested.

Getting across town:
- A step takes the ball to a free cell next to it, and is refused only if something is in the way or the trip is over. Where the ball lands after an attempt is only tested.
- The only way through a wall is to beat one of its keepers. The trip is over just when you've done that at all five.

In a season:
- On the first day, nobody remembers anything. Overnight, keepers keep their whole notebooks, and don't forget meeting you.
- Each new day starts at home, with no steps or saves. It has that day's usual lineup, apart from who's wary.
- There's never a sixth day. That a new day starts only from a finish is checked each time, as the game runs.
- The town talk's counts and strangers change only at a finish. That they're the right ones is only tested.
- Nobody is wary without a season, or in a season with the old rules, and a season never changes its rules.

The limits in package.stet also stop a screen from calling the code that makes a guess. It could still do its own sums, or try a key on a copy of the game, which is left to a test.

## What's only tested
- What a keeper can see. Every gate's view is compared with plain geometry, apart from lines that only graze something, and two views are compared with pictures.
- That every gate has a keeper and can be walked to, and that you're never stuck. A scripted player follows the game's tips to beat every keeper at every gate, however wary, and also has to finish after random blunders.
- That a tip fits on its line, and works from each side that its words allow, for every keeper, gate and lead.
- That the screens tell the truth. On three whole trips, in which every keeper both saves and is beaten, the tests read back the street and the cards at every step, each replay, each page of the inspector, and the finish. The map's dots are compared with the keepers' views on generated days.
- That each keeper counts what the words on their card say, on generated trips and seasons with saves at any gates.
- That a card shows its warning just when it should. Warden Grudge's and PC Ledger's are read and tried at each of their gates, awake and sleepy, and step by step on generated seasons.
- That a season's screens tell the truth. On a whole season with wary keepers and one with the old rules, the tests read back the later days' cards at every step and each page of the inspector, and see that the talk stays the same between finishes. Each finish of the old one is read too. On generated seasons, notebooks are compared with a model, the talk with the dives that they'd give, and the lead on a card with the attempt, its replay and its page. Every keeper's card is checked for room at each wary lead.
- That leaving a season and coming back changes nothing. Generated seasons are written and read back, and a whole one under each set of rules is played with a new sitting after each attempt. The tests also kill the program, start three at once, fill the disk, and cut the power or fail the disk at each write of a short sitting.
- That a start with no terminal makes no file and changes none. The built program is tried with its input or output redirected, and stranded in the background.
- That a season stored before keepers got wary keeps its results. A whole one has to give the scores that it gave then.
- That keys are still quick after 10,000 steps of a season, in the built program.
- That counts of up to seven digits are shown whole.
- That a waiting dive isn't given away. At each gate of those trips, the street, the menu and the help have to look the same under different counts, apart from each card's latest arrows, Pip's and Dot's counting, and a warning. That has to stay the same when every ← and → is swapped.
- That no character is the color of its background, in 16, 256 or full color, on the screens of those trips.
- The score and the keys. Every capital is compared with its small letter, on every screen.

## What's checked as it runs
Indexes and arithmetic that the compiler couldn't prove safe are checked when they're used. The proofs don't rule out one of those failing. If one did during play, that key would be undone and the bottom row would say so. In a season, its move might stay in FILE until your next one replaced it.

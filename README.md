# They Know Your Feints

A terminal game. Dribble across town one step at a time, past goalkeepers who study your past moves and dive where they expect you next.

    stet build
    tmp/main                  # a random day
    tmp/main --day 1          # a day always has the same keepers at the same gates
    tmp/main --season FILE    # five days, in which the keepers remember you

It needs a UTF-8 terminal of at least 80 by 24, and looks best in full color. With no color, the dots on the ground don't say whose view they're in.

## How to play
Five walls stand between you and the pitch, and each has two or three gates. Step up onto a gate's spot, `()`, and its keeper picks a dive. Then go ← or →.

The dive comes from two counts, of your ← and → steps. Each keeper counts different ones: all of them, only the latest, those that followed the same run-up, or those at gates. Some dive against your habit, because they expect a feint. Warden Grudge counts from the last time that he saved you, so he has to save you once before he can be fooled. PC Ledger counts only attempts, and the card warns you while they're too few. A keeper covers both sides until one count leads by enough, so you have to show off a habit first.

A keeper sees only the dotted ground of their color. Friends wear the same shirt, and tell each other what they saw. Step into a keeper's view to learn how they count, and whether they're sleepy today.

| Key | What it does |
|-|-|
| Arrows, WASD or HJKL | Take a step |
| `i` | Inspect the counts, and the steps behind them, for any attempt so far |
| `t` | In a season, open or close the town talk |
| Space | Carry on |
| `?` | Show how to play |
| `q` | Open the menu, to restart, go to the next day or quit. In the menu and at the finish, quit |

A capital does just what its small letter does, so Caps Lock makes no difference.

A step costs 1, and being saved 15 more. A score of 220 or less wins the gold cup, and 320 the silver.

For a first feint on day 1, press Space, and then ↑ six times, ← once, ↑ three times, ← five times and ↑ once. Pip has seen you go left five times, so go →.

## A season
`--season FILE` carries on the season in FILE, or starts one if there's no such file. A new one has the day given by `--day`, or a random one, and the next four. Notebooks last all season, so a habit that you plant today can pay off tomorrow, and the inspector reaches back to the first day, with a ☾ for each night.

A keeper you've got past is wary from the next morning until the season ends, and their card says so. Each earlier day on which you beat them adds 2 to the lead that fools them, so Pip's 4 becomes 6, and then 8. If they're sleepy, a third of that larger lead comes off, rounded down. Being saved changes nothing, and nor does beating their friends. Three keepers count so few steps that their lead has to stop, or you could never fool them again: Dot's and Biscuit's at 7, and Warden Grudge's at 4. Cards and replays give today's lead, and the inspector the one that an attempt took on its own day.

A season that was started before keepers got wary carries on to its end with nobody wary.

There's no restarting or skipping: `n` goes on only from a finish. Each day wins its own cup. A total of 700 or less wins the season's gold, and 1000 the silver.

The town talk has your scores, and the counts of each keeper you've met, as they stood at the latest finish. For those who know run-ups, they're the counts for a run-up that's all ↑.

Each move is stored before you see its result, so however the game ends, you come back to where you were. It exits with status 1, and leaves FILE as it was, if FILE isn't a season, can't be written or is open in another game, or if `--day` isn't its first day. It also exits with 1 if a move can't be stored. Without `--season`, no file is touched.

## What's proved
These hold for every day and every run of keys. They're about the game, and stop short of the screen and a season's file.
- Your key meets the dive that was chosen when you stepped onto the spot, and can't change it.
- Every dive is worked out from the keeper's notebook as it stood before your key.
- A day's notes have each step that the keeper saw from that day's gate, or that a friend saw before friends last talked. They have each once, as you took it, and nothing else. A step is seen just when it starts and ends in the keeper's view. Which cells are in a view is only tested.
- A notebook is the notes of the season's earlier days, and then today's. On a first day, nobody remembers anything. A keeper who has a gate keeps their whole notebook overnight, and doesn't forget meeting you.
- A season's next day starts at home, with no steps or saves and with its usual lineup apart from who's wary, and there's never a sixth. That it starts only from a finish is checked on every call.
- The town talk's counts and strangers change only at a finish. That they're the right ones is only tested.
- Friends are those in the same shirt, and Biscuit has none. They talk after every attempt, and otherwise 20 steps after they last did.
- Each kind of keeper counts just the steps of the notebook that its rule names: all of them, the last 8, those after the same run-up, those at gates, or for Warden Grudge the 5 after the last save that he saw. That he sees no saves but his own is only tested.
- The notebook that's fetched for a past attempt is the one that the keeper had then, and gives exactly the counts and the dive that decided it.
- A keeper dives to the side with the higher count, or the lower if they expect a feint, and left on a tie. You get past just when you go the other way and the lead is large enough.
- The lead that decides an attempt is that day's lead for the keeper whose spot you're on. It's their usual one, plus 2 for each earlier day of the season on which you beat them. For a sleepy keeper, it's two thirds of that, rounded up. It then stops at 7 for a wary Dot or Biscuit, and at 4 for a wary Warden Grudge. That their card shows it is only tested.
- Beating a keeper on more days never lowers their lead, awake or sleepy.
- Nobody is wary without a season, or in a season with the old rules, and a season never changes its rules. That an old file is given those rules is only tested.
- The ball moves only to a free cell next to it, back from a gate after a save, or through a gate whose keeper you've beaten. Where it lands after an attempt is only tested. A step is refused only if something is in the way or the trip is over.
- No wall has a gap. You're beyond just the walls at which you've beaten a keeper, and the trip is over just when you've beaten one at all five.
- Pip and Dot count aloud, and nobody else does. On their spot, those are the counts behind the waiting dive.

The limits in package.stet also stop a screen from calling the code that makes a guess. It could still do its own sums, or try a key on a copy of the game, which is left to a test.

## What's only tested
- What a keeper can see. Every gate's view is compared with plain geometry, apart from lines that only graze something, and two views are compared with pictures.
- That every gate has a keeper and can be walked to, and that you're never stuck. A scripted player follows the game's tips to beat every keeper at every gate, however wary, and also has to finish after random blunders.
- That the screens tell the truth. On three whole trips, in which every keeper both saves and is beaten, the tests read back the street and the cards at every step, each replay, each page of the inspector, and the finish. The map's dots are compared with the keepers' views on generated days.
- That each keeper counts what the words on their card say, on generated trips and seasons with saves at any gates. Warden Grudge's and PC Ledger's warnings are read and tried at each of their gates, awake and sleepy.
- That a season's screens tell the truth. On a whole season with wary keepers and one with the old rules, the tests read back the later days' cards at every step and each page of the inspector, and see that the talk stays the same between finishes. Each finish of the old one is read too. On generated seasons, notebooks are compared with a model, the talk with the dives that they'd give, and the lead on a card with the attempt, its replay and its page. Every keeper's card is checked for room at each wary lead.
- That leaving a season and coming back changes nothing. Generated seasons are written and read back, and a whole one under each set of rules is played with a new sitting after each attempt. The tests also kill the program, start three at once, fill the disk, and cut the power or fail the disk at each write of a short sitting.
- That a season stored before keepers got wary keeps its results. A whole one has to give the scores that it gave then.
- That keys are still quick after 10,000 steps of a season, in the built program.
- That counts of up to seven digits are shown whole.
- That a waiting dive isn't given away. At each gate of those trips, the street, the menu and the help have to look the same under different counts, apart from each card's latest arrows and Pip's and Dot's counting.
- That no character is the color of its background, in 16, 256 or full color, on the screens of those trips.
- The score and the keys. Every capital is compared with its small letter, on every screen.

## What's checked as it runs
Indexes and arithmetic that the compiler couldn't prove safe are checked when they're used. The proofs don't rule out one of those failing. If one did during play, that key would be undone and the bottom row would say so. In a season, its move might stay in FILE until your next one replaced it.

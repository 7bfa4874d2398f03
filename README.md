# They Know Your Feints

This is a game for the terminal. You dribble a ball across town, one step at a time, and five walls stand between you and the pitch. Every gate in them has a goalkeeper, who studies your steps and dives where they expect you next. To get past, you show off a false habit and then break it.

    stet build
    tmp/main                  # play a random day
    tmp/main --day 1          # a day always has the same keepers at the same gates
    tmp/main --season FILE    # play five days, in which the keepers remember you

It needs a UTF-8 terminal of at least 80 by 24, and looks best in full color. With no color, the dots on the ground don't say whose view they're in.

## Your first feint
Run `tmp/main --day 1`, and press Space to leave the opening screen. Then press ↑ six times, ← once, ↑ three times, ← five times and ↑ once. You're now on the spot in front of Pip's gate, and her card says:

    Pi Pip              watching
    Dives to the side that you've
    stepped to most.
    Fooled by a lead of 4
    · · · · · · ↑ ↑ ← ← ← ← ← ↑
    Counts aloud: ← 5  → 0

She has seen you go left five times and never right. That's a lead of 5, which is enough to fool her. Press →, and the replay ends with:

    THROUGH! You went →, and Pip dived ←.

Press Space to carry on into the market. There are four walls to go.

## Playing a day
| Key | What it does |
|-|-|
| Arrows, WASD or HJKL | Take a step. |
| Space, Enter or Esc | Carry on. Each skips to the end of a replay, leaves one, or closes the help, the inspector, the menu or the town talk. |
| `i` | Inspect the counts, and the steps behind them, for any attempt so far. |
| `t` | In a season, open or close the town talk. |
| `?` | Show how to play. |
| `q` | Open the menu. In the menu and at the finish, it quits. |
| `r` and `n` | In the menu and at the finish, restart the day or go to the next one. |

A capital does just what its small letter does, so Caps Lock makes no difference.

**Gates.** Each wall has two or three gates, and you need to get through only one. When you step up onto a gate's spot, `()`, its keeper picks a dive, and then you go ← or →. You can also back off with ↓, and they'll choose afresh when you return. Once you're through, you can't go back.

**Counts.** The dive comes from two counts, of your ← and → steps. Each keeper counts different ones: all of them, only the latest, those that followed the same run-up, those after a save, or those at gates. Most dive to the side with the higher count, but some expect a feint and dive the other way. A keeper covers both sides until one count leads by enough, so you have to show off a habit first. If you're saved, the replay gives you a tip for that keeper.

**Views and friends.** A keeper sees only the dotted ground of their color. Friends wear the same shirt, and tell each other what they saw.

**Cards.** Step into a keeper's view, and their card tells you how they count and what lead fools them. Its arrows are those of your latest steps that they know of. One keeper at each wall is sleepy, which takes a third, rounded down, off the lead that fools them.

**Warnings.** Two keepers can be sure to save you however you walk up, and then their card warns you. It doesn't say which side leads, and one save may not be enough.
- Warden Grudge counts the 5 steps after his own last save, so his card warns you until he first saves you. After that, it warns just when the steps that he has yet to count couldn't bring your lead up to the one that fools him.
- PC Ledger counts only the attempts that he knows of. His card warns you just when the lead among those is too small to fool him.

**The score.** You can't lose, but a lower score is better. A step costs 1, and being saved costs 15 more. A score of 220 or less wins the gold cup, and 320 or less the silver.

## Playing a season
A season is five days in a row. `--season FILE` carries on the season in FILE, or starts one if there's no such file. A new one starts on the day given by `--day`, or on a random one.

    tmp/main --season my-season --day 1    # start one, and quit whenever you like
    tmp/main --season my-season            # come back to where you were

You can't restart or skip a day, so `n` works only at the finish of the first four. Each day wins its own cup. A total of 700 or less wins the season's gold, and 1000 or less the silver.

**Keepers remember.** Their notebooks last all season, so a habit that you plant today can pay off tomorrow. The inspector reaches back to the first day, with a ☾ for each night.

**Keepers get wary.** A keeper you've got past is wary from the next morning until the season ends, and their card says so. Each earlier day on which you beat them adds 2 to the lead that fools them, so Pip's 4 becomes 6, and then 8. Being saved changes nothing, and nor does beating their friends. If they're sleepy, the third comes off that larger lead. What's left stops at 7 for Dot and Biscuit and at 4 for Warden Grudge, who count so few steps that you could never show them more. Cards and replays give today's lead, and the inspector gives the one that an attempt took on its own day. A season that was started before the game had wariness carries on to its end without it.

**The town talks.** Press `t` for your scores and the counts of each keeper you've met, as they stood at the latest finish. For keepers who know run-ups, they're the counts for a run-up that's all ↑.

**Every move is stored** before you see its result, so however the game ends, you come back to where you were. If a move can't be stored, it isn't made, and the game exits with status 1. It also exits with 1, and leaves FILE as it was, if FILE isn't a season, can't be written or is open in another game, or if `--day` isn't its first day. With no terminal it exits with 1, and makes no file and changes none. Without `--season`, no file is touched.

## What's proved
`stet prove` shows that these rules of the game hold for every day and every run of keys. They rest on some things that are only tested, which the next section lists.

**At a gate.** The keeper picks a dive when you step onto the spot, from their notebook as it stands then, and your key can't change it. They dive to the side with the higher count, or the lower if they expect a feint, and left on a tie. You get past just when you go the other way and one count leads by enough. Afterward, the game can give back the notebook that they had, and it yields exactly the counts and the dive that you met.

**The lead that it takes.** It's the keeper's usual one, with wariness added, a sleepy third taken off and the three limits applied, as described above. Having beaten a keeper never lowers it, though being sleepy today can.

**What keepers give away.** Only Pip and Dot count aloud, and on their spot those are the counts behind their dive. Only Warden Grudge and PC Ledger give a warning, and on their spot it means that neither side gets past. With no warning, one side gets past PC Ledger, and past Warden Grudge once he has counted his 5 steps.

**What keepers know.** A keeper sees a step just when it starts and ends in their view. Keepers in the same shirt are friends, and Biscuit has none. Friends talk after every attempt, and otherwise 20 steps after they last did. A notebook has each step that the keeper saw, or that a friend saw and has since told them, once each and nothing else. A keeper counts just the steps in it that their rule names.

**Getting across town.** A step takes the ball to a free cell next to it, and is refused only if something is in the way or the trip is over. The only way through a wall is to beat one of its keepers, and the trip is over just when you've done that at all five.

**In a season.** On the first day nobody remembers anything. Overnight, keepers keep their whole notebooks, and don't forget meeting you. Each new day starts at home with no score, and has its usual lineup, apart from who's wary. There's never a sixth day, and the town talk's counts and strangers change only at a finish. Nobody is wary on a single day or in a season without wariness, and a game never changes from one of these kinds to another.

## What's only tested
`stet test --scripts` checks the rest, on chosen and generated trips.

**The town.** Tests cover the map, who stands at which gate, who's sleepy and where the ball lands after an attempt. They compare each gate's view with plain geometry, apart from lines that only graze something, and check that no keeper sees another's spot.

**That you're never stuck.** A scripted player follows each tip, from each side that its words allow, and beats every keeper at every gate, however wary. It also has to finish after random blunders.

**That the screens tell the truth.** Tests read back the street, the cards, the replays, the inspector, the town talk and the finish over whole trips and seasons. They check that each keeper counts what their card's words say, that a warning shows when it should on the way to the spot, and that the talk has the right counts. They also check that everything fits, with counts of up to seven digits, and that no character is the color of its background in 16, 256 or full color.

**That a waiting dive isn't given away.** At a gate, the street, the menu and the help have to look the same under different counts, apart from a card's latest arrows, Pip's and Dot's counting, and a warning. A warning has to stay the same when every ← and → is swapped. The limits in package.stet also stop a screen from calling the code that makes a guess.

**A season's file.** Tests leave a season and come back after every attempt, and replay one from before wariness to the scores that it had then. They also kill the program, start three at once, start it with no terminal, fill the disk, and cut the power or fail the disk at each write of a short sitting.

**The score and the keys.** Every capital is compared with its small letter on every screen, and the built program has to stay quick after 10,000 steps.

## What's checked as it runs
The game checks each time that a new day starts only from a finish. It also checks any index or sum that the compiler couldn't prove safe. If one of those checks failed during play, that key would be undone and the bottom row would say so. In a season, its move might stay in FILE until your next one replaced it.

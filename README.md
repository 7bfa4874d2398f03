# They Know Your Feints

A terminal game. Dribble across town one step at a time, past goalkeepers who study your past moves and dive where they expect you next.

    stet build
    tmp/main            # a random day
    tmp/main --day 1    # a day always has the same keepers at the same gates

It needs a UTF-8 terminal of at least 80 by 24, and looks best in full color.

## How to play
Five walls stand between you and the pitch, and each has two or three gates. Step up onto a gate's spot, `()`, and its keeper picks a dive. Then go ← or →.

The dive comes from two counts, of your ← and → steps. Each keeper counts different ones: all of them, only the latest, those that followed the same run-up, those after your last save, or those at gates. Some dive against your habit, because they expect a feint. A keeper covers both sides until one count leads by enough, so you have to show off a habit first.

A keeper sees only the dotted ground of their color. Friends wear the same shirt, and tell each other what they saw. Step into a keeper's view to learn how they count, and whether they're sleepy today.

| Key | What it does |
|-|-|
| Arrows, WASD or HJKL | Take a step |
| `i` | Inspect the counts, and the steps behind them, for any attempt so far |
| Space | Carry on |
| `?` | Show how to play |
| `q` | Open the menu, to restart, go to the next day or quit |

A step costs 1, and being saved 15 more. A score of 220 or less wins the gold cup, and 320 the silver.

For a first feint on day 1, press Space, and then ↑ six times, ← once, ↑ three times, ← five times and ↑ once. Pip has seen you go left five times, so go →.

## What's proved
- Your key meets the dive that was chosen when you stepped onto the spot, and can't change it.
- Every dive is worked out from the keeper's notebook as it stood before your key.
- A notebook has each step that the keeper saw, or that a friend saw before friends last talked. It has each once, as you took it, and has nothing else.
- The notebook that's fetched for a past attempt gives exactly the counts and the dive that decided it.
- A keeper dives to the side with the higher count, or the lower if they expect a feint. You get past just when you go the other way and the lead is large enough.
- The ball moves only to a free cell next to it, back from a gate after a save, or through a gate whose keeper you've beaten.

## What's only tested
- What a keeper can see, who is friends with whom, and when friends talk.
- Which of the notebook's steps each kind of keeper counts.
- That the walls have no gaps, and that every keeper can be beaten at every gate. A scripted player also has to finish after random blunders.
- The score, the keys and the screens, including that they show the right counts.

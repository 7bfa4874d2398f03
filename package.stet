stet 55 sha384:26ddffcae810c9e652173bd82c143449b901fbec22662ef3d37be99e9c436ea6b13803723d2f2c6d0cbd96cded67af8a

// All that this program may access. If its code needs more, stet check says what to add.
limits src/main.stet
  may run nothing
  may edit $--season
  // A screen gets a guess from the game, and can't work out a dive that's still waiting.
  only src/game may use src/guess.make, src/guess.standing_counts, src/guess.is_sure_to_save
  only src/game may use src/memory.Memory.notes_with, src/memory.Memory.after_day
  only src/game, src/memory may use src/notebook.notes_of
  only src/inspector may use src/guess.evidence

stet 56 sha384:658c0ceddce032c2ec93ad0d6c2df790ca35b82e3f3ce2910de0543e517042ed50e513aa28f6096ac7d51be6bb79e9c1

// The sites that the page may load from or send to. It checks each address against this as it runs (stet doc NEEDS, Pages).
limits site
  may connect to self

  // Only a game may know the talents, and it gives them out only once its last show has begun.
  only site/src/rules/game may use site/src/rules/dice.stet

  // The same dice, seeded with the troupe's number, would give them away too.
  only site/src/rules/dice may use random

  // Nothing may learn them early by trying moves on a copy of the game, or on a made-up one.
  only site/src/rules/diary may use site/src/rules/game.Game.new, site/src/rules/game.Game.play
  only site/src/current, site/src/history may use site/src/rules/diary.Entry.game
  only site/src/current may use site/src/rules/diary.Diary.play, site/src/saving.change

ui site/

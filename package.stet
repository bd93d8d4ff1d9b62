stet 56 sha384:658c0ceddce032c2ec93ad0d6c2df790ca35b82e3f3ce2910de0543e517042ed50e513aa28f6096ac7d51be6bb79e9c1

// The sites that the page may load from or send to. It checks each address against this as it runs (stet doc NEEDS, Pages).
limits site
  may connect to self

  // The ground stays hidden until the egg is buried. So the rest of the page can't make a slope
  // from its address, or try a probe or a burial on a copy of the game.
  only site/src/travel may use site/src/island.slope_at
  only site/src/travel may use site/src/journal.Journal.play, site/src/journal.Journal.resume
  only site/src/journal may use site/src/game.Game.new, site/src/game.Game.probe
  only site/src/journal may use site/src/game.Game.toggle_flag, site/src/game.Game.bury

ui site/

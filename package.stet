stet 56 sha384:658c0ceddce032c2ec93ad0d6c2df790ca35b82e3f3ce2910de0543e517042ed50e513aa28f6096ac7d51be6bb79e9c1

// The sites that the page may load from or send to. It checks each address against this as it runs (stet doc NEEDS, Pages).
limits site
  may connect to self

  // The ground stays hidden until the last egg is buried, and these five files can see it. So the rest
  // of the page may use only what follows each `except`. It can't make a slope from its address,
  // try a move on a copy of the game, or call a new function until that's listed here.
  only site/src/travel may use site/src/island.stet except site/src/island.Address.code
  only site/src/travel, site/src/saving may use site/src/journal.stet
  only site/src/travel may use site/src/saving.stet
  only site/src/travel may use site/src/travel.stet except site/src/travel.address, site/src/travel.game, site/src/travel.feathers, site/src/travel.record, site/src/travel.make, site/src/travel.go_to_level, site/src/travel.go_to_new_slope, site/src/travel.copy_link
  only site/src/journal may use site/src/game.stet except site/src/game.Game.terrain, site/src/game.Game.vent_count, site/src/game.Game.revealed, site/src/game.Game.readings_left, site/src/game.Game.flag_move, site/src/game.Game.rules, site/src/game.Game.eggs_left, site/src/game.Game.is_over, site/src/game.Game.obstacle, site/src/game.Game.hours_gone, site/src/game.Game.time, site/src/game.Game.has_passed, site/src/game.Game.is_costly_wait, site/src/game.Game.can_probe

ui site/

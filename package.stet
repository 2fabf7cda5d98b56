stet 56 sha384:658c0ceddce032c2ec93ad0d6c2df790ca35b82e3f3ce2910de0543e517042ed50e513aa28f6096ac7d51be6bb79e9c1

// The sites that the page may load from or send to. It checks each address against this as it runs (stet doc NEEDS, Pages).
limits site
  may connect to self

  // The folds are secret. Only the game can make a puzzle's sheet, or ask the envelope about it.
  // The exceptions read nothing but the punches.
  only site/src/rules/game may use site/src/rules/puzzle.Puzzle.secret
  only site/src/rules/game may use site/src/rules/envelope.stet except site/src/rules/envelope.Punch.fits, site/src/rules/envelope.Envelope.cost, site/src/rules/envelope.Envelope.find_punch

  // Nor can a view try out moves on a game of its own. rules/secrecy.stet covers the exceptions.
  only site/src/session, site/src/rules/secrecy, site/src/rules/guidance, site/src/rules/pricing, slow/survey, test/repeats may use site/src/rules/game.stet except site/src/rules/game.Game.request, site/src/rules/game.Game.cuts_needed, site/src/rules/game.Game.flake, site/src/rules/game.Game.hints_taken, site/src/rules/game.Game.is_hint_free, site/src/rules/game.Game.stars

  // Only a game that's finished, in play or in the save, hangs a snowflake.
  only site/src/session, site/src/rehanging may use site/src/collection.hang, site/src/session.restored

ui site/

stet 56 sha384:658c0ceddce032c2ec93ad0d6c2df790ca35b82e3f3ce2910de0543e517042ed50e513aa28f6096ac7d51be6bb79e9c1

// The sites that the page may load from or send to. It checks each address against this as it runs (stet doc NEEDS, Pages).
limits site
  may connect to self

  // A cloud's id is no secret, so the page mustn't be able to work out the planets from it.
  only site/src/rules/game, slow/every_cloud may use site/src/rules/cloud.Cloud.new
  only site/src/rules/cloud may use random.stream

  // A new way to ask a survey something is closed until it's listed here. Before you list one, add
  // it to the proof `only_the_news_depends_on_the_planets`.
  only site/src/rules/game may use site/src/rules/game.stet except site/src/rules/game.beacon_supply, site/src/rules/game.Game.new, site/src/rules/game.Game.id, site/src/rules/game.Game.launches, site/src/rules/game.Game.beacons_left, site/src/rules/game.Game.refusal, site/src/rules/game.Game.awaited, site/src/rules/game.Game.unfinished, site/src/rules/game.Game.readings, site/src/rules/game.Game.revealed_planets, site/src/rules/game.Game.send, site/src/rules/game.Game.arrange, site/src/rules/game.Game.can_set_aside, site/src/rules/game.Game.toggle_aside, site/src/rules/game.Game.blow_dust_away

  // Nor may it peek by making a spare survey, and then revealing that or sending beacons through it.
  only site/src/state/survey, site/src/rules/notebook may use site/src/rules/game.Game.blow_dust_away
  only site/src/state/survey, site/src/rules/notebook may use site/src/rules/game.Game.send
  only site/src/state/session may use site/src/rules/notebook.Notebook.replay
  only site/src/state/session may use site/src/state/survey.open
  only site/src/state/finale may use site/src/state/survey.blow_dust_away

  // These open a save or a cloud of the caller's choice, so each has just the caller that needs it.
  only site/src/app may use site/src/state/session.begin, site/src/state/links.follow
  only site/src/state/links may use site/src/state/session.switch_to

  // These would tell of a beacon early, if they were given another day than today.
  only site/src/state/survey may use site/src/rules/game.Game.readings
  only site/src/state/survey may use site/src/rules/game.Game.awaited
  only site/src/state/survey may use site/src/rules/game.Game.unfinished

  // The page flies beacons only through a Layout or a Guess, which are what the proofs are about.
  only site/src/rules/layout, site/src/rules/guess may use site/src/rules/physics.fly
  only site/src/rules/layout may use site/src/rules/physics.fly_back

ui site/

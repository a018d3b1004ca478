stet 55 sha384:26ddffcae810c9e652173bd82c143449b901fbec22662ef3d37be99e9c436ea6b13803723d2f2c6d0cbd96cded67af8a

// All that this program may access. If its code needs more, stet check says what to add.
limits src/main.stet
  may run nothing
  // Running a copy of the game ahead would show where the giant is.
  only src/game may use src/tracking.Tracker.tick
  only src/app may use src/game.Game.tick
  only src/view may use src/app.App.tick
  only src/main may use src/view.show
  // So would ringing a bell in a copy, to see whether he hears it.
  only src/game may use src/tracking.Tracker.ring_bell

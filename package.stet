stet 55 sha384:26ddffcae810c9e652173bd82c143449b901fbec22662ef3d37be99e9c436ea6b13803723d2f2c6d0cbd96cded67af8a

// All that this program may access. If its code needs more, stet check says what to add.
limits src/main.stet
  may run nothing
  may edit $HOME/.local/state/half-a-catalog, $LOCALAPPDATA/half-a-catalog, $XDG_STATE_HOME/half-a-catalog
  // Any module could work out the partner's half from the seed, or see the answer by naming an
  // object in a copy of the game.
  only src/game may use src/puzzle.Puzzle.from_seed
  only src/puzzle may use src/museum.Museum.invent
  only src/main may use src/game.Game.new
  nobody may use src/game.Partners.new
  only src/dialogs, src/saves may use src/game.Game.name_object
  // Other code has to go through a code to count an exchange.
  only src/saves may use src/game.Game.record
  // The partner's clues show only once their card has been entered.
  only src/game may use src/code.encode_card
  only src/code may use src/code.card_digits
  only src/saves may use src/game.Game.record_card

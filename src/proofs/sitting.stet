// A rule that compares two ways of playing. Nothing calls this, which is only here for its claim.
part of sitting

// Ending the game leaves every coin, basket and order the same, whether or not the player has just
// placed all that's due.
pub fn ends_the_same_after_placing(sitting: Sitting) -> Bool {
  require sitting.phase is :after_lot(_) and sitting.game.is_over()

  claim result

  var hasty = copy sitting, careful = copy sitting
  hasty.go_on()
  careful.place_all()
  careful.go_on()
  hasty.game == careful.game
}

// The game once the player has placed all that's due.
fn all_placed(game: Game) -> Game {
  var placed = copy game
  _ = place_due_baskets(edit placed, player)
  placed
}

// Rules that compare two ways of playing. Nothing calls these, which are only here for their
// claims.
part of sitting

// Ending the game leaves every coin, basket and order the same, whether or not the player has just
// placed all that's due.
pub fn ends_the_same_after_placing(sitting: Sitting) -> Bool {
  require sitting.phase is :after_lot(_) and sitting.game.is_over()

  claim result

  var hasty = copy sitting, careful = copy sitting
  hasty.go_on()
  careful.place_all()
  careful.go_on()
  hasty.game == careful.game
}

// Placing the selected basket and taking it straight back leaves the game and the selection as they
// were, unless that basket completes its order.
pub fn taking_back_undoes_placing(sitting: Sitting, slot: Slot) -> Bool {
  claim result

  var tried = copy sitting
  tried.place_selected(slot)
  order = sitting.game.hand(player)[slot]
  if tried.game == sitting.game or order.filled + 1 == order.card.baskets { return true }

  prove tried.last_placed == sitting.selected and tried.can_take_back()
  tried.take_back()
  tried.game == sitting.game and tried.phase == sitting.phase and tried.selected == sitting.selected
}

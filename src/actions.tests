// What a player can do, for the tests that draw their play at random.
import ./game { BoardSlot, Game, Slot, player }
import ./sitting { Sitting }

pub type Action =
  | bid
  | pass
  | go_on
  | choose(Size)
  | place(Slot)
  | place_all
  | swap(BoardSlot, Slot)
  | take_back

// The row of the player's store that `:choose(row)` means, since a drawn one may be past its end.
pub fn row_in_store(game: Game, row: Size) -> Size? {
  held = game.store(player).size
  if held > 0 { row % held } else { none }
}

pub fn act(edit sitting: Sitting, action: Action) {
  match action {
    :bid => sitting.bid()
    :pass => sitting.pass()
    :go_on => sitting.go_on()
    :choose(row) => if row_in_store(sitting.game, row) is some(at) {
      sitting.select(sitting.game.store(player)[at])
    }
    :place(slot) => sitting.place_selected(slot)
    :place_all => sitting.place_all()
    :swap(at, slot) => _ = sitting.swap(at, slot)
    :take_back => sitting.take_back()
  }
}

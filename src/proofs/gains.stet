// That the gain which is shown for a swap comes true.
part of gains

// A swap's gain is what really making it does to the plan for the store, the lot's worth and the
// trader's coins together. Nothing calls this, which is only here for its claim.
pub fn gain_comes_true(game: Game, seat: Seat, at: BoardSlot, slot: Slot) -> Bool {
  require game.may_swap(seat)

  claim result

  var swapped = copy game
  swapped.swap(seat, at, slot) catch _ { return false }
  before = plan_for_store(game, seat).coins + lot_worth(game, seat) + game.traders[seat].coins
  after =
    plan_for_store(swapped, seat).coins + lot_worth(swapped, seat) + swapped.traders[seat].coins

  prove hand_of(swapped, seat)
    == hand_of(game, seat).with_item_at(slot, game.orders[game.board[at]])

  // The claim on `swap_gains` is only of use once this call is known to return.
  _ = outlook(game, fruit_in_store(game, seat), swapped.hand(seat))
  swap_gains(game, seat)[at][slot] == after - before
}

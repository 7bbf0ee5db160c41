// What one call of the price has to do, in plain terms for the claims on `Sitting.call`. `was` is
// the sitting before the call, and `now` is the sitting after it.
import ./game { Seat, player }
import ./planning_spec { hand_of, worth_on_delivery }
import ./sitting { Sitting }

// The clock moves a step, the game pauses just if the lot has gone, and the player's bid is heard.
pub spec fn takes_turn(was: Sitting, now: Sitting, player_bids: Bool) -> Bool {
  now.game.clock == was.game.clock + 1
    and (now.phase is :bidding) == (now.game.lot == was.game.lot)
    and now.phase is not :finished
    and (not player_bids or (now.phase is :after_lot(hammer) and hammer.bidders.has(player)))
}

// Nothing is placed for the player, so they have the same orders, filled as far.
pub spec fn keeps_players_orders(was: Sitting, now: Sitting) -> Bool {
  now.game.traders[player].hand == was.game.traders[player].hand
    and hand_of(now.game, player) == hand_of(was.game, player)
}

// The player's coins change only when they bid and get the lot, and then by the price that was
// called.
pub spec fn charges_only_for_buying(was: Sitting, now: Sitting, player_bids: Bool) -> Bool {
  if was.phase is :bidding
      and now.phase is :after_lot(hammer)
      and hammer.outcome is :sold(buyer, price)
      and buyer == player {
    player_bids
      and price == was.game.price()
      and now.game.traders[player].coins == was.game.traders[player].coins - price
  } else {
    now.game.traders[player].coins == was.game.traders[player].coins
  }
}

// Nobody jumps the queue: each bid counts, and a lot is sold at the price that was called.
pub spec fn follows_queue(
  was: Sitting,
  now: Sitting,
  player_bids: Bool,
  rival_bidders: [Seat],
) -> Bool {
  every seat: Seat {
    if (seat == player and player_bids) or rival_bidders.has(seat) {
      now.phase is :after_lot(hammer)
        and hammer.outcome is :sold(buyer, price)
        and price == was.game.price()
        and (was.game.traders[buyer].last_bought_at, buyer)
          <= (was.game.traders[seat].last_bought_at, seat)
    }
  }
}

// A rival pays less for a lot than it adds to the orders that they can still fill.
pub spec fn no_rival_overpays(was: Sitting, now: Sitting) -> Bool {
  if was.phase is :bidding
      and now.phase is :after_lot(hammer)
      and hammer.outcome is :sold(buyer, price)
      and buyer != player {
    price < worth_on_delivery(was.game, buyer)
  }
}

// Nor do they just refuse everything: a lot is only thrown out if it would add nothing for them.
pub spec fn no_useful_lot_is_lost(was: Sitting, now: Sitting) -> Bool {
  if was.phase is :bidding and now.phase is :after_lot(hammer) and hammer.outcome is :unsold {
    every seat: Seat { seat == player or worth_on_delivery(was.game, seat) == 0 }
  }
}

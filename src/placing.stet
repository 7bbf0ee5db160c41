// Placing the baskets that are due, which are those that the best plan would place at this step.
// The computer traders, the a key and the last Enter all place by this.
part proofs/placing

import ./cards { Fruit, OrderCard }
import ./game { Game, Seat, keeps_placings }
import ./planning { Move, plan_for_store, plan_waits }
import ./planning_spec {
  can_follow, could_take, earnings, hand_of, held_by, held_fruit, holds_wanted_basket, most_coins,
  most_coins_from, only_changes,
}

// Whether the plan for a trader's store has no basket to place at this step.
pub spec fn has_nothing_due(game: Game, seat: Seat) -> Bool {
  plan_waits(held_fruit(game, seat), hand_of(game, seat), 18 - game.lot)
}

// The moves that the plan for a trader's store calls for at this step.
fn moves_due(game: Game, seat: Seat) -> List<Move> {
  spec held = held_fruit(game, seat)
  spec hand = hand_of(game, seat)
  claim any moves: List<Move> {
    can_follow(moves, held, hand, 18 - game.lot)
      and earnings(moves, hand) == most_coins(held, hand, 18 - game.lot)
      and result == moves.filter(move => move.wait == 0)
  }

  claim result.is_empty() == has_nothing_due(game, seat)

  // After the last lot, there's nothing to keep a basket back for.
  claim if game.is_over() and result.is_empty() { not holds_wanted_basket(game, seat) }

  proof wanted_basket_pays(held, hand.map(order => order.card), hand.map(order => order.filled))
  plan_for_store(game, seat).moves.filter(move => move.wait == 0)
}

// Places each basket that the best plan would place now, and returns what they earned. It plans
// again after each, since a completed order brings a new one.
pub fn place_due_baskets(edit game: Game, seat: Seat) -> Int {
  claim has_nothing_due(game, seat)
  claim if has_nothing_due(old game, seat) { game == old game }
  claim if game.is_over() { not holds_wanted_basket(game, seat) }
  claim game.traders[seat].coins == (old game).traders[seat].coins + result and result >= 0
  claim only_changes(old game, game, seat) and keeps_placings((old game).baskets, game.baskets)
  claim game == old game or held_by(game, seat).size < held_by(old game, seat).size

  var earned = 0
  while moves_due(game, seat).first() is some(move) {
    invariant only_changes(old game, game, seat)
    invariant keeps_placings((old game).baskets, game.baskets)
    invariant game == old game or held_by(game, seat).size < held_by(old game, seat).size

    spec before = game
    id = game.store(seat)[move.basket]
    earned += game.place(seat, id, move.slot) catch refusal {
      panic("a planned move was refused: {refusal}")
    }

    prove game.baskets == before.baskets.with_item_at(id, game.baskets[id])
    prove held_by(game, seat).size == held_by(before, seat).size - 1
  }

  earned
}

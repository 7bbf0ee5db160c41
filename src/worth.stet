// What the lot that's for sale is worth to a trader. The computer traders bid by this, and the
// screen shows the player the same figures.
part proofs/worth

import ./cards { Fruit, OrderCard }
import ./game { Game, Order, Seat, hand_size }
import ./placing { has_nothing_due }
import ./planning { Move, best_plan, fruit_in_store, plan_waits, sure_steps_left }
import ./planning_spec {
  added_by, could_take, filled_after, follows_plan, hand_of, held_fruit, held_fruit_at,
  is_useless_on_delivery, keeps_to_plan, kept_after, most_coins_from, on_sale, worth_on_delivery,
}

// What the lot that's for sale would add to a trader's earnings, if they bought it after everyone
// had passed this many more times. Its delivery takes one more step.
pub fn lot_worth(game: Game, seat: Seat, passes: Size = 0) -> Int {
  require not game.is_over()

  spec held = held_fruit(game, seat)
  spec holding = holding_on_delivery(held, hand_of(game, seat), passes, 18 - game.lot)
  claim result == added_by(game, game.clock + passes + 1, holding.fruit, holding.hand)
  claim if passes == 0 and has_nothing_due(game, seat) { result == worth_on_delivery(game, seat) }

  // A lot never counts against a trader, and they see no value in one that none of their orders
  // could take once it has arrived.
  claim result >= 0
  claim if is_useless_on_delivery(game, seat, passes) { result == 0 }

  prove kept_after(held, []) == held_fruit_at(game, seat, game.clock + 1)
  worth_to(game, fruit_in_store(game, seat), game.hand(seat), passes)
}

// The same for a trader with this fruit and these orders.
pub fn worth_to(game: Game, held: [Fruit], orders: [Order], passes: Size) -> Int {
  require not game.is_over() and orders.size == hand_size

  spec holding = holding_on_delivery(held, orders, passes, 18 - game.lot)
  claim result == added_by(game, game.clock + passes + 1, holding.fruit, holding.hand)
  claim result >= 0
  claim if every fruit in on_sale(game, game.clock + passes + 1), order in orders {
    not could_take(order.card, fruit, 18 - game.lot - 1)
  } {
    result == 0
  }

  Holding { fruit: kept, hand } = holding_on_delivery(held, orders, passes, sure_steps_left(game))
  bought = game.fruit_in_lot(game.lot).map(fruit => fruit.after(passes + 1))
  steps_left = sure_steps_left(game) - 1

  spec cards = hand.map(order => order.card)
  prove bought == on_sale(game, game.clock + passes + 1)
  proof more_never_pays_less(kept, bought, cards, hand.map(order => order.filled), steps_left)
  best_plan(kept + bought, hand, steps_left).coins - best_plan(kept, hand, steps_left).coins
}

// What a trader would have when the lot arrives, if it's sold after this many passes. Until then
// they can't count on the lot or on the passes, so at each step they follow that step's plan.
pub fn holding_on_delivery(
  held: [Fruit],
  hand: [Order],
  passes: Size,
  steps_left: Size,
) -> Holding {
  require hand.size == hand_size

  claim keeps_to_plan(held, hand, result, passes + 1, steps_left)
  claim result.hand.map(order => order.card) == hand.map(order => order.card)
  claim if passes == 0 and plan_waits(held, hand, steps_left) {
    result.fruit == kept_after(held, []) and result.hand == hand
  }

  var holding = Holding { fruit: held, hand }
  for step in 0..passes + 1 {
    invariant keeps_to_plan(held, hand, holding, step, steps_left)

    holding = holding.after_step(steps_left)
  }

  holding
}

// A trader's fruit and orders, apart from the game, so that looking ahead draws no new card.
pub data Holding { fruit: List<Fruit>, hand: List<Order> }

// Places what the plan calls for now, and ripens the rest a step.
fn Holding.after_step(self, steps_left: Size) -> Holding {
  require @hand.size == hand_size

  claim follows_plan(self, result, steps_left)
  claim result.hand.map(order => order.card) == @hand.map(order => order.card)
  claim if plan_waits(@fruit, @hand, steps_left) {
    result.fruit == kept_after(@fruit, []) and result.hand == @hand
  }

  made = best_plan(@fruit, @hand, steps_left).moves.filter(move => move.wait == 0)
  Holding { fruit: fruit_kept(@fruit, made), hand: hand_after(@hand, made) }
}

// The fruit that these moves leave in a trader's store, as it will be a step later.
fn fruit_kept(held: [Fruit], made: [Move]) -> List<Fruit> {
  claim result == kept_after(held, made)

  var kept = List<Fruit>()
  for basket, fruit in held {
    if not made.any(move => move.basket == basket) { kept.push(fruit.after(1)) }
  }

  kept
}

fn hand_after(hand: [Order], made: [Move]) -> List<Order> {
  require hand.size == hand_size

  claim result.map(order => order.card) == hand.map(order => order.card)
  claim result.map(order => order.filled) == filled_after(hand, made)

  var after = copy hand
  for move in made { after[move.slot].filled += 1 }
  after
}

// What fruit is worth, in slow and plain terms for the claims to use. It's written from the rules
// in README.md, and shares no code with the planner, so that one slip can't change both.
import ./cards { Fruit, OrderCard }
import ./game { Basket, Game, Order, Seat }
import ./planning { Move }
import ./worth { Holding }

// Whether the customer would take this fruit now, or at some time in the next `steps` steps.
pub spec fn could_take(card: OrderCard, fruit: Fruit, steps: Int) -> Bool {
  (youngest, oldest) = match card.customer {
    :exporter => (0, 5)
    :stall => (6, 9)
    :juicer => (10, 13)
  }

  (card.variety is none or card.variety == fruit.variety)
    and max(youngest, fruit.age) <= min(oldest, fruit.age + steps)
}

// The most that three orders will pay for these baskets in the next `steps` steps.
pub spec fn most_coins(baskets: [Fruit], hand: [Order], steps: Int) -> Int {
  most_coins_from(baskets, hand.map(order => order.card), hand.map(order => order.filled), steps)
}

// The same, once the orders have had as many baskets as `filled` says. It tries the first basket
// with no order and with each, and then does the same for the rest.
pub spec fn most_coins_from(
  baskets: [Fruit],
  cards: [OrderCard],
  filled: [Int],
  steps: Int,
) -> Int {
  decreases (baskets.size, 1)
  claim result >= 0

  if baskets.is_empty() { return 0 }
  max(
    max(
      most_coins_from(baskets[1..], cards, filled, steps),
      most_by_placing(baskets, cards, filled, steps, 0),
    ),
    max(
      most_by_placing(baskets, cards, filled, steps, 1),
      most_by_placing(baskets, cards, filled, steps, 2),
    ),
  )
}

// The most that they'll pay if the first basket goes to the order in `slot`, or 0 if it can't.
pub spec fn most_by_placing(
  baskets: [Fruit],
  cards: [OrderCard],
  filled: [Int],
  steps: Int,
  slot: Size,
) -> Int {
  decreases (baskets.size, 0)

  if baskets.is_empty() or slot >= cards.size or slot >= filled.size { return 0 }
  card = cards[slot]
  if filled[slot] >= card.baskets or not could_take(card, baskets[0], steps) { return 0 }
  bonus = if filled[slot] + 1 == card.baskets { card.bonus } else { 0 }
  card.pay
    + bonus
    + most_coins_from(baskets[1..], cards, filled.with_item_at(slot, filled[slot] + 1), steps)
}

// Whether these moves can all be made. Each uses a different basket, at the first time that its
// order would take it, and no order gets more than it has room for.
pub spec fn can_follow(moves: [Move], baskets: [Fruit], hand: [Order], steps: Int) -> Bool {
  (every move in moves {
    move.basket < baskets.size
      and move.slot < hand.size
      and move.wait <= steps
      and could_take(hand[move.slot].card, baskets[move.basket], move.wait)
      and not could_take(hand[move.slot].card, baskets[move.basket], move.wait - 1)
  })
    and (every at in 1..moves.size { moves[at - 1].basket < moves[at].basket })
    and every slot, order in hand {
      placed = moves.count(move => move.slot == slot)
      placed == 0 or order.filled + placed <= order.card.baskets
    }
}

// What the three orders pay for these moves.
pub spec fn earnings(moves: [Move], hand: [Order]) -> Int {
  paid_by(moves, hand, 0) + paid_by(moves, hand, 1) + paid_by(moves, hand, 2)
}

spec fn paid_by(moves: [Move], hand: [Order], slot: Size) -> Int {
  order = hand.get(slot) else return 0
  placed = moves.count(move => move.slot == slot)
  is_completed = placed > 0 and order.filled + placed == order.card.baskets
  placed * order.card.pay + if is_completed { order.card.bonus } else { 0 }
}

// A basket's fruit at this step of the clock. An age that's too large to hold is as good as rotten.
pub spec fn fruit_at(basket: Basket, clock: Int) -> Fruit {
  Fruit { variety: basket.variety, age: Size.of(clock - basket.picked_at) else 14 }
}

// The baskets that a trader holds, apart from those that have rotted.
pub spec fn held_by(game: Game, seat: Seat) -> [Basket] {
  game.baskets.filter(
    basket => basket.place == :in_store(seat) and game.clock - basket.picked_at < 14
  )
}

// Whether the basket with this id is one of those.
pub spec fn holds(game: Game, seat: Seat, id: Size) -> Bool {
  game.baskets.get(id) is some(basket)
    and basket.place == :in_store(seat)
    and game.clock - basket.picked_at < 14
}

// The fruit in a trader's baskets, as it will be at this step of the clock.
pub spec fn held_fruit_at(game: Game, seat: Seat, clock: Int) -> [Fruit] {
  held_by(game, seat).map(basket => fruit_at(basket, clock))
}

// The same, as it is now.
pub spec fn held_fruit(game: Game, seat: Seat) -> [Fruit] { held_fruit_at(game, seat, game.clock) }

pub spec fn hand_of(game: Game, seat: Seat) -> [Order] {
  hand = game.traders[seat].hand
  [game.orders[hand[0]], game.orders[hand[1]], game.orders[hand[2]]]
}

// The fruit in the lot that's for sale, as it will be at this step of the clock.
pub spec fn on_sale(game: Game, clock: Int) -> [Fruit] {
  game.baskets
    .filter(basket => basket.place == :in_lot(game.lot))
    .map(basket => fruit_at(basket, clock))
}

// The fruit that these moves don't place, as it will be a step later.
pub spec fn kept_after(held: [Fruit], made: [Move]) -> [Fruit] {
  range_list(0, held.size)
    .filter(at => not made.any(move => move.basket == at))
    .map(at => Fruit { variety: held[at].variety, age: Size.of(held[at].age + 1) else 14 })
}

// How many baskets each order has had, once these moves are made.
pub spec fn filled_after(hand: [Order], made: [Move]) -> [Int] {
  range_list(0, hand.size).map(slot => hand[slot].filled + made.count(move => move.slot == slot))
}

// Whether `after` is what a trader has a step later, if they place just what's due now in a best
// plan for the next `steps` steps.
pub spec fn follows_plan(before: Holding, after: Holding, steps: Int) -> Bool {
  any moves: List<Move> {
    made = moves.filter(move => move.wait == 0)
    can_follow(moves, before.fruit, before.hand, steps)
      and earnings(moves, before.hand) == most_coins(before.fruit, before.hand, steps)
      and after.fruit == kept_after(before.fruit, made)
      and after.hand.map(order => order.card) == before.hand.map(order => order.card)
      and after.hand.map(order => order.filled) == filled_after(before.hand, made)
  }
}

// Whether `after` comes of doing that this many times.
pub spec fn keeps_to_plan(
  fruit: [Fruit],
  hand: [Order],
  after: Holding,
  times: Int,
  steps: Int,
) -> Bool {
  decreases times

  if times <= 0 { return after.fruit == fruit and after.hand == hand }
  any before: Holding {
    keeps_to_plan(fruit, hand, before, times - 1, steps) and follows_plan(before, after, steps)
  }
}

// What the lot that's for sale adds to the most that these orders will pay, if it joins this fruit
// at this step of the clock. Each lot that follows takes a step.
pub spec fn added_by(game: Game, delivered_at: Int, kept: [Fruit], hand: [Order]) -> Int {
  later_lots = 18 - game.lot - 1
  most_coins(kept + on_sale(game, delivered_at), hand, later_lots)
    - most_coins(kept, hand, later_lots)
}

// What it adds for a trader who buys it now and places nothing first. Delivery takes a step.
pub spec fn worth_on_delivery(game: Game, seat: Seat) -> Int {
  added_by(game, game.clock + 1, held_fruit_at(game, seat, game.clock + 1), hand_of(game, seat))
}

// Whether none of a trader's orders would take any of the lot, from its delivery to the last lot.
pub spec fn is_useless_on_delivery(game: Game, seat: Seat, passes: Int) -> Bool {
  every basket in game.baskets, order in hand_of(game, seat) {
    basket.place != :in_lot(game.lot)
      or not could_take(order.card, fruit_at(basket, game.clock + passes + 1), 18 - game.lot - 1)
  }
}

// Whether one of a trader's orders would take one of their baskets now, and pay for it.
pub spec fn holds_wanted_basket(game: Game, seat: Seat) -> Bool {
  any basket in held_by(game, seat), order in hand_of(game, seat) {
    order.card.pay > 0 and could_take(order.card, fruit_at(basket, game.clock), 0)
  }
}

// Whether the auction and this trader are just as they were.
pub spec fn leaves_alone(before: Game, after: Game, seat: Seat) -> Bool {
  after.clock == before.clock
    and after.lot == before.lot
    and after.rate == before.rate
    and after.traders[seat] == before.traders[seat]
    and hand_of(after, seat) == hand_of(before, seat)
    and held_by(after, seat) == held_by(before, seat)
    and every id: Size { holds(after, seat, id) == holds(before, seat, id) }
}

// Whether the auction and all the other traders are just as they were.
pub spec fn only_changes(before: Game, after: Game, seat: Seat) -> Bool {
  after.boat == before.boat
    and every other: Seat { other == seat or leaves_alone(before, after, other) }
}

// What fruit is worth, in slow and plain terms for the claims to use. It's written from the rules
// in README.md, and shares no code with the planner, so that one slip can't change both.
import ./cards { Fruit, OrderCard }
import ./game { Order }
import ./planning { Move }

// Whether the customer would take this fruit now, or at some time in the next `steps` steps.
pub spec fn could_take(card: OrderCard, fruit: Fruit, steps: Int) -> Bool {
  (youngest, oldest) = match card.customer {
    :exporter => (0, 5)
    :stall => (6, 9)
    :juicer => (10, 13)
  }

  (card.variety is none or card.variety == fruit.variety)
    and max(youngest, fruit.age) <= min(oldest, fruit.age + steps)
}

// The most that three orders will pay for these baskets in the next `steps` steps.
pub spec fn most_coins(baskets: [Fruit], hand: [Order], steps: Int) -> Int {
  most_coins_from(baskets, hand, hand.map(order => order.filled), steps)
}

// The same, once the orders have had as many baskets as `filled` says. It tries the first basket
// with no order and with each, and then does the same for the rest.
pub spec fn most_coins_from(baskets: [Fruit], hand: [Order], filled: [Size], steps: Int) -> Int {
  decreases (baskets.size, 1)
  claim result >= 0

  if baskets.is_empty() { return 0 }
  max(
    max(
      most_coins_from(baskets[1..], hand, filled, steps),
      most_by_placing(baskets, hand, filled, steps, 0),
    ),
    max(
      most_by_placing(baskets, hand, filled, steps, 1),
      most_by_placing(baskets, hand, filled, steps, 2),
    ),
  )
}

// The most that they'll pay if the first basket goes to the order in `slot`, or 0 if it can't.
pub spec fn most_by_placing(
  baskets: [Fruit],
  hand: [Order],
  filled: [Size],
  steps: Int,
  slot: Size,
) -> Int {
  decreases (baskets.size, 0)

  if baskets.is_empty() or slot >= hand.size or slot >= filled.size { return 0 }
  card = hand[slot].card
  if filled[slot] >= card.baskets or not could_take(card, baskets[0], steps) { return 0 }
  bonus = if filled[slot] + 1 == card.baskets { card.bonus } else { 0 }
  card.pay
    + bonus
    + most_coins_from(baskets[1..], hand, filled.with_item_at(slot, filled[slot] + 1), steps)
}

// Whether these moves can all be made. Each uses a different basket, at the first time that its
// order would take it, and no order gets more than it has room for.
pub spec fn can_follow(moves: [Move], baskets: [Fruit], hand: [Order], steps: Int) -> Bool {
  (every move in moves {
    move.basket < baskets.size
      and move.slot < hand.size
      and move.wait <= steps
      and could_take(hand[move.slot].card, baskets[move.basket], move.wait)
      and not could_take(hand[move.slot].card, baskets[move.basket], move.wait - 1)
  })
    and (every at in 1..moves.size { moves[at - 1].basket < moves[at].basket })
    and every slot, order in hand {
      placed = moves.count(move => move.slot == slot)
      placed == 0 or order.filled + placed <= order.card.baskets
    }
}

// What the three orders pay for these moves.
pub spec fn earnings(moves: [Move], hand: [Order]) -> Int {
  paid_by(moves, hand, 0) + paid_by(moves, hand, 1) + paid_by(moves, hand, 2)
}

spec fn paid_by(moves: [Move], hand: [Order], slot: Size) -> Int {
  order = hand.get(slot) else return 0
  placed = moves.count(move => move.slot == slot)
  is_completed = placed > 0 and order.filled + placed == order.card.baskets
  placed * order.card.pay + if is_completed { order.card.bonus } else { 0 }
}

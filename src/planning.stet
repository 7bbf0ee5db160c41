// The best plan for a trader's baskets, which is the way of sharing them among the orders in hand
// that pays the most. The advice on the screen, a lot's worth and a swap's gain all come from it.
part proofs/planning

import ./cards { Fruit, OrderCard, lot_count }
import ./game { Game, Order, Seat, Slot, hand_size }
import ./planning_spec {
  can_follow, could_take, earnings, hand_of, held_fruit, most_by_placing, most_coins,
  most_coins_from,
}

// Place the basket at position `basket` with the order in `slot`, `wait` steps from now.
pub data Move { basket: Size, slot: Slot, wait: Size }

pub data Plan { coins: Int = 0, moves: List<Move> = [] }

// Of two plans that pay the same, the quicker is better, since it frees coins and orders sooner.
fn Plan.rank(self) -> (Int, Int) { (@coins, -@moves.sum(move => move.wait)) }

fn wait_until_accepted(fruit: Fruit, card: OrderCard, steps_left: Size) -> Size? {
  claim (result is not none) == could_take(card, fruit, steps_left)
  claim if result is some(wait) {
    wait <= steps_left and could_take(card, fruit, wait) and not could_take(card, fruit, wait - 1)
  }

  for wait in 0..=steps_left {
    if card.accepts(fruit.variety, fruit.age + wait) { return wait }
  }

  none
}

// The key is how many baskets each order in the hand has had.
type BestPlans = Map<List<Size>, Plan>

// A bonus can make it right to give a basket to an order that pays less for it, so a greedy choice
// won't do. This keeps the best plan for each way that the orders can be part filled.
pub fn best_plan(baskets: [Fruit], hand: [Order], steps_left: Size) -> Plan {
  require hand.size == hand_size

  // No way of sharing out the baskets earns more, and the moves really do earn this.
  claim result.coins == most_coins(baskets, hand, steps_left)
  claim can_follow(result.moves, baskets, hand, steps_left)
  claim result.coins == earnings(result.moves, hand)

  spec search = Search { baskets, hand, steps: steps_left }
  var best: BestPlans = Map.of_pairs([(hand.map(order => order.filled), Plan {})])
  for basket, fruit in baskets {
    invariant search.are_sound(best, basket) and search.can_earn_most(best, basket)

    without_basket = copy best
    for slot in 0..hand_size {
      invariant search.are_sound(best, basket + 1)
      invariant every key, known in without_basket {
        search.has_tried(best, known, key, fruit, slot)
      }

      card = hand[slot].card
      wait = wait_until_accepted(fruit, card, steps_left) else continue
      move = Move { basket, slot, wait }
      for filled, plan in without_basket {
        invariant search.are_sound(best, basket + 1)
        invariant every key, known in without_basket {
          search.has_tried(best, known, key, fruit, if _rest.has(key) { slot } else { slot + 1 })
        }

        if filled[slot] >= card.baskets { continue }
        var now_filled = copy filled
        now_filled[slot] += 1
        longer = Plan { coins: plan.coins + card.payment(filled[slot]), moves: plan.moves + [move] }
        prove now_filled == filled.with_item_at(slot, filled[slot] + 1)
        proof stays_sound(search, plan, filled, move, longer)

        if best.get(now_filled) is some(known) and known.rank() >= longer.rank() { continue }
        best[now_filled] = longer
      }
    }
  }

  best.values().max_by(plan => plan.rank()) else panic("the empty plan is always there")
}

// Every lot takes at least a step, so a plan can count on this many, however the others bid.
pub fn sure_steps_left(game: Game) -> Size { lot_count - game.lot }

pub fn fruit_in_store(game: Game, seat: Seat) -> List<Fruit> {
  claim result == held_fruit(game, seat)

  game.store(seat).map(id => game.fruit(id))
}

// The best use of what a trader holds. A move's `basket` is a position in `game.store(seat)`.
pub fn plan_for_store(game: Game, seat: Seat) -> Plan {
  spec held = held_fruit(game, seat)
  claim result.coins == most_coins(held, hand_of(game, seat), 18 - game.lot)
  claim result.coins == earnings(result.moves, hand_of(game, seat))
  claim can_follow(result.moves, held, hand_of(game, seat), 18 - game.lot)

  best_plan(fruit_in_store(game, seat), game.hand(seat), sure_steps_left(game))
}

// Whether the best plan has no basket to place at this step.
pub spec fn plan_waits(baskets: [Fruit], hand: [Order], steps: Size) -> Bool {
  opaque
  if best_plan(baskets, hand, steps) returns plan {
    every move in plan.moves { move.wait > 0 }
  }
}

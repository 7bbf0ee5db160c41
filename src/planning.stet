// What fruit is worth to a trader: the most that their open orders will pay for it. The computer
// traders bid by this, and the screen shows the player the same figures.
part proofs/planning

import ./cards { Fruit, OrderCard, lot_count }
import ./game { Game, Order, Seat, Slot, hand_size }
import ./planning_spec {
  can_follow, could_take, earnings, filled_after, fruit_at, hand_of, held_by,
  is_useless_on_delivery, kept_after, most_by_placing, most_coins, most_coins_from, on_sale,
  only_changes, worth_on_delivery,
}

// Place the basket at position `basket` with the order in `slot`, `wait` steps from now.
pub data Move { basket: Size, slot: Slot, wait: Size }

pub data Plan { coins: Int = 0, moves: List<Move> = [] }

// Of two plans that pay the same, the quicker is better, since it frees coins and orders sooner.
fn Plan.rank(self) -> (Int, Int) { (@coins, -@moves.sum(move => move.wait)) }

fn wait_until_accepted(fruit: Fruit, card: OrderCard, steps_left: Size) -> Size? {
  claim (result is not none) == could_take(card, fruit, steps_left)
  claim if result is some(wait) {
    wait <= steps_left and could_take(card, fruit, wait) and not could_take(card, fruit, wait - 1)
  }

  for wait in 0..=steps_left {
    if card.accepts(fruit.variety, fruit.age + wait) { return wait }
  }

  none
}

// The key is how many baskets each order in the hand has had.
type BestPlans = Map<List<Size>, Plan>

// A bonus can make it right to give a basket to an order that pays less for it, so a greedy choice
// won't do. This keeps the best plan for each way that the orders can be part filled.
fn best_plan(baskets: [Fruit], hand: [Order], steps_left: Size) -> Plan {
  require hand.size == hand_size

  // No way of sharing out the baskets earns more, and the moves really do earn this.
  claim result.coins == most_coins(baskets, hand, steps_left)
  claim can_follow(result.moves, baskets, hand, steps_left)
  claim result.coins == earnings(result.moves, hand)

  spec search = Search { baskets, hand, steps: steps_left }
  var best: BestPlans = Map.of_pairs([(hand.map(order => order.filled), Plan {})])
  for basket, fruit in baskets {
    invariant search.are_sound(best, basket) and search.can_earn_most(best, basket)

    without_basket = copy best
    for slot in 0..hand_size {
      invariant search.are_sound(best, basket + 1)
      invariant every key, known in without_basket {
        search.has_tried(best, known, key, fruit, slot)
      }

      card = hand[slot].card
      wait = wait_until_accepted(fruit, card, steps_left) else continue
      move = Move { basket, slot, wait }
      for filled, plan in without_basket {
        invariant search.are_sound(best, basket + 1)
        invariant every key, known in without_basket {
          search.has_tried(best, known, key, fruit, if _rest.has(key) { slot } else { slot + 1 })
        }

        if filled[slot] >= card.baskets { continue }
        var now_filled = copy filled
        now_filled[slot] += 1
        longer = Plan { coins: plan.coins + card.payment(filled[slot]), moves: plan.moves + [move] }
        prove now_filled == filled.with_item_at(slot, filled[slot] + 1)
        proof stays_sound(search, plan, filled, move, longer)

        if best.get(now_filled) is some(known) and known.rank() >= longer.rank() { continue }
        best[now_filled] = longer
      }
    }
  }

  best.values().max_by(plan => plan.rank()) else panic("the empty plan is always there")
}

// Every lot takes at least a step, so a plan can count on this many, however the others bid.
fn sure_steps_left(game: Game) -> Size { lot_count - game.lot }

fn fruit_in_store(game: Game, seat: Seat) -> List<Fruit> {
  claim result == held_by(game, seat).map(basket => fruit_at(basket, game.clock))

  game.store(seat).map(id => game.fruit(id))
}

// The best use of what a trader holds. A move's `basket` is a position in `game.store(seat)`.
pub fn plan_for_store(game: Game, seat: Seat) -> Plan {
  spec held = held_by(game, seat).map(basket => fruit_at(basket, game.clock))
  claim result.coins == most_coins(held, hand_of(game, seat), 18 - game.lot)
  claim result.coins == earnings(result.moves, hand_of(game, seat))
  claim can_follow(result.moves, held, hand_of(game, seat), 18 - game.lot)

  best_plan(fruit_in_store(game, seat), game.hand(seat), sure_steps_left(game))
}

// Whether the plan for a trader's store has no basket to place at this step.
pub spec fn has_nothing_due(game: Game, seat: Seat) -> Bool {
  plan_waits(
    held_by(game, seat).map(basket => fruit_at(basket, game.clock)),
    hand_of(game, seat),
    18 - game.lot,
  )
}

spec fn plan_waits(baskets: [Fruit], hand: [Order], steps: Size) -> Bool {
  opaque
  if best_plan(baskets, hand, steps) returns plan {
    every move in plan.moves { move.wait > 0 }
  }
}

// Until a lot arrives, a trader can't count on it, and so follows their best plan without it. These
// are the moves that they'd make now and during this many passes.
pub fn moves_due(game: Game, seat: Seat, passes: Size = 0) -> List<Move> {
  spec held = held_by(game, seat).map(basket => fruit_at(basket, game.clock))
  spec hand = hand_of(game, seat)
  spec steps = passes + 18 - game.lot
  claim any moves: List<Move> {
    can_follow(moves, held, hand, steps)
      and earnings(moves, hand) == most_coins(held, hand, steps)
      and result == moves.filter(move => move.wait <= passes)
  }

  claim if passes == 0 { result.is_empty() == has_nothing_due(game, seat) }

  plan = best_plan(fruit_in_store(game, seat), game.hand(seat), passes + sure_steps_left(game))
  plan.moves.filter(move => move.wait <= passes)
}

// What the lot that's for sale would add to a trader's earnings, if they bought it after everyone
// had passed this many more times. Its delivery takes one more step.
pub fn lot_worth(game: Game, seat: Seat, passes: Size = 0) -> Int {
  require not game.is_over()

  claim result == worth_on_delivery(game, seat, passes, moves_due(game, seat, passes))
  claim if passes == 0 and has_nothing_due(game, seat) {
    result == worth_on_delivery(game, seat, 0, [])
  }

  // A lot never counts against a trader, and they see no value in one that none of their orders
  // could take once it has arrived.
  claim result >= 0
  claim if is_useless_on_delivery(game, seat, passes) { result == 0 }

  made = moves_due(game, seat, passes)
  hand = hand_after(game.hand(seat), made)
  kept = fruit_kept(game, seat, made, passes + 1)
  bought = game.fruit_in_lot(game.lot).map(fruit => fruit.after(passes + 1))
  steps_left = sure_steps_left(game) - 1

  spec cards = hand.map(order => order.card)
  prove bought == on_sale(game, game.clock + passes + 1)
  proof more_never_pays_less(kept, bought, cards, hand.map(order => order.filled), steps_left)
  best_plan(kept + bought, hand, steps_left).coins - best_plan(kept, hand, steps_left).coins
}

fn hand_after(hand: [Order], made: [Move]) -> List<Order> {
  require hand.size == hand_size

  claim result.map(order => order.card) == hand.map(order => order.card)
  claim result.map(order => order.filled) == filled_after(hand, made)

  var after = copy hand
  for move in made { after[move.slot].filled += 1 }
  after
}

// The fruit that these moves leave in a trader's store, as it will be after this many steps.
fn fruit_kept(game: Game, seat: Seat, made: [Move], steps: Size) -> List<Fruit> {
  spec held = held_by(game, seat)
  claim result == kept_after(held, made, game.clock + steps)

  var kept = List<Fruit>()
  for basket, fruit in fruit_in_store(game, seat) {
    invariant kept
      == range_list(0, basket)
        .filter(at => not made.any(move => move.basket == at))
        .map(at => fruit_at(held[at], game.clock + steps))

    if not made.any(move => move.basket == basket) { kept.push(fruit.after(steps)) }
  }

  kept
}

// Places each basket that the best plan would place now, and returns what they earned. It plans
// again after each, since a completed order brings a new one.
pub fn place_due_baskets(edit game: Game, seat: Seat) -> Int {
  claim has_nothing_due(game, seat)
  claim game.traders[seat].coins == (old game).traders[seat].coins + result and result >= 0
  claim only_changes(old game, game, seat)

  var earned = 0
  while moves_due(game, seat).first() is some(move) {
    invariant only_changes(old game, game, seat)

    earned += game.place(seat, game.store(seat)[move.basket], move.slot) catch refusal {
      panic("a planned move was refused: {refusal}")
    }
  }

  earned
}

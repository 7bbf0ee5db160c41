// Why `best_plan` finds the best plan. After each basket, every plan that it keeps can be followed,
// and at least one of them can still be extended to earn the most.
part of planning

// The arguments of one call of `best_plan`.
spec data Search { baskets: List<Fruit>, hand: List<Order>, steps: Int }

// What the plan earns, together with the best use of the baskets from `done` on.
spec fn Search.promise(self, plan: Plan, filled: [Size], done: Int) -> Int {
  if not (0 <= done <= @baskets.size) { return 0 }
  plan.coins + most_coins_from(@baskets[done..], @hand.map(order => order.card), filled, @steps)
}

// Whether the plan uses only the first `done` baskets, and fills and earns what it says.
spec fn Search.is_sound(self, plan: Plan, filled: [Size], done: Int) -> Bool {
  opaque
  0 <= done <= @baskets.size
    and @hand.size == 3
    and filled.size == 3
    and can_follow(plan.moves, @baskets, @hand, @steps)
    and (every move in plan.moves { move.basket < done })
    and plan.coins == earnings(plan.moves, @hand)
    and (every slot in 0..3 {
      filled[slot] == @hand[slot].filled + plan.moves.count(move => move.slot == slot)
    })
    and @promise(plan, filled, done) <= most_coins(@baskets, @hand, @steps)
}

spec fn Search.are_sound(self, best: BestPlans, done: Int) -> Bool {
  every filled, plan in best { @is_sound(plan, filled, done) }
}

spec fn Search.can_earn_most(self, best: BestPlans, done: Int) -> Bool {
  any filled, plan in best {
    @promise(plan, filled, done) >= most_coins(@baskets, @hand, @steps)
  }
}

spec fn reaches(best: BestPlans, filled: [Size], coins: Int) -> Bool {
  best.get(filled) is some(plan) and plan.coins >= coins
}

// Whether `best` does as well as this plan would, with `fruit` going to no order or to any of the
// first `slots` orders.
spec fn Search.has_tried(
  self,
  best: BestPlans,
  plan: Plan,
  filled: [Size],
  fruit: Fruit,
  slots: Int,
) -> Bool {
  reaches(best, filled, plan.coins) and every slot in 0..min(slots, min(@hand.size, filled.size)) {
    card = @hand[slot].card
    if filled[slot] < card.baskets and could_take(card, fruit, @steps) {
      reaches(
        best,
        filled.with_item_at(slot, filled[slot] + 1),
        plan.coins + card.payment(filled[slot]),
      )
    }
  }
}

proof fn stays_sound(search: Search, plan: Plan, filled: [Size], move: Move, longer: Plan) {
  require search.is_sound(plan, filled, move.basket)
  require can_follow([move], search.baskets, search.hand, search.steps)
  require filled[move.slot] < search.hand[move.slot].card.baskets
  require longer.moves == plan.moves + [move]
  require longer.coins == plan.coins + search.hand[move.slot].card.payment(filled[move.slot])

  claim search.is_sound(
    longer,
    filled.with_item_at(move.slot, filled[move.slot] + 1),
    move.basket + 1,
  )

  Search { baskets, hand, steps } = search
  prove every slot in 0..3 {
    longer.moves.count(each => each.slot == slot)
      == plan.moves.count(each => each.slot == slot) + if slot == move.slot { 1 } else { 0 }
  }

  prove can_follow(longer.moves, baskets, hand, steps)
  prove longer.coins == earnings(longer.moves, hand) by { cases move.slot }
  prove could_take(hand[move.slot].card, baskets[move.basket], steps)
  prove most_by_placing(
    baskets[move.basket..],
    hand.map(order => order.card),
    filled,
    steps,
    move.slot,
  ) <= most_coins_from(baskets[move.basket..], hand.map(order => order.card), filled, steps)
  prove baskets[move.basket..][1..] == baskets[move.basket + 1..]
}

import ./cards { Deal, deal }
import ./fixtures { dodo, game_of, green_pair, ngowe, pass, ripe_dodo, soft_single, unwanted }
import ./game { seats }
import ./placing { place_due_baskets }
import ./planning { plan_for_store }

// What seat 0's store can earn after this many passes, and then a sale to `buyer`.
fn store_after_sale(take game: Game, passes: Size, buyer: Seat) -> Int? {
  pass(edit game, passes)
  _ = game.call([buyer]) catch _ { return none }
  plan_for_store(game, 0).coins
}

// A deal in which no card that's drawn later is of any use, since a lot's worth can't foresee
// those.
fn deal_with_unwanted_draws(seed: Int) -> Deal {
  var dealt = deal(seed)
  for edit lot in dealt.lots {
    for edit fruit in lot {
      if fruit.variety == :boribo { fruit.variety = :dodo }
    }
  }

  Deal { ..dealt, orders: dealt.orders[..12] + List.filled(12, unwanted) }
}

fn check_later_worths(game: Game, seat: Seat) {
  var later = copy game
  for passes in 0..=min(4, game.rate) {
    _ = place_due_baskets(edit later, seat)
    expect lot_worth(game, seat, passes) == lot_worth(later, seat)
    _ = later.call([])
  }
}

test "a lot is valued as it will be when delivered, and not as it is now" {
  expect lot_worth(game_of([dodo(4)], [green_pair]), 0) == 8
  expect lot_worth(game_of([dodo(5)], [green_pair]), 0) == 0
}

test "waiting for a lower price changes what the lot is worth" {
  game = game_of([dodo(3), ngowe(3)])
  expect [0, 1, 2, 7].map(passes => lot_worth(game, 0, passes)) == [19, 19, 12, 4]
}

test "an order that a held basket will fill doesn't count again" {
  var game = game_of([dodo(0)], [ripe_dodo])
  for _ in 0..2 { _ = game.call([0]) }
  expect lot_worth(game, 0) == 8
  _ = game.call([0])
  expect lot_worth(game, 0) == 0 and lot_worth(game, 1) == 8
}

test "fruit that may not ripen before the game ends is worth nothing" {
  var game = game_of([dodo(2)], [ripe_dodo])
  pass(edit game, 15 * 8)
  expect lot_worth(game, 0) == 0 and lot_worth(game, 0, passes: 1) == 8
}

test "a lot's worth doesn't count on placing a basket that has been kept back" {
  green_single = OrderCard { ..green_pair, baskets: 1, bonus: 0 }
  var game = game_of([dodo(4)], [green_single, OrderCard { ..ripe_dodo, pay: 9 }, soft_single])
  _ = game.call([0])

  // The held basket is kept for the stall, so it's too ripe for the exporter when the lot arrives.
  expect place_due_baskets(edit game, 0) == 0
  expect lot_worth(game, 0) == 4
}

test "a later price's worth counts a basket as placed, if the plan places it now" {
  var game = game_of([dodo(2)], [green_pair, OrderCard { ..ripe_dodo, pay: 9 }, soft_single])
  pass(edit game, 15 * 8)
  _ = game.call([1])
  _ = game.call([0])

  // With one lot left, the held basket isn't sure to ripen, so the stall will be free for the lot.
  expect plan_for_store(game, 0).moves == [Move { basket: 0, slot: 0, wait: 0 }]
  expect lot_worth(game, 0, passes: 1) == 9
}

test "a lot's worth is what really buying it adds, over letting somebody else have it" {
  var game = Game.new(deal(each(0..10))), compared = 0
  while not game.is_over() {
    _ = place_due_baskets(edit game, 0)
    for passes in 0..=game.rate {
      var later = copy game
      pass(edit later, passes)
      if plan_for_store(later, 0).moves.any(move => move.wait == 0) { break }
      with_lot = store_after_sale(game, passes, 0) else continue
      without_lot = store_after_sale(game, passes, 1) else continue
      expect lot_worth(game, 0, passes) == with_lot - without_lot
      compared += 1
    }

    // Taking each lot free leaves fruit of many ages in the store.
    pass(edit game, 7)
    _ = game.call([0])
  }

  expect compared >= 18
}

test "the worth for a later price is the worth when it's called, if the plan is followed" (
  seed: Int,
) {
  // Nothing is placed, so the stores fill up as the plans run short of time.
  var game = Game.new(deal_with_unwanted_draws(seed))
  pass(edit game, 9 * 8)
  while not game.is_over() {
    for seat in seats { check_later_worths(game, seat) }
    buyer = game.lot % 4
    _ = game.call(if game.rate <= 5 and game.can_afford(buyer) { [buyer] } else { [] })
  }
}

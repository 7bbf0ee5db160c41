import ./cards { Lot, OrderCard, deal }
import ./fixtures {
  deck_for, dodo, game_ending_with, game_of, green_pair, ngowe, pass, ripe_dodo, soft_single,
  unwanted,
}
import ./placing { place_due_baskets }

fn first_price_bid(rival: Rival, take game: Game) -> Size? {
  while game.lot == 0 {
    if rival.bids(game) { return game.price() }
    pass(edit game, 1)
  }

  none
}

test "Amina bids sooner than Baraka" {
  game = game_of([dodo(0)], [ripe_dodo])
  expect first_price_bid(:amina, game) == 5 and first_price_bid(:baraka, game) == 4
}

test "Zawadi waits for a bargain, unless somebody else wants the lot" {
  expect first_price_bid(:zawadi, game_of([dodo(0)], [unwanted, unwanted, unwanted, ripe_dodo]))
    == 3
  expect first_price_bid(:zawadi, game_of([dodo(0)], [ripe_dodo, unwanted, unwanted, ripe_dodo]))
    == 4
}

test "Zawadi isn't hurried by somebody who wants the lot but can't pay for it" {
  (price, hurries) = each((28, false), (0, true))
  rich_order = OrderCard { ..ripe_dodo, baskets: 3, pay: 50 }
  var game = game_of(
    [dodo(0), ngowe(0), ngowe(0), ngowe(0)],
    [rich_order, unwanted, unwanted, OrderCard { ..ripe_dodo, pay: 60 }],
  )
  pass(edit game, 7 - price / 4)
  _ = game.call([0])
  expect game.traders[0].coins == 30 - price and Rival.zawadi.bids(game) == hurries
}

test "a rival goes on waiting while a step costs no more than it saves" {
  // After a step, the basket would go to the stall for a coin less, and would cost a coin less.
  hands = [green_pair, OrderCard { ..ripe_dodo, pay: 7 }, soft_single].flat_map(
    card => List.filled(4, card)
  )
  expect first_price_bid(:baraka, game_of([dodo(4)], hands)) == 3
}

test "a rival waits for the last lot, if a step saves a coin and leaves it worth as much" {
  green_dodo = OrderCard { ..green_pair, variety: :dodo, baskets: 1, bonus: 0 }
  ripe_any = OrderCard { ..ripe_dodo, variety: none, pay: 9 }
  last_boat: [Lot; 3] = [[ngowe(9)], [dodo(3), ngowe(2)], [dodo(0)]]
  var game = game_ending_with(last_boat, deck_for([[], [green_dodo, ripe_any]]))
  pass(edit game, 15 * 8)
  _ = game.call([0])
  _ = game.call([1])

  // Only one more step is sure, so Amina keeps her Dodo for the stall, and the exporter is free for
  // the lot. A plan that counted on a pass too would give it her Dodo, and see no use in waiting.
  expect place_due_baskets(edit game, 1) == 0
  expect game.price() == 7 and lot_worth(game, 1) == 8
  expect not Rival.amina.bids(game)

  pass(edit game, 1)
  _ = place_due_baskets(edit game, 1)
  expect game.price() == 6 and lot_worth(game, 1) == 8
}

test "a rival bids at the last price at which the fruit would arrive green" {
  expect first_price_bid(each(Rival.all), game_of([dodo(3)], [green_pair])) == 6
}

test "a rival doesn't take fruit that they have no order for, even free" {
  expect first_price_bid(each(Rival.all), game_of([dodo(5)], [green_pair])) is none
}

test "a rival with too few coins passes, however good the lot" {
  var game =
    game_of([dodo(0), dodo(0), dodo(0)], [OrderCard { ..soft_single, baskets: 3, pay: 50 }])
  _ = game.call([1])
  expect game.traders[1].coins == 9 and lot_worth(game, 1) > 100
  expect not Rival.amina.bids(game) and Rival.baraka.bids(game)
}

test "a rival swaps for a gain of 7, but not for 6" {
  (pay, swap): (Size, Swap?) = each((7, none), (8, Swap { at: 2, slot: 0, gain: 7 }))
  game = game_of([dodo(0)], List.filled(14, unwanted) + [OrderCard { ..ripe_dodo, pay }])
  expect chosen_swap(game, each(Rival.all).seat) == swap
}

test "every rival wins some games, and so does a player who bids with care" {
  var wins = [0; 4]
  for seed in 0..60 {
    var game = Game.new(deal(seed))
    while not game.is_over() {
      var calls = bidders(game)
      if game.can_afford(0) and leaves_margin(game.price(), lot_worth(game, 0), 15) {
        calls.push(0)
      }

      _ = game.call(calls)
      for seat in seats { _ = place_due_baskets(edit game, seat) }
    }

    for seat in game.richest() { wins[seat] += 1 }
  }

  expect wins.all(count => count >= 6)
}

import ./fixtures { dodo, game_of, green_pair, pass, ripe_dodo, soft_single }

test "a basket is kept back for an order that pays more" {
  var game = game_of([dodo(3)], [green_pair, OrderCard { ..ripe_dodo, pay: 9 }, soft_single])
  _ = game.call([0])
  expect place_due_baskets(edit game, 0) == 0
  expect plan_for_store(game, 0).moves == [Move { basket: 0, slot: 1, wait: 2 }]
  pass(edit game, 2)
  expect place_due_baskets(edit game, 0) == 9
}

test "a new order is filled at once from what's left" {
  var game = game_of([dodo(7), dodo(7), dodo(7), dodo(7)], [ripe_dodo])
  _ = game.call([0])
  expect place_due_baskets(edit game, 0) == 32
}

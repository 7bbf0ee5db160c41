import ./fixtures { dodo, game_of, ngowe, pass }

test "when everyone passes, the price falls a step and the fruit ripens a step" {
  var game = game_of([dodo(2), ngowe(9)])
  expect game.price() == 14
  expect game.call([]) == :price_fell
  expect game.price() == 12 and game.fruit_in_lot(0) == [dodo(3), ngowe(10)]
}

test "the buyer pays the price, and the lot arrives a step riper" {
  var game = game_of([dodo(2), ngowe(9)])
  pass(edit game, 2)
  expect game.call([2]) == :sold(2, 10)
  expect game.traders.map(trader => trader.coins) == [30, 30, 20, 30]
  expect game.store(2).map(id => game.fruit(id)) == [dodo(5), ngowe(12)]
  expect game.fruit_in_lot(0).is_empty() and game.lot == 1 and game.price() == 14
}

test "fruit that's stored, for sale or waiting ages alike" {
  var game = game_of([dodo(0)])
  _ = game.call([0])
  pass(edit game, 3)
  expect game.store(0).map(id => game.fruit(id)) == [dodo(4)]
  expect game.fruit_in_lot(1) == [dodo(4)] and game.fruit_in_lot(2) == [dodo(4)]
}

test "rotten fruit leaves the store" {
  var game = game_of([dodo(14)])
  _ = game.call([0])
  pass(edit game, 1)
  expect game.store(0).size == 1
  pass(edit game, 1)
  expect game.store(0).is_empty()
}

test "a trader can bid all their coins, but not one more" {
  var game = game_of([dodo(0), dodo(0)])
  _ = game.call([1])
  _ = game.call([1])
  pass(edit game, 5)
  before = game
  expect game.price() == 4 and game.traders[1].coins == 2
  expect game.call([0, 1]) fails :too_few_coins
  expect game == before

  pass(edit game, 1)
  expect game.call([1]) == :sold(1, 2) and game.traders[1].coins == 0
}

test "a tie goes to the bidder who has waited longest since buying" {
  var game = game_of([dodo(0)])
  expect game.call([3, 1]) == :sold(1, 7)
  expect game.call([0, 1, 2, 3]) == :sold(0, 7)
  expect game.queue() == [2, 3, 1, 0]
  expect game.call([0, 1]) == :sold(1, 7)
}

test "a lot falls to nothing, and then goes unsold" {
  var game = game_of([dodo(0)])
  pass(edit game, 7)
  expect game.price() == 0
  expect game.call([]) == :unsold and game.lot == 1
}

test "the next boat unloads when the quay is clear" {
  var game = game_of([dodo(1)])
  _ = game.call([0])
  _ = game.call([1])
  expect game.fruit_in_lot(3).is_empty()
  _ = game.call([2])
  expect game.fruit_in_lot(each(3, 4, 5)) == [dodo(1)]
}

test "there's no bidding after the last boat" {
  var game = game_of([dodo(0)])
  pass(edit game, 21 * 8 - 1)
  expect not game.is_over()
  pass(edit game, 1)
  expect game.is_over()
  expect game.call([]) fails :auction_over
}

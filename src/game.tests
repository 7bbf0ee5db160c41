import ./cards { Lot, deal }
import ./fixtures { dodo, game_of, green_pair, ngowe, pass, ripe_dodo, soft_single }

test "when everyone passes, the price falls a step and the fruit ripens a step" {
  var game = game_of([dodo(2), ngowe(9)])
  expect game.price() == 14
  expect game.call([]) == :price_fell
  expect game.price() == 12 and game.fruit_in_lot(0) == [dodo(3), ngowe(10)]
}

test "the buyer pays the price, and the lot arrives a step riper" {
  var game = game_of([dodo(2), ngowe(9)])
  pass(edit game, 2)
  expect game.call([2]) == :sold(2, 10)
  expect game.traders.map(trader => trader.coins) == [30, 30, 20, 30]
  expect game.store(2).map(id => game.fruit(id)) == [dodo(5), ngowe(12)]
  expect game.fruit_in_lot(0).is_empty() and game.lot == 1 and game.price() == 14
}

test "fruit that's stored, for sale or waiting ages alike" {
  var game = game_of([dodo(0)])
  _ = game.call([0])
  pass(edit game, 3)
  expect game.store(0).map(id => game.fruit(id)) == [dodo(4)]
  expect game.fruit_in_lot(1) == [dodo(4)] and game.fruit_in_lot(2) == [dodo(4)]
}

test "rotten fruit leaves the store" {
  var game = game_of([dodo(11)])
  _ = game.call([0])
  pass(edit game, 1)
  expect game.store(0).size == 1
  pass(edit game, 1)
  expect game.store(0).is_empty()
}

test "a trader can bid all their coins, but not one more" {
  var game = game_of([dodo(0), dodo(0)])
  _ = game.call([1])
  _ = game.call([1])
  pass(edit game, 5)
  before = game
  expect game.price() == 4 and game.traders[1].coins == 2
  expect game.call([0, 1]) fails :too_few_coins
  expect game == before

  pass(edit game, 1)
  expect game.call([1]) == :sold(1, 2) and game.traders[1].coins == 0
}

test "a tie goes to the bidder who has waited longest since buying" {
  var game = game_of([dodo(0)])
  expect game.call([3, 1]) == :sold(1, 7)
  expect game.call([0, 1, 2, 3]) == :sold(0, 7)
  expect game.queue() == [2, 3, 1, 0]
  expect game.call([0, 1]) == :sold(1, 7)
}

test "a lot falls to nothing, and then goes unsold" {
  var game = game_of([dodo(0)])
  pass(edit game, 7)
  expect game.price() == 0
  expect game.call([]) == :unsold and game.lot == 1
}

test "the next boat unloads when the quay is clear" {
  var game = game_of([dodo(1)])
  _ = game.call([0])
  _ = game.call([1])
  expect game.fruit_in_lot(3).is_empty()
  _ = game.call([2])
  expect game.fruit_in_lot(each(3, 4, 5)) == [dodo(1)]
}

test "there's no bidding after the last boat" {
  var game = game_of([dodo(0)])
  pass(edit game, 18 * 8 - 1)
  expect not game.is_over()
  pass(edit game, 1)
  expect game.is_over()
  expect game.call([]) fails :auction_over
}

test "each basket is paid for, and the last brings the bonus and a new order" {
  var game = game_of([dodo(0), ngowe(0)])
  _ = game.call([0])
  expect game.hand(0).map(order => order.card) == [green_pair, ripe_dodo, soft_single]
  expect game.place(0, 0, 0) == 8 and game.hand(0)[0].filled == 1
  expect game.place(0, 1, 0) == 11 and game.hand(0)[0].filled == 0
  expect game.traders[0].coins == 30 - 14 + 19 and game.store(0).is_empty()
}

// A deck in which each card is known by its pay.
fn numbered(size: Size, card: OrderCard = ripe_dodo) -> List<OrderCard> {
  List.filled_by(size, id => OrderCard { ..card, pay: 100 + id })
}

fn board_pay(game: Game) -> List<Int> { game.board[..].map(id => game.orders[id].card.pay) }

test "the board is dealt after the hands, and laid again as each later boat's first lot opens" {
  var game = game_of([dodo(0)], numbered(45))
  for lot in 0..18 {
    game.open_lot()
    top = 112 + lot / 3 * 3
    expect board_pay(game) == [top, top + 1, top + 2]
    pass(edit game, 8)
    expect board_pay(game) == [top, top + 1, top + 2]
  }
}

test "a complete order is replaced by the next card, and the deck starts again when it runs out" {
  // The hands and the board take fifteen cards, which leaves two.
  var game = game_of([dodo(6), dodo(6), dodo(6), dodo(6)], numbered(17))
  _ = game.call([0])
  var drawn = List<Int>()
  for id in 0..4 {
    _ = game.place(0, id, 1)
    drawn.push(game.hand(0)[1].card.pay)
  }

  expect drawn == [115, 116, 100, 101]
  expect game.hand(0).map(order => order.card.pay) == [100, 101, 108]
}

test "a swap costs a coin, and the deck's next card fills the gap on the board" {
  var game = game_of([dodo(0)], numbered(45))
  game.swap(2, 1, 0)
  expect game.hand(2).map(order => order.card.pay) == [113, 106, 110]
  expect board_pay(game) == [112, 115, 114]
  expect game.traders.map(trader => trader.coins) == [30, 30, 29, 30]
  expect game.clock == 0 and game.price() == 7 and game.queue() == [0, 1, 2, 3]
}

test "a partly filled order that's given up keeps its baskets, and never pays its bonus" {
  var game = game_of([dodo(0), dodo(0)], [green_pair])
  _ = game.call([0])
  _ = game.place(0, 0, 0)
  game.swap(0, 0, 0)
  expect game.hand(0)[0].filled == 0 and game.store(0) == [1]
  expect game.place(0, 0, 0) fails :not_in_store
  expect game.place(0, 1, 0) == 8 and game.traders[0].coins == 30 - 14 + 8 - 1 + 8
}

test "each trader has one swap until the next boat's first lot opens, and can't save it up" {
  var game = game_of([dodo(0)])
  game.swap(0, 0, 0)
  pass(edit game, 3 * 8)
  before = game
  expect game.swap(0, 1, 1) fails :already_swapped
  expect game == before

  game.open_lot()
  for seat in seats {
    game.swap(seat, 0, 0)
    game.open_lot()
    expect game.swap(seat, 0, 0) fails :already_swapped
  }
}

test "a trader can swap with their last coin, but not without one" {
  var game = game_of([dodo(0), dodo(0), dodo(0), dodo(0)])
  _ = game.call([1])
  for coins_left in [1, 0] {
    game.swap(1, 0, 0)
    expect game.traders[1].coins == coins_left
    pass(edit game, 3 * 8)
    game.open_lot()
  }

  before = game
  expect game.swap(1, 0, 0) fails :no_coin
  expect game == before
}

test "there's no swapping after the last lot" {
  var game = game_of([dodo(0)])
  pass(edit game, 18 * 8 - 1)
  game.swap(0, 0, 0)
  pass(edit game, 1)
  expect game.swap(1, 0, 0) fails :auction_over
}

test "a basket can't be placed twice" {
  var game = game_of([dodo(0)], [green_pair])
  _ = game.call([0])
  _ = game.place(0, 0, 0)
  expect game.place(0, 0, each(0, 1)) fails :not_in_store
}

test "a basket that's another trader's, unsold or still at sea can't be placed" {
  var game = game_of([dodo(0)], [green_pair])
  _ = game.call([1])
  expect game.place(0, each(0, 1, 99), 0) fails :not_in_store
}

// The first trader has bought these baskets, and placed the first with an order for two.
fn after_placing(lot: Lot) -> Game {
  var game = game_of(lot, [green_pair])
  _ = game.call([0])
  _ = game.place(0, 0, 0)
  game
}

test "a basket that's taken back is as if it had been kept, and can be placed again" {
  var game = after_placing([dodo(0), ngowe(0)]), kept = game_of([dodo(0), ngowe(0)], [green_pair])
  _ = kept.call([0])
  passes = each(0, 4)
  pass(edit game, passes)
  pass(edit kept, passes)
  expect game.take_back(0, 0) == 8 and game == kept
  expect game.take_back(0, 0) fails :not_in_hand
  expect game.place(0, 0, 1) == 8
}

test "a basket can't be taken back from another trader's order, a store or a lot" {
  var game = after_placing([dodo(0), ngowe(0)])
  (seat, id) = each((1, 0), (0, 1), (0, 2))
  expect game.take_back(seat, id) fails :not_in_hand
}

test "a basket can't be taken back from an order that was completed or swapped" {
  var game = after_placing([dodo(0), ngowe(0)])
  if each(false, true) { game.swap(0, 0, 0) } else { _ = game.place(0, 1, 0) }
  before = game
  expect game.take_back(0, 0) fails :not_in_hand
  expect game == before
}

test "a basket can be taken back until it would be rotten" {
  var game = after_placing([dodo(0)])
  pass(edit game, 12)
  expect game.may_take_back(0, 0)
  pass(edit game, 1)
  expect game.take_back(0, 0) fails :rotten
}

test "a trader can repay with their last coins, but can't go into debt" {
  var game = after_placing([dodo(0), dodo(0), dodo(0)])
  pass(edit game, 4)
  expect game.call([0]) == :sold(0, 9) and game.traders[0].coins == 8

  var poorer = copy game
  poorer.swap(0, 0, 1)
  expect poorer.take_back(0, 0) fails :cannot_repay(8)
  expect game.take_back(0, 0) == 8 and game.traders[0].coins == 0
}

test "a green basket can be kept until it's ripe" {
  var game = game_of([dodo(4), ngowe(4)])
  _ = game.call([0])
  expect game.place(0, 0, 1) fails :not_wanted
  pass(edit game, 1)
  expect game.place(0, 1, each(0, 1, 2)) fails :not_wanted
  expect game.place(0, 0, 1) == 8
}

test "the last lot can still be placed, and can decide the winner" {
  var game = game_of([dodo(0)], [OrderCard { ..soft_single, pay: 5 }])
  pass(edit game, 15 * 8)
  _ = game.call([0])
  pass(edit game, 8 + 3)
  _ = game.call([3])
  expect game.is_over() and game.richest() == [1, 2]
  expect game.place(3, 17, 0) == 5 and game.richest() == [3]
}

test "in any game, the lots are the ones dealt, and ties follow the queue that's shown" (
  seed: Int,
  calls: List<[Bool; 4]>,
) {
  dealt = deal(seed)
  var game = Game.new(dealt), landed_at = 0
  while not game.is_over() {
    on_sale = dealt.lots[game.lot].map(fruit => fruit.after(game.clock - landed_at))
    expect game.fruit_in_lot(game.lot) == on_sale and game.price() == game.rate * on_sale.size

    wishes = calls.get(game.clock) else [false; 4]
    bidders = seats.filter(seat => wishes[seat] and game.can_afford(seat))
    first_in_queue = game.queue().filter(seat => bidders.has(seat)).first()
    outcome = game.call(bidders)
    if first_in_queue is some(first) { expect outcome is :sold(buyer, _) and buyer == first }
    if outcome != :price_fell and game.lot % 3 == 0 { landed_at = game.clock }
  }
}

import ./actions { Action, act }
import ./cards { Lot, OrderCard, deal }
import ./fixtures {
  deck_for, dodo, game_ending_with, game_of, green_pair, ngowe, one_of_each, ripe_dodo, unwanted,
}
import ./gains { Swap, best_swap, swap_gains }
import ./game { Rate, seats, starting_coins }
import ./news { name_of }
import ./planning { plan_for_store }
import ./worth { lot_worth }

// The player holds an order of each kind, and neither the rivals nor the boards want anything.
fn alone_with(lot: Lot) -> Sitting { Sitting.new(game_of(lot, deck_for([one_of_each]))) }

test "a pass lowers the price" {
  var sitting = alone_with([dodo(0)])
  sitting.pass()
  expect sitting.news == "Everyone passes. The price falls to 6, and the fruit ripens."
}

test "a second bid doesn't buy the next lot" {
  var sitting = alone_with([dodo(0)])
  sitting.bid()
  sitting.bid()
  sitting.pass()
  expect sitting.phase
    == :after_lot(Hammer { outcome: :sold(0, 7), bidders: [0], fruit: [dodo(1)] })
  expect sitting.game.clock == 1
  sitting.go_on()
  expect sitting.phase == :bidding
}

test "the board stays through the pause after a boat's third lot, and going on lays a new one" {
  var sitting = alone_with([dodo(0)])
  for _ in 0..3 {
    sitting.go_on()
    sitting.bid()
  }

  expect sitting.game.board == [12, 13, 14]
  sitting.go_on()
  expect sitting.game.board == [15, 16, 17]
}

test "a bid that the player can't cover costs no turn" {
  var sitting = alone_with([dodo(0), dodo(0), dodo(0)])
  sitting.bid()
  sitting.go_on()
  sitting.bid()
  expect sitting.news == "You can't bid 21 with only 9." and sitting.game.clock == 1
}

test "a rival who buys a lot places it at once" {
  var sitting = Sitting.new(game_of([dodo(4), dodo(4)], [green_pair]))
  sitting.pass()
  expect sitting.phase is :after_lot(hammer) and hammer.outcome == :sold(1, 14)
  expect sitting.news == "Amina earns 19."
}

test "the news names the rival who earned" {
  rival = each(Rival.all)
  var orders = List.filled(20, unwanted)
  orders[rival.seat] = green_pair
  var sitting = Sitting.new(game_of([dodo(4), dodo(4)], orders))
  sitting.pass()
  expect sitting.news == "{rival.title} earns 19."
}

test "a rival places a basket that ripens during a round of passes" {
  // Only Amina wants anything, and it's one Dodo.
  var sitting = Sitting.new(game_of([dodo(0)], [unwanted, ripe_dodo] + List.filled(20, unwanted)))
  for _ in 0..3 { sitting.pass() }
  expect sitting.phase is :after_lot(hammer) and hammer.outcome == :sold(1, 5)

  sitting.go_on()
  for _ in 0..2 { sitting.pass() }
  expect sitting.game.traders[1].coins == 25
  sitting.pass()
  expect sitting.phase == :bidding and sitting.news.ends_with("ripens. Amina earns 8.")
  expect sitting.game.traders[1].coins == 33
}

test "the player places the selected basket, or is told why not" {
  var sitting = alone_with([ngowe(6), dodo(6)])
  sitting.place_selected(0)
  expect sitting.news == "You have no basket to place."
  sitting.bid()
  expect sitting.selected == 1
  sitting.place_selected(0)
  expect sitting.news == "That exporter only takes green mangoes."
  sitting.place_selected(1)
  expect sitting.news == "The stall pays you 8. That order is complete, and you draw another."
  expect sitting.selected == 0 and sitting.game.store(player) == [0]
}

test "the player hears of the bonus and the new card only with an order's last basket" {
  var sitting = alone_with([ngowe(0), ngowe(0)])
  sitting.bid()
  sitting.place_selected(0)
  expect sitting.news == "The exporter pays you 8."
  sitting.place_selected(0)
  expect sitting.news == "The exporter pays you 11. That order is complete, and you draw another."
}

test "the player can place everything that's due" {
  var sitting = alone_with([ngowe(0), ngowe(0), ngowe(6)])
  sitting.bid()
  sitting.place_all()
  expect sitting.news == "You place 2 baskets and earn 19."
  sitting.place_all()
  expect sitting.news == "No basket is best placed now."
}

test "the player's swap places nothing, and selects a basket that the new order would take" {
  var sitting = Sitting.new(game_of([ngowe(6), dodo(6)], List.filled(12, unwanted) + [ripe_dodo]))
  sitting.bid()
  expect sitting.swap(0, 2) and sitting.news == "You pay 1 coin and swap order 3."
  expect sitting.game.store(player).size == 2 and sitting.selected == 1
}

test "a basket that's taken back is selected, though an earlier one would be of use" {
  var sitting = alone_with([ngowe(0), dodo(0), ngowe(0)])
  sitting.bid()
  before = sitting.game
  act(edit sitting, :choose(1))
  sitting.place_selected(0)
  sitting.take_back()
  expect sitting.news == "You take back the basket, and repay 8."
  expect sitting.game == before and sitting.selected == 1
}

test "what places nothing and opens no lot leaves the chance to take back" {
  var sitting = alone_with([ngowe(0), ngowe(6)])
  sitting.bid()
  sitting.go_on()
  sitting.place_selected(0)
  act(edit sitting, each(Action.bid, :pass, :go_on, :place_all, :place(1), :swap(0, 1)))
  expect sitting.can_take_back()
  sitting.take_back()
  expect sitting.game.store(player)[..2] == [0, 1]
}

test "a placing that completes an order doesn't leave the one before it to take back" {
  var sitting = alone_with([ngowe(0), dodo(6)])
  sitting.bid()
  sitting.place_selected(0)
  sitting.place_selected(1)
  before = sitting.game
  for _ in 0..2 {
    sitting.take_back()
    expect sitting.news.ends_with("its order has left your hand.") and sitting.game == before
  }
}

test "a player who has bid with a basket's pay can't take it back, and the bid stands" {
  var sitting = alone_with([ngowe(0), ngowe(0), ngowe(0)])
  sitting.bid()
  sitting.go_on()
  sitting.place_selected(0)
  for _ in 0..2 { sitting.pass() }
  sitting.bid()
  before = sitting.game
  expect not sitting.can_take_back()
  sitting.take_back()
  expect sitting.news == "You can't repay 8 with only 2." and sitting.game == before
}

test "the player hears when their fruit rots" {
  rotting = each(1, 2)
  var sitting = alone_with(List.filled(rotting, ngowe(12)) + [ngowe(11)])
  sitting.bid()
  sitting.go_on()
  sitting.pass()
  expect sitting.news.ends_with(" {rotting} of your baskets rotted.")
}

test "the last lot can be placed until the player ends the game, which places it all" {
  var sitting = alone_with([ngowe(0)])
  while sitting.game.lot < 15 {
    sitting.pass()
    sitting.go_on()
  }

  for _ in 0..3 {
    sitting.go_on()
    sitting.bid()
  }

  expect sitting.game.is_over() and sitting.game.traders[player].coins == 9
  (action, earned) = each((Action.place_all, 27), (Action.place(0), 8))
  has_ended = each(false, true)
  act(edit sitting, :choose(2))
  if has_ended { sitting.go_on() }
  act(edit sitting, action)
  expect sitting.game.traders[player].coins == 9 + if has_ended { 27 } else { earned }
  expect (sitting.news == "Your last 3 baskets were placed, and earned 27.") == has_ended
}

test "whatever the player does, the game can be played to a result that then stands" (
  seed: Int,
  actions: List<Action>,
) {
  var sitting = Sitting.new(Game.new(deal(seed)))
  for action in actions { act(edit sitting, action) }
  for _ in 0..18 * 8 {
    sitting.pass()
    sitting.go_on()
  }

  expect sitting.phase == :finished
  result = sitting.game
  for action in actions { act(edit sitting, action) }
  expect sitting.game == result
}

// Plays until the last lot has gone. At each lot, the player passes as often as `passes` says, and
// then bids as soon as they can pay. They never place what the last lot brings.
fn play_to_last_lot(start: Game, passes: [Rate; 18], places_earlier: Bool) -> Sitting {
  var sitting = Sitting.new(start)
  while not sitting.game.is_over() {
    if places_earlier { sitting.place_all() }
    sitting.go_on()
    game = sitting.game
    if game.rate <= 7 - passes[game.lot] and game.can_afford(player) {
      sitting.bid()
    } else {
      sitting.pass()
    }
  }

  sitting
}

test "at the results nobody holds a basket that's wanted, whether or not the player placed first" (
  seed: Int,
  passes: [Rate; 18],
  places_earlier: Bool,
) {
  check_ending(play_to_last_lot(Game.new(deal(seed)), passes, places_earlier))
}

test "a last basket is counted though its twin was placed with the same order" {
  twin = ngowe(0)
  var sitting = Sitting.new(game_ending_with([[dodo(12)], [twin], [twin]], deck_for([one_of_each])))
  while sitting.game.lot < 15 {
    pass_lot(edit sitting)
    sitting.go_on()
  }

  for action in [Action.bid, :go_on, :bid, :place_all, :go_on, :bid] { act(edit sitting, action) }

  check_ending(sitting)
  sitting.go_on()
  expect sitting.news == "Your last basket was placed, and earned 11."
  expect sitting.game.baskets[16] == sitting.game.baskets[17]
}

fn check_ending(before: Sitting) {
  var hasty = copy before, careful = copy before
  hasty.go_on()
  game = hasty.game
  for seat in seats {
    for fruit in game.store(seat).map(id => game.fruit(id)) {
      expect not game.hand(seat).any(order => order.card.accepts(fruit.variety, fruit.age))
    }
  }

  careful.place_all()
  expect game == careful.game
  careful.go_on()
  expect game == careful.game and careful.news == ""

  placed = game.orders.sum(order => order.filled) - before.game.orders.sum(order => order.filled)
  earned = game.traders[player].coins - before.game.traders[player].coins
  expect hasty.news == match placed {
    0 => ""
    1 => "Your last basket was placed, and earned {earned}."
    else => "Your last {placed} baskets were placed, and earned {earned}."
  }
}

fn prospects(game: Game, seat: Seat) -> Int {
  game.traders[seat].coins + plan_for_store(game, seat).coins
}

test "a rival collects all that they valued a lot at, however the player bids" (
  seed: Int,
  player_bids: List<Bool>,
) {
  check_rivals_collect(Game.new(deal(seed)), player_bids)
}

test "a rival doesn't pay for a lot as if a basket that they've kept back could still be placed" {
  green_single = OrderCard { ..green_pair, baskets: 1, pay: 11, bonus: 0 }
  aminas: List<OrderCard> = [green_single, OrderCard { ..ripe_dodo, pay: 12 }]
  start = game_of([dodo(4)], deck_for([[], aminas]))

  // Amina buys a green Dodo, and keeps it for the stall.
  var sitting = Sitting.new(start)
  sitting.pass()
  expect sitting.game.store(1) == [0]

  // When the next one arrives, both will be too ripe for the exporter, so it's of no use to her.
  sitting.go_on()
  sitting.pass()
  expect sitting.phase == :bidding
  check_rivals_collect(start, [])
}

fn check_rivals_collect(start: Game, player_bids: [Bool]) {
  var sitting = Sitting.new(start), spent_on_swaps = [0; 4]
  while sitting.phase is :bidding {
    game = sitting.game
    var expected = seats.map(seat => prospects(game, seat))
    if player_bids.get(game.clock) == true and game.can_afford(player) {
      sitting.bid()
    } else {
      sitting.pass()
    }

    if sitting.phase is :after_lot(hammer) and hammer.outcome is :sold(buyer, price) {
      expected[buyer] += lot_worth(game, buyer) - price
    }

    sitting.place_all()
    for rival in Rival.all {
      expect prospects(sitting.game, rival.seat) >= expected[rival.seat]
    }

    // A swap costs a coin and what the old order would have paid, for a lot that may go elsewhere.
    paused = sitting.game
    sitting.go_on()
    for seat in seats {
      if sitting.game.traders[seat].swapped_for == paused.traders[seat].swapped_for { continue }
      spent_on_swaps[seat] += max(prospects(paused, seat) - prospects(sitting.game, seat), 0)
    }
  }

  expect sitting.phase == :finished
  for rival in Rival.all {
    expect sitting.game.traders[rival.seat].coins >= starting_coins - spent_on_swaps[rival.seat]
  }
}

// A plain model of the rivals' turns at the board, which really makes each swap to find its gain.
// It returns the news.
fn model_swaps(edit game: Game) -> Text {
  var news = List<Text>()
  for seat in seats[1..].sorted_by(seat => game.traders[seat].last_bought_at) {
    var to_beat = prospects(game, seat) + lot_worth(game, seat) + 6, best: Game? = none
    for at in 0..3 {
      for slot in 0..3 {
        var tried = copy game
        tried.swap(seat, at, slot) catch _ { continue }
        sum = prospects(tried, seat) + lot_worth(tried, seat)
        if sum > to_beat { (to_beat, best) = (sum, tried) }
      }
    }

    game = best else continue
    earned = place_due_baskets(edit game, seat)
    ending = if earned == 0 { "." } else { " and earns {earned}." }
    news.push("{name_of(seat)} swaps an order{ending}")
  }

  news.join(" ")
}

test "the rivals swap just as a lot opens, and as the plain model does" (
  seed: Int,
  player_bids: List<Bool>,
) {
  var sitting = Sitting.new(Game.new(deal(seed)))
  loop {
    board = sitting.game.board
    if player_bids.get(sitting.game.clock) == true { sitting.bid() }
    sitting.pass()
    expect sitting.game.board == board
    if sitting.game.is_over() { break }
    if sitting.phase is :bidding { continue }

    var model = copy sitting.game
    model.open_lot()
    news = model_swaps(edit model)
    sitting.go_on()
    expect sitting.game == model and sitting.news == news
  }
}

fn pass_lot(edit sitting: Sitting) {
  while sitting.phase is :bidding { sitting.pass() }
}

fn card_text(card: OrderCard) -> Text {
  "{card.customer.wants.name} {card.variety?.title else "any"} {card.baskets}"
}

fn board_text(game: Game) -> Text {
  game.board[..].map(id => card_text(game.orders[id].card)).join(", ")
}

fn purses(game: Game) -> List<Int> { game.traders.map(trader => trader.coins) }

test "in deal 5, Baraka swaps first, and Amina takes the card that fills the gap" {
  var sitting = Sitting.new(Game.new(deal(5)))
  pass_lot(edit sitting)
  expect sitting.phase is :after_lot(hammer) and hammer.outcome == :sold(1, 12)
  expect sitting.game.traders[1].coins == 37

  var by_hand = copy sitting.game
  expect best_swap(by_hand, 2) == Swap { at: 1, slot: 0, gain: 7 }
  by_hand.swap(2, 1, 0)
  gains = swap_gains(by_hand, 1)
  expect [gains[1][0], gains[2][0], gains[1][2]] == [14, 14, 14]

  sitting.go_on()
  game = sitting.game
  expect sitting.news == "Baraka swaps an order. Amina swaps an order and earns 6."
  expect card_text(game.hand(2)[0].card) == "ripe Boribo 1"
  expect card_text(game.hand(1)[0].card) == "ripe any 2"
  expect purses(game) == [30, 42, 29, 30]
  expect board_text(game) == "ripe Ngowe 2, soft Ngowe 3, ripe any 2"
}

test "in deal 7, each rival swaps five times if the player only passes" {
  var sitting = Sitting.new(Game.new(deal(7))), news = ""
  for _ in 0..18 {
    pass_lot(edit sitting)
    sitting.go_on()
    news.add(sitting.news)
  }

  expect Rival.all.all(rival => news.count("{rival.title} swaps") == 5)
  expect sitting.phase == :finished and purses(sitting.game) == [30, 59, 66, 84]
}

test "in deal 7, two coins pay for two boats' swaps, and the third is refused" {
  (at, slot) = (each(0..3), each(0..3))
  var sitting = Sitting.new(Game.new(deal(7)))
  sitting.bid()
  for coins_left in [1, 0] {
    expect sitting.swap(at, slot) and sitting.game.traders[player].coins == coins_left
    expect not sitting.swap(at, slot) and sitting.news == "You've already used this boat's swap."
    for _ in 0..3 {
      pass_lot(edit sitting)
      sitting.go_on()
    }
  }

  before = sitting.game
  expect before.lot == 6 and not sitting.swap(at, slot)
  expect sitting.news == "A swap costs 1 coin, and you have none." and sitting.game == before
}

// This counts the boats by the lots that have opened, and knows a swap by an order that leaves a
// hand before it's complete.
test "whatever the player does, nobody swaps twice for one boat or into debt" (
  seed: Int,
  turns: [(Size, Action, Size, Action); 40],
) {
  var sitting = Sitting.new(Game.new(deal(seed))), lots_opened = 1, swaps = Set<(Int, Seat)>()
  for (row, first, later_row, second) in turns {
    for action in [:choose(row), first, :pass, :pass, :choose(later_row), second, :pass, :go_on] {
      before = sitting
      act(edit sitting, action)
      if before.phase is :after_lot(_) and sitting.phase is :bidding { lots_opened += 1 }
      for seat in seats {
        trader = sitting.game.traders[seat]
        expect trader.coins >= 0
        for id in before.game.traders[seat].hand {
          order = sitting.game.orders[id]
          if trader.hand.has(id) or order.filled == order.card.baskets { continue }
          swap = ((lots_opened - 1) / 3, seat)
          expect not swaps.has(swap)
          swaps.add(swap)
        }
      }
    }
  }
}

// What a plain model of taking back remembers of a placing.
data Placing { id: Size, slot: Slot, order: Size, paid: Int }

// Takes back on a copy, and compares that with what the rules in README.md say of this placing.
fn check_taking_back(before: Sitting, latest: Placing?) {
  var after = copy before
  after.take_back()
  (was, game) = (before.game, after.game)
  expect before.can_take_back() == (game != was)

  Placing { id, slot, order, paid } = latest else {
    expect game == was and after.news == "There's nothing to take back."
    return
  }

  coins = was.traders[player].coins
  refusal = if was.traders[player].hand[slot] != order {
    "left your hand."
  } else if was.age(id) >= 14 {
    "rotten by now."
  } else if coins < paid {
    "You can't repay {paid} with only {coins}."
  } else {
    ""
  }

  if not refusal.is_empty() {
    expect after.news.ends_with(refusal) and after == Sitting { ..before, news: after.news }
    return
  }

  var baskets = copy was.baskets, orders = copy was.orders, traders = was.traders
  baskets[id].place = :in_store(player)
  orders[order].filled -= 1
  traders[player].coins -= paid
  expect game.baskets == baskets and game.orders == orders and game.traders == traders
  expect (game.clock, game.lot, game.rate, game.board) == (was.clock, was.lot, was.rate, was.board)
  expect after.phase == before.phase and after.selected == id
}

test "whatever the player does, taking back goes as the plain model says" (
  seed: Int,
  turns: [(Slot, Size, Action, Size, Action); 30],
) {
  var sitting = Sitting.new(Game.new(deal(seed))), latest: Placing? = none
  for (slot, row, first, later_row, second) in turns {
    buying: List<Action> = [:pass, :bid, :choose(0), :place(slot), :choose(row), first]
    going_on: List<Action> = [:go_on, :choose(1), :place(slot), :choose(later_row), second]
    for action in buying + going_on {
      before = sitting
      act(edit sitting, action)
      if sitting.phase is :finished { return }

      (was, game) = (before.game, sitting.game)
      match action {
        :place(with_slot) if game != was => {
          latest = Placing {
            id: before.selected else panic("a basket was placed, but none was selected"),
            slot: with_slot,
            order: was.traders[player].hand[with_slot],
            paid: game.traders[player].coins - was.traders[player].coins,
          }
        }
        :place_all | :take_back if game != was => latest = none
        :go_on if before.phase is :after_lot(_) => latest = none
        else => {}
      }

      check_taking_back(sitting, latest)
    }
  }
}

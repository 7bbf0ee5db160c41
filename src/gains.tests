import ./cards { Lot, OrderCard, deal }
import ./fixtures { dodo, game_of, green_pair, ngowe, pass, ripe_dodo, soft_single, unwanted }
import ./placing { place_due_baskets }

// Seat 0 holds `hand`, and these cards are on the board.
fn game_with_board(lot: Lot, hand: [OrderCard; 3], board: [OrderCard; 3]) -> Game {
  game_of(lot, hand[..].flat_map(card => List.filled(4, card)) + board[..])
}

fn advice_and_worth(game: Game) -> Int { plan_for_store(game, 0).coins + lot_worth(game, 0) }

test "a swap's gain counts the lot, what the old order would have paid for it, and the coin" {
  hand = [unwanted, soft_single, unwanted]
  game = game_with_board([dodo(0), ngowe(0)], hand, [green_pair, ripe_dodo, unwanted])
  expect swap_gains(game, 0) == [[14, 14, 14], [7, 3, 7], [-1, -5, -1]]
}

test "a swap's gain counts held baskets, and a lot that the trader can't afford" {
  lot = [dodo(0), dodo(0), dodo(0)]
  triple = OrderCard { ..green_pair, baskets: 3, bonus: 6 }
  var game = game_with_board(lot, [triple, unwanted, unwanted], [triple; 3])
  _ = game.call([0])
  expect not game.can_afford(0) and swap_gains(game, 0) == [[-1, 29, 29]; 3]
}

test "of swaps that gain the same, the best has the lowest board number and then order number" {
  hand = [soft_single, unwanted, unwanted]
  var game = game_with_board([dodo(0), ngowe(0)], hand, [unwanted, ripe_dodo, ripe_dodo])
  expect best_swap(game, 0) == Swap { at: 1, slot: 1, gain: 7 }
  game.swap(0, 1, 1)
  expect best_swap(game, 0) is none
}

test "a swap's gain is what really making it adds to the advice, the worth and the purse" (
  seed: Int,
  places: [Bool; 18],
) {
  var game = Game.new(deal(seed))
  for is_placing in places {
    game.open_lot()
    if is_placing { _ = place_due_baskets(edit game, 0) }
    before = advice_and_worth(game) + game.traders[0].coins
    for at, gains in swap_gains(game, 0) {
      for slot, gain in gains {
        var swapped = copy game
        swapped.swap(0, at, slot)
        expect gain == advice_and_worth(swapped) + swapped.traders[0].coins - before
      }
    }

    // Every other lot is taken free, and the rest go at once if they can, so some fruit stays
    // green.
    if game.lot % 2 == 1 and game.price() < game.traders[0].coins {
      _ = game.call([0])
    } else {
      pass(edit game, 7)
      _ = game.call([0])
    }
  }
}

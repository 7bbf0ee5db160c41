// The top of the table: the lot that's for sale, how its auction ended, and the lots that wait.
import /src/cards { OrderCard, stage_at }
import /src/fixtures { deck_for, dodo, game_ending_with, game_of, green_pair, ngowe, ripe_dodo }
import /src/game { Game, player }
import /src/worth { lot_worth }
import ./helpers/keyboard { skip_lot }
import ./helpers/model { baskets_at, fruit_text, names }
import ./helpers/reading { Area }
import ./helpers/window { app_with, play_through, screen_after }

const varieties_on_sale = Area { top: 3, height: 4, left: 1, width: 11 }
const next_lot = Area { top: 2, height: 7, left: 50, width: 14 }
const lot_after_next = Area { top: 2, height: 7, left: 65, width: 14 }

// The column of the sale that's for the price after this many passes.
fn sale_column(passes: Size) -> Area { Area { top: 2, height: 7, left: 12 + 7 * passes, width: 7 } }

// Who got a lot that has gone, and then a row for each of its baskets.
fn hammer_rows(baskets: Size) -> Area { Area { top: 2, height: 1 + baskets, left: 1, width: 47 } }

fn lot_text(game: Game, lot: Size) -> List<Text> {
  baskets_at(game, :in_lot(lot)).map(basket => fruit_text(basket, game.clock))
}

test "the lot is shown as it would arrive at each price" {
  screen = screen_after(app_with(game_of([dodo(3), ngowe(3)])), "")
  expect screen.contains("Boat 1 of 6, lot 1 of 3 You have 30 coins")
  expect screen.contains("Price ▸ 14 12 10 8 6")
  expect screen.contains("Dodo green green ripe ripe ripe")
  expect screen.contains("Worth 19 19 12 12 12")
  expect screen.contains("Profit +5 +7 +2 +4 +6")
}

test "Space passes, and the columns end at a price of nothing" {
  screen = screen_after(app_with(game_of([dodo(9)], [green_pair])), "     ")
  expect screen.contains("Price ▸ 2 1 0 │") and screen.contains("Dodo rotten rotten rotten │")
}

test "prices that the player can't pay are marked" {
  app = app_with(game_of([dodo(9), dodo(9), dodo(9)], [green_pair]))
  expect screen_after(app, "b\r").contains("Profit short short short short -9")
}

test "the last lot is worth what the screen foretold for its price, if the advice is followed" {
  hand: List<OrderCard> = [green_pair, OrderCard { ..ripe_dodo, pay: 9 }]
  app = app_with(game_ending_with([[ngowe(9)], [dodo(2)], [dodo(2)]], deck_for([hand])))

  // The Dodo in store isn't sure to ripen in time, so it goes to the exporter now. That leaves the
  // stall free for the last lot, which arrives ripe after a pass.
  keys = skip_lot.repeat(15) + "b\rb\r"
  early = screen_after(app, keys)
  expect early.contains("Dodo green 2 left order 1 now!")
  expect early.contains("Price ▸ 7 6 5 4 3") and early.contains("Worth 11 9 9 9 9")

  later = screen_after(app, keys + "a ".repeat(each(1..=4)))
  expect later.contains("Worth 9 ")
}

test "b bids, and Enter goes on to the next lot" {
  app = app_with(game_of([dodo(4), dodo(4)], [green_pair]))
  screen = screen_after(app, "b")
  expect screen.contains("You buy the lot for 14 coins.") and screen.contains("You have 16 coins")
  expect screen.contains("Amina, Baraka and Zawadi bid too")
  expect screen_after(app, "b\r").contains("lot 2 of 3")
}

test "the player is told when a rival was ahead in the queue" {
  screen = screen_after(app_with(game_of([dodo(0)], [green_pair])), "b\r b")
  expect screen.contains("Zawadi buys the lot for 6 coins.") and screen.contains("You bid too")
}

test "each column of the sale has the price, fruit, worth and profit of buying then" {
  play_through(u32(each(0..3)), (sitting, screen) => if sitting.phase is :bidding {
    game = sitting.game
    on_sale = baskets_at(game, :in_lot(game.lot))
    expect varieties_on_sale.read(screen) == on_sale.map(basket => "{basket.variety.title}")
    expect screen.contains("b bid {game.rate * on_sale.size} ")
    for passes in 0..5 {
      shown = sale_column(passes).read(screen)
      if passes > game.rate {
        expect shown.is_empty()
        continue
      }

      price = (game.rate - passes) * on_sale.size
      worth = lot_worth(game, player, passes)
      profit = if worth > price { "+{worth - price}" } else { "{worth - price}" }
      var column: List<Text> = [if passes == 0 { "▸ {price}" } else { "{price}" }]
      for basket in on_sale {
        column.push(stage_at(game.clock + passes + 1 - basket.picked_at).name)
      }

      column.push("{worth}")
      column.push(if price > game.traders[player].coins { "short" } else { profit })
      expect shown == column
    }
  })
}

test "a lot that has gone is shown as it was delivered, with its buyer and its price" {
  var before: Game? = none
  play_through(u32(each(0..3)), (sitting, screen) => {
    game = sitting.game
    if sitting.phase is :after_lot(_) and before is some(was) {
      gone = baskets_at(was, :in_lot(was.lot))
      price = (was.rate * gone.size).with_noun("coin", "coins")
      verdict = match game.traders.find_where(trader => trader.last_bought_at == game.clock) {
        some(0) => "You buy the lot for {price}."
        some(buyer) => "{names[buyer]} buys the lot for {price}."
        none => "Nobody wants it, so the crows get it."
      }

      expect hammer_rows(gone.size).read(screen)
        == [verdict] + gone.map(basket => fruit_text(basket, game.clock))
    }

    before = game
  })
}

test "the quay shows the next two lots, or else whether another boat is coming" {
  play_through(u32(each(0..3)), (sitting, screen) => if sitting.phase is not :finished {
    game = sitting.game
    next = if sitting.phase is :bidding { game.lot + 1 } else { game.lot }
    waiting = min(game.lot / 3 * 3 + 3, 18) - next
    expect screen.contains("Ripening on the quay") == (waiting > 0)
    expect screen.contains("Another boat is coming.") == (waiting == 0 and next < 18)
    expect screen.contains("No more boats today.") == (next == 18)
    if waiting > 0 {
      expect next_lot.read(screen) == ["Next"] + lot_text(game, next)
      expect lot_after_next.read(screen)
        == if waiting > 1 { ["Then"] + lot_text(game, next + 1) } else { [] }
    }
  })
}

// The bottom of the table: everyone's orders, the player's baskets, and placing them.
import /src/app { App }
import /src/cards { OrderCard }
import /src/fixtures { dodo, game_of, green_pair, ngowe, ripe_dodo, unwanted }
import /src/game { player, seats }
import /src/planning { plan_for_store }
import ./helpers/keyboard { down }
import ./helpers/model { fruit_text, names, order_text, unrotted }
import ./helpers/reading { Area, basket_rows, middle_rows, squeezed }
import ./helpers/window { Window, app_with, play_through, screen_after }

const player_orders = Area { top: 17, height: 3, left: 1, width: 39 }

test "everyone's orders are face up" {
  screen = screen_after(app_with(game_of([dodo(0)])), "")
  expect screen.contains("queue for ties: You > Amina > Baraka > Zawadi")
  expect screen.contains("Amina 30c 0 held ripe Dodo ○ soft any ○ green any ○○")
  expect screen.contains("1 Exporter green any ○○ 8 +3")
}

test "100 coins or more don't run into a rival's name, or push their orders off the row" {
  triple = OrderCard { ..green_pair, variety: :boribo, baskets: 3 }
  orders = [triple, triple, OrderCard { ..ripe_dodo, pay: 90 }] + List.filled(20, triple)
  screen = screen_after(app_with(game_of([dodo(6)], orders)), " ")
  expect screen.contains("Baraka 113c 0 held green Boribo ○○○ green Boribo ○○○ green Boribo ○○○ │")
}

test "each rival's row has their own coins, baskets and orders, under the queue" {
  play_through(u32(each(0..6)), (sitting, screen) => if sitting.phase is not :finished {
    game = sitting.game
    expect screen.contains("for ties: {game.queue().map(seat => names[seat]).join(" > ")} ")
    expect middle_rows(screen) == seats[1..].map(seat => {
      trader = game.traders[seat]
      orders = trader.hand[..].map(id => order_text(game.orders[id])).join(" ")
      "{names[seat]} {trader.coins}c {unrotted(game, seat).size} held {orders}"
    })
  })
}

test "each basket shows how long it keeps, and its best use" {
  screen = screen_after(app_with(game_of([ngowe(0), dodo(6), ngowe(7), ngowe(6)])), "b")
  expect screen.contains("▸Ngowe green 5 left order 1 now!")
  expect screen.contains("Ngowe ripe 2 left order 3 in 2")
  expect screen.contains("Ngowe ripe 3 left spare")
}

test "the player sees their own orders with the pay, and their baskets with the plan" {
  play_through(u32(each(0..3)), (sitting, screen) => if sitting.phase is not :finished {
    game = sitting.game
    for slot, id in game.traders[player].hand {
      order = game.orders[id]
      pay = "{order.card.pay}" + if order.card.baskets > 1 { " +{order.card.bonus}" } else { "" }
      expect player_orders.read(screen)[slot]
        == "{slot + 1} {order.card.customer.title} {order_text(order)} {pay}"
    }

    held = unrotted(game, player)
    var rows = List<Text>(), moves = plan_for_store(game, player).moves
    for position, basket in held {
      age = game.clock - basket.picked_at
      steps_left = (if age < 6 { 6 } else if age < 10 { 10 } else { 14 }) - age
      advice = match moves.first_where(move => move.basket == position) {
        some(move) if move.wait == 0 => "order {move.slot + 1} now!"
        some(move) => "order {move.slot + 1} in {move.wait}"
        none => "spare"
      }

      marker = if sitting.selected == game.store(player)[position] { "▸" } else { "" }
      rows.push("{marker}{fruit_text(basket, game.clock)} {steps_left} left {advice}")
    }

    // A longer list scrolls, and has a test of its own.
    expect screen.contains("Your baskets ({held.size})")
    if 1 <= held.size <= 4 { expect basket_rows(screen) == rows }
  })
}

test "the table speaks of buying just while there's a lot left to buy" {
  // The player never buys, or buys the first lot and then places it or lets it rot.
  first_lot = each("", "ba", "b")
  var window = Window(app_with(game_of([dodo(7)], [ripe_dodo] + List.filled(11, green_pair))))
  var keys = first_lot
  while not window.app.sitting.game.is_over() {
    screen = window.press(keys)
    game = window.app.sitting.game
    if game.store(player).is_empty() {
      hint = if game.lot < 18 { "Buy a lot to fill your orders." } else { "No baskets left." }
      expect basket_rows(screen) == [hint]
    }

    if game.lot == 18 {
      expect ["Buy", "For sale", "b bid", "next lot", "s swap"].all(
        words => not screen.contains(words)
      )
      expect game.store(player).is_empty()
    }

    keys = if window.app.sitting.phase is :bidding { " " } else { "\r" }
  }
}

test "the arrows choose a basket, a digit places it, and a places the rest" {
  app = app_with(game_of([ngowe(0), dodo(6), ngowe(0)]))
  expect screen_after(app, "b2").contains("That stall only takes ripe Dodo.")
  expect screen_after(app, "b{down}2").contains("The stall pays you 8.")
  expect screen_after(app, "b1").contains("1 Exporter green any ●○")
  expect screen_after(app, "b{down}2a").contains("You have 36 coins")
}

test "each digit places the basket with the order of that number" {
  (key, age, news) = each(
    ("1", 0, "The exporter pays you 8."),
    ("2", 6, "The stall pays you 8."),
    ("3", 10, "The juicer pays you 4."),
  )

  expect screen_after(app_with(game_of([dodo(age)])), "b{key}").contains(news)
}

test "a long list of baskets scrolls, and the last can be placed" {
  orders = [ripe_dodo] + List.filled(11, unwanted)
  app = app_with(game_of([ngowe(0), ngowe(0), dodo(0)], orders))
  keys = "  b\r  b{down.repeat(5)}"
  screen = screen_after(app, keys)
  expect screen.contains("Your baskets (6)") and screen.contains("▸Dodo ripe 4 left spare")
  expect screen_after(app, "{keys}1").contains("The stall pays you 8.")
}

test "in deal 16, the first lot is bought and placed as README.md shows" {
  var window = Window(App.new(16))
  table = squeezed(window.press("\r"))
  expect table.contains("Price ▸ 28 ") and table.contains("Worth 34 ")

  bought = window.press("b")
  expect bought.contains("You have 2 coins") and bought.contains("Your baskets (4)")

  placed = window.press("a")
  expect placed.contains("You place 4 baskets and earn 34.")
  expect placed.contains("You have 36 coins") and placed.contains("Your baskets (0)")
  expect window.press("\r").contains("Boat 1 of 6, lot 2 of 3")
}

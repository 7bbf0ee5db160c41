// The u key, and its offer in the title of the player's baskets.
import /src/app { App, new_game }
import /src/cards { OrderCard }
import /src/fixtures { dodo, game_of, ngowe, ripe_dodo, unwanted }
import ./helpers/keyboard { choose, down, skip_lot, up }
import ./helpers/model { first_useful_row }
import ./helpers/reading { basket_rows, offer, squeezed, standings }
import ./helpers/window { Window, app_with, game_after, screen_after }

const nothing_to_take_back = "\nThere's nothing to take back.\n"

test "in deal 16, the Boribo is taken back, and placed again for good" {
  placed = screen_after(new_game(16), "b2")
  expect placed.contains("You have 10 coins") and placed.contains("Your baskets (3) {offer}")

  back = screen_after(new_game(16), "b2u")
  expect back.contains("You have 2 coins") and back.contains("2 Exporter green any ○○")
  expect back.contains("Your baskets (4)") and basket_rows(back)[0].starts_with("▸Boribo green")
  expect not back.contains(offer)
  expect back.contains("\nYou take back the basket, and repay 8.\n")

  again = screen_after(new_game(16), "b2u1")
  expect again.contains("You have 12 coins") and again.contains("That order is complete")
  expect not again.contains(offer)
  refused = screen_after(new_game(16), "b2u1u")
  expect refused.contains(
    "\nIt's too late to take that basket back, since its order has left your hand.\n"
  )
  expect game_after(16, "b2u1u") == game_after(16, "b2u1")
}

test "in deal 16, only the latest placing is taken back, even after one that's refused" {
  keys = "b{down}32{down}1"
  tried = screen_after(new_game(16), keys)
  expect tried.contains("You have 16 coins") and basket_rows(tried)[1].starts_with("▸Dodo")
  expect tried.contains("That exporter only takes green Boribo.")

  back = screen_after(new_game(16), "{keys}u")
  expect back.contains("You have 8 coins") and basket_rows(back)[0].starts_with("▸Boribo")
  expect back.contains("3 Stall ripe any ●○○")
  expect screen_after(new_game(16), "{keys}uu").contains(nothing_to_take_back)
  expect game_after(16, "{keys}uu") == game_after(16, "b{down}3")
}

test "in deal 16, the a key or Enter ends the chance to take back" {
  (key, purse) = each(("a", 34), ("\r", 10))
  expect not screen_after(new_game(16), "b2{key}").contains(offer)
  refused = screen_after(new_game(16), "b2{key}u")
  expect refused.contains(nothing_to_take_back) and refused.contains("You have {purse} coins")
}

test "in deal 2, a basket that's taken back after a rival's purchase has ripened meanwhile" {
  expect basket_rows(screen_after(new_game(2), "b\r{down}"))[1].starts_with("▸Ngowe ripe 4 left")
  expect screen_after(new_game(2), "b\r{down}2").contains("You have 15 coins")

  keys = "b\r{down}2    "
  back = screen_after(new_game(2), "{keys}u")
  expect back.contains("Zawadi buys the lot for 12 coins.") and back.contains("You have 9 coins")
  expect back.contains("Your baskets (3)")
    and basket_rows(back)[1].starts_with("▸Ngowe soft 4 left")

  (before, after) = (game_after(2, keys), game_after(2, "{keys}u"))
  expect after.traders[3] == before.traders[3]
  expect after.store(3) == before.store(3) and after.hand(3) == before.hand(3)
}

test "in deal 12, a swap stands when a basket is taken back, unless its order was given up" {
  keys = "b1s{down}2"
  expect screen_after(new_game(12), keys).contains("You have 16 coins")
  board = screen_after(new_game(12), "{keys}s")
  expect not board.contains(offer) and screen_after(new_game(12), "{keys}su") == board

  back = screen_after(new_game(12), "{keys}susu")
  expect back.contains("You have 8 coins") and back.contains("Your baskets (3)")
  expect back.contains("2 Exporter green any ○○")
  expect screen_after(new_game(12), "{keys}susus").contains("you've used this boat's swap")

  refused = screen_after(new_game(12), "b1s{down}1u")
  expect refused.contains("its order has left your hand.") and refused.contains("You have 16 coins")
}

test "in deal 4, a basket that's taken back in the last pause is placed as the game ends" {
  keys = skip_lot.repeat(17) + "b1"
  placed = screen_after(new_game(4), keys)
  expect placed.contains("You buy the lot for 21 coins.") and placed.contains("You have 17 coins")
  back = screen_after(new_game(4), "{keys}u")
  expect back.contains("You have 9 coins") and back.contains("▸Dodo")

  results = screen_after(new_game(4), "{keys}u\r")
  expect standings(results)[1..] == [
    "Your last basket was placed, and earned 8.",
    "Baraka 103 coins",
    "Amina 61 coins",
    "Zawadi 59 coins",
    "You 17 coins",
  ]
  expect screen_after(new_game(4), "{keys}u\ru") == results
  expect screen_after(new_game(4), "{keys}\ru") == screen_after(new_game(4), "{keys}\r")
}

test "worth, advice and gains are as they were once a basket has been taken back" {
  view = each("", "s")
  before = screen_after(new_game(2), "b\r{down}{view}").lines()
  after = screen_after(new_game(2), "b\r{down}2u{view}").lines()
  expect after[..21] == before[..21] and after[23] == before[23]
  expect screen_after(new_game(2), "b\r{down}2{view}").lines()[1..15] != before[1..15]
}

test "the only basket can be taken back into an empty store" {
  app = app_with(game_of([dodo(0)]))
  expect screen_after(app, "b1").contains("Your baskets (0) {offer}")
  expect screen_after(app, "b1u").contains("▸Dodo green")
}

test "a long list scrolls to the basket that's taken back, and the arrows go on from there" {
  orders = [OrderCard { ..ripe_dodo, baskets: 2 }] + List.filled(44, unwanted)
  app = app_with(game_of([ngowe(0), ngowe(0), dodo(0)], orders))
  keys = "  b\r  b{down.repeat(5)}1{up.repeat(5)}u"
  expect basket_rows(screen_after(app, keys))[3].starts_with("▸Dodo")
  expect basket_rows(screen_after(app, "{keys}{up}"))[2].starts_with("▸Ngowe")
}

test "in deal 17, a basket that would be rotten can't be taken back" {
  keys = "    b\r{down.repeat(3)}"
  expect screen_after(new_game(17), "    b").contains("You buy the lot for 12 coins.")
  expect screen_after(new_game(17), keys).contains("▸Dodo soft 1 left")
  placed = screen_after(new_game(17), "{keys}3")
  expect placed.contains("You have 24 coins") and placed.contains(offer)
  expect not screen_after(new_game(17), "{keys}3 ").contains(offer)

  refused = screen_after(new_game(17), "{keys}3 u")
  expect refused.contains(
    "\nIt's too late to take that basket back, since it would be rotten by now.\n"
  )
  expect refused.contains("You have 24 coins")
}

test "in deal 17, a basket that would be rotten and can't be repaid is refused for being rotten" {
  var window = Window(App.new(17))
  chosen = window.press("\r   b\r{choose(4)}")
  expect basket_rows(chosen)[3].starts_with("▸Dodo soft 2 left")
  expect window.press("3  b").contains("You have 0 coins")

  refused = squeezed(window.press("u"))
  expect refused.contains(
    "\nIt's too late to take that basket back, since it would be rotten by now.\n"
  )
  expect refused.contains("You have 0 coins") and refused.contains("Your baskets (6)")
}

test "u does nothing behind the rules, the board or the question on quitting, and isn't offered" {
  (way_in, way_back) = each(("?", "\r"), ("s", "\rs"), ("q", "n"))
  expect not screen_after(new_game(16), "b2{way_in}").contains(offer)
  expect screen_after(new_game(16), "b2{way_in}u{way_back}") == screen_after(new_game(16), "b2")
}

test "at every turn of a game, taking back is offered just when u would work" {
  var window = Window(new_game(u32(each(0..3)))), offers = 0
  while window.app.sitting.phase is not :finished {
    _ = window.press(choose(1 + first_useful_row(window.app.sitting.game)))
    for key in [
      "1",
      "2",
      "3",
      if window.app.sitting.game.rate <= 5 { "b" } else { "" },
      " ",
      "\r",
    ] {
      screen = window.press(key)
      var tried = Window(window.app)
      expect not tried.press("u").contains("…")
      expect screen.contains(offer) == (tried.app.sitting.game != window.app.sitting.game)
      offers += screen.count(offer)
    }
  }

  expect offers > 0
}

// The end of the game, the results, and the game that follows.
import /src/app { App, new_game }
import /src/cards { Fruit, OrderCard }
import /src/fixtures {
  deck_for, dodo, game_ending_with, game_of, green_pair, ngowe, one_of_each, ripe_dodo, soft_single,
  unwanted,
}
import /src/game { seats }
import ./helpers/keyboard { skip_lot }
import ./helpers/model { names }
import ./helpers/reading { Area, basket_rows, squeezed, standings }
import ./helpers/window { Window, app_with, idle_game, play_through, screen_after }

const verdict_row = Area { top: 7 }
const last_baskets_row = Area { top: 8 }

// The traders' bars on the results, which move down for a line about the last baskets.
fn purse_rows(news_rows: Size) -> Area { Area { top: 9 + news_rows, height: 7 } }

// The player holds an order of each kind, and spends 21 of their 30 coins on the last boat. It
// brings these baskets, one to a lot, which are three steps older when the last is sold. Baraka has
// made 2 coins by then, and the others nothing. `next_card` is the next order that the player would
// draw.
fn last_pause(baskets: [Fruit; 3], next_card: OrderCard = unwanted) -> App {
  // Baraka's one order draws a card, so the boards need one more.
  deck = deck_for([one_of_each, [], [soft_single]]) + [unwanted, next_card]
  [first, second, third] = baskets
  var window = Window(app_with(game_ending_with([[first], [second], [third]], deck)))
  _ = window.press(skip_lot.repeat(15) + "b\rb\rb")
  window.app
}

// Two are green, for the exporter's 19 coins, and one is a ripe Dodo, for the stall's 8.
const winning_baskets = [dodo(0), ngowe(0), dodo(4)]

// The same, but the ripe one is a Ngowe, which no order in hand takes.
const baskets_with_spare = [dodo(0), ngowe(0), ngowe(4)]

test "Enter says that it will end the game, after the last lot alone" {
  expect screen_after(idle_game(), skip_lot.repeat(16) + "b").contains("enter next lot")
  expect screen_after(idle_game(), skip_lot.repeat(17) + "b").contains("enter end the game")
}

test "a store that's emptied after the last lot says that no baskets are left" {
  expect basket_rows(screen_after(last_pause(winning_baskets), "a")) == ["No baskets left."]
}

test "Enter places what's left of the last baskets, which wins the game" {
  (keys, purse, placed): (Str, Int, List<Text>) = each(
    ("", 9, ["Your last 3 baskets were placed, and earned 27."]),
    ("11", 28, ["Your last basket was placed, and earned 8."]),
    ("a", 36, []),
  )

  app = last_pause(winning_baskets)
  expect screen_after(app, keys).contains("You have {purse} coins")
  expect standings(screen_after(app, "{keys}\r"))
    == ["The last boat has sailed. You win. Hongera!"]
      + placed
      + ["You 36 coins", "Baraka 32 coins", "Amina 30 coins", "Zawadi 30 coins"]
}

test "an order that's drawn as the game ends takes a spare basket" {
  app = last_pause(baskets_with_spare, next_card: OrderCard { ..ripe_dodo, variety: none, pay: 6 })
  table = screen_after(app, "")
  expect table.contains("You have 9 coins") and table.count("now!") == 2
  expect table.count("spare") == 1
  expect standings(screen_after(app, "\r")) == [
    "The last boat has sailed. You win. Hongera!",
    "Your last 3 baskets were placed, and earned 25.",
    "You 34 coins",
    "Baraka 32 coins",
    "Amina 30 coins",
    "Zawadi 30 coins",
  ]
}

test "a last basket that no order takes counts for nothing" {
  app = last_pause(baskets_with_spare)
  expect basket_rows(screen_after(app, ""))[2] == "Ngowe ripe 3 left spare"
  expect standings(screen_after(app, "\r")) == [
    "The last boat has sailed. Baraka wins.",
    "Your last 2 baskets were placed, and earned 19.",
    "Baraka 32 coins",
    "Amina 30 coins",
    "Zawadi 30 coins",
    "You 28 coins",
  ]
}

test "the last baskets can earn a share of the win" {
  // The third is soft, for the juicer's 4 coins.
  app = last_pause([dodo(0), ngowe(0), ngowe(8)])
  expect standings(screen_after(app, "\r"))[..4] == [
    "The last boat has sailed. You and Baraka share the win.",
    "Your last 3 baskets were placed, and earned 23.",
    "You 32 coins",
    "Baraka 32 coins",
  ]
}

test "the results name the winner, or all who tie" {
  tied = screen_after(idle_game(), skip_lot.repeat(18))
  expect tied.contains("You, Amina, Baraka and Zawadi share the win.")
  expect tied.contains("--deal 7")
  expect screen_after(idle_game(), "b\r" + skip_lot.repeat(17))
    .contains("sailed. Amina, Baraka and")

  // Only the player has an order for ripe fruit, and no board offers another.
  won = app_with(game_of([dodo(7)], [ripe_dodo] + List.filled(44, green_pair)))
  expect screen_after(won, "ba\r" + skip_lot.repeat(17)).contains("You win.")
}

test "the results have each trader's own coins, richest first, and name the richest" {
  play_through(u32(each(0..6)), (sitting, screen) => if sitting.phase is :finished {
    purses = sitting.game.traders[..].map(trader => trader.coins)
    most = purses.max() else panic("there are four traders")
    news_rows = if sitting.news.is_empty() { 0 } else { 1 }
    expect last_baskets_row.read(screen) == List.filled(news_rows, sitting.news)
    expect purse_rows(news_rows).read(screen)
      == seats.sorted_by(seat => -purses[seat]).map(seat => {
        row = "{names[seat]} {"█".repeat(40 * purses[seat] / most)} {purses[seat].with_noun("coin", "coins")}"
        row.words().list().join(" ")
      })

    verdict = verdict_row.read(screen)[0]
    for seat in seats {
      expect verdict.contains(names[seat]) == (purses[seat] == most)
    }
  })
}

test "? shows the rules from the results, where n waits until they're back" {
  app = last_pause(winning_baskets)
  results = screen_after(app, "\r")
  rules = screen_after(app, "\r?")
  expect rules.contains("Mombasa.")
    and rules.ends_with("\n→ swapping and taking back enter back q quit")
  expect results.ends_with("\nn new game ? rules q quit")
  expect screen_after(app, "\r?n") == rules
  expect screen_after(app, "\r?n\r") == results

  next_game = screen_after(app, "\r?n\rn")
  expect next_game == screen_after(new_game(app.deal_number + 1), "")
  expect next_game.contains("Buy a lot to fill your orders.")
}

test "n starts the next deal, but only after the results" {
  expect screen_after(idle_game(), skip_lot.repeat(18) + "n") == screen_after(App.new(8), "\r")
  expect screen_after(idle_game(), "bn") == screen_after(idle_game(), "b")
}

test "after the results of deal 4294967295, which is the highest, n starts deal 0" {
  var window = Window(App.new(4_294_967_295))
  expect standings(window.press("\r" + skip_lot.repeat(18))) == [
    "The last boat has sailed. Amina wins.",
    "Amina 87 coins",
    "Zawadi 70 coins",
    "Baraka 65 coins",
    "You 30 coins",
  ]

  table = squeezed(window.press("n"))
  expect table == screen_after(App.new(0), "\r")
  expect table.contains("Price ▸ 28 ") and table.contains("Worth 31 ")
}

import ./app { new_game }
import ./cards { Fruit, OrderCard, deal }
import ./fixtures {
  deck_for, dodo, game_ending_with, game_of, green_pair, ngowe, one_of_each, ripe_dodo, soft_single,
  unwanted,
}
import ./game { Game, SwapRefusal, TakingBackRefusal, seats }
import ./view_tests/helpers/keyboard { down, escape, next_page, previous_page, skip_lot }
import ./view_tests/helpers/model { names }
import ./view_tests/helpers/reading {
  Area, basket_rows, first_basket_row, key_row, offer, squeezed, standings, title_row,
}
import ./view_tests/helpers/window { Window, app_with, idle_game, play_through, screen_after }

test "the rules come first and fit the screen, and nothing is bought behind them" {
  rules = screen_after(App.new(1), "b")
  expect rules.contains("Stalls take ripe fruit, which turns soft after 4 steps.")
  expect rules.contains("Your last baskets are\nplaced for you.")
  expect rules.contains("adds to your orders, if you place baskets as advised.")
  expect not rules.contains("…")
  expect screen_after(App.new(1), "b\r").contains("For sale")
  expect screen_after(App.new(1), "\r?") == rules
}

test "the rules have a second page on swapping, which fits the screen and leads back like the first" {
  second = screen_after(App.new(1), next_page)
  expect second.contains("Once for each boat, you may pay 1 coin to swap")
  expect second.contains("opening price.") and not second.contains("…")
  expect second.contains("Press u to take back") and second.contains("would be rotten.")
  expect second.ends_with("\n← the auction enter play q quit")
  expect screen_after(App.new(1), "{next_page}{next_page}b as123u") == second
  expect screen_after(App.new(1), next_page + each(previous_page, "\r?"))
    == screen_after(App.new(1), "")
  expect screen_after(App.new(1), next_page + each("\r", escape, "?"))
    == screen_after(new_game(1), "")
}

test "the results name the winner, or all who tie" {
  tied = screen_after(idle_game(), skip_lot.repeat(18))
  expect tied.contains("You, Amina, Baraka and Zawadi share the win.")
  expect tied.contains("--deal 7")
  expect screen_after(idle_game(), "b\r" + skip_lot.repeat(17))
    .contains("sailed. Amina, Baraka and")

  // Only the player has an order for ripe fruit, and no board offers another.
  won = app_with(game_of([dodo(7)], [ripe_dodo] + List.filled(44, green_pair)))
  expect screen_after(won, "ba\r" + skip_lot.repeat(17)).contains("You win.")
}

test "Enter says that it will end the game, after the last lot alone" {
  expect screen_after(idle_game(), skip_lot.repeat(16) + "b").contains("enter next lot")
  expect screen_after(idle_game(), skip_lot.repeat(17) + "b").contains("enter end the game")
}

// The player holds an order of each kind, and spends 21 of their 30 coins on the last boat. It
// brings these baskets, one to a lot, which are three steps older when the last is sold. Baraka has
// made 2 coins by then, and the others nothing. `next_card` is the next order that the player would
// draw.
fn last_pause(baskets: [Fruit; 3], next_card: OrderCard = unwanted) -> App {
  // Baraka's one order draws a card, so the boards need one more.
  deck = deck_for([one_of_each, [], [soft_single]]) + [unwanted, next_card]
  [first, second, third] = baskets
  var window = Window(app_with(game_ending_with([[first], [second], [third]], deck)))
  _ = window.press(skip_lot.repeat(15) + "b\rb\rb")
  window.app
}

// Two are green, for the exporter's 19 coins, and one is a ripe Dodo, for the stall's 8.
const winning_baskets = [dodo(0), ngowe(0), dodo(4)]

// The same, but the ripe one is a Ngowe, which no order in hand takes.
const baskets_with_spare = [dodo(0), ngowe(0), ngowe(4)]

test "Enter places what's left of the last baskets, which wins the game" {
  (keys, purse, placed): (Str, Int, List<Text>) = each(
    ("", 9, ["Your last 3 baskets were placed, and earned 27."]),
    ("11", 28, ["Your last basket was placed, and earned 8."]),
    ("a", 36, []),
  )

  app = last_pause(winning_baskets)
  expect screen_after(app, keys).contains("You have {purse} coins")
  expect standings(screen_after(app, "{keys}\r"))
    == ["The last boat has sailed. You win. Hongera!"]
      + placed
      + ["You 36 coins", "Baraka 32 coins", "Amina 30 coins", "Zawadi 30 coins"]
}

test "? shows the rules from the results, where n waits until they're back" {
  app = last_pause(winning_baskets)
  results = screen_after(app, "\r")
  rules = screen_after(app, "\r?")
  expect rules.contains("Mombasa.")
    and rules.ends_with("\n→ swapping and taking back enter back q quit")
  expect results.ends_with("\nn new game ? rules q quit")
  expect screen_after(app, "\r?n") == rules
  expect screen_after(app, "\r?n\r") == results

  next_game = screen_after(app, "\r?n\rn")
  expect next_game == screen_after(new_game(app.deal_number + 1), "")
  expect next_game.contains("Buy a lot to fill your orders.")
}

test "a store that's emptied after the last lot says that no baskets are left" {
  expect basket_rows(screen_after(last_pause(winning_baskets), "a")) == ["No baskets left."]
}

test "an order that's drawn as the game ends takes a spare basket" {
  app = last_pause(baskets_with_spare, next_card: OrderCard { ..ripe_dodo, variety: none, pay: 6 })
  table = screen_after(app, "")
  expect table.contains("You have 9 coins") and table.count("now!") == 2
  expect table.count("spare") == 1
  expect standings(screen_after(app, "\r")) == [
    "The last boat has sailed. You win. Hongera!",
    "Your last 3 baskets were placed, and earned 25.",
    "You 34 coins",
    "Baraka 32 coins",
    "Amina 30 coins",
    "Zawadi 30 coins",
  ]
}

test "a last basket that no order takes counts for nothing" {
  app = last_pause(baskets_with_spare)
  expect basket_rows(screen_after(app, ""))[2] == "Ngowe ripe 3 left spare"
  expect standings(screen_after(app, "\r")) == [
    "The last boat has sailed. Baraka wins.",
    "Your last 2 baskets were placed, and earned 19.",
    "Baraka 32 coins",
    "Amina 30 coins",
    "Zawadi 30 coins",
    "You 28 coins",
  ]
}

test "the last baskets can earn a share of the win" {
  // The third is soft, for the juicer's 4 coins.
  app = last_pause([dodo(0), ngowe(0), ngowe(8)])
  expect standings(screen_after(app, "\r"))[..4] == [
    "The last boat has sailed. You and Baraka share the win.",
    "Your last 3 baskets were placed, and earned 23.",
    "You 32 coins",
    "Baraka 32 coins",
  ]
}

test "reading the rules, or thinking of quitting, leaves the game as it was" {
  detour = each("?b a1\r", "?\r", "??", "qb a1\rn")
  expect screen_after(idle_game(), " b\r {detour}") == screen_after(idle_game(), " b\r ")
}

test "a game has the cards of the deal number that it's given" {
  number = each(0, 5, 4_294_967_295)
  expect App.new(u32(number)).sitting.game == Game.new(deal(number))
}

test "n starts the next deal, but only after the results" {
  expect screen_after(idle_game(), skip_lot.repeat(18) + "n") == screen_after(App.new(8), "\r")
  expect screen_after(idle_game(), "bn") == screen_after(idle_game(), "b")
}

test "quitting a game that has begun needs a y" {
  (keys, quits) = each(
    ("q", true),
    (" q", false),
    (" qy", true),
    (" qny", false),
    ("b\r  q", false),
    ("sq", true),
    ("s1q", false),
    ("s1qy", true),
  )
  var window = Window(idle_game())
  _ = window.press(keys)
  expect window.session.has_quit() == quits
}

test "a window of any size can be drawn, and one that's too small takes no bids" (
  columns: u8,
  rows: u8,
) {
  var window = Window(idle_game(), (Int(columns), Int(rows)))
  _ = window.press("b")
  expect (window.app.sitting.game.clock == 1) == (columns >= 80 and rows >= 24)
}

test "nothing is cut off in a whole game" {
  var window = Window(new_game(u32(each(0..6))))
  while window.app.sitting.phase is not :finished {
    game = window.app.sitting.game
    is_bargain = not game.is_over() and game.rate <= 5 and game.can_afford(player)
    turn = if window.app.sitting.phase is not :bidding {
      "\r"
    } else if is_bargain {
      "b"
    } else {
      " "
    }

    for key in ["a", turn] {
      screen = window.press(key)
      expect screen.contains("q quit") and not screen.contains("…")
    }
  }
}

// Keys that neither bid nor place, nor go on from the table.
const idle_keys = [" ", "?\r", "??", "?a123\r", "q\rn", "qa123n", "n", "\t", down, "ss", "u"]

test "until the last Enter, other keys than a, 1, 2 and 3 place nothing, and nor does quitting" (
  seed: u32,
  detours: [u8; 18],
) {
  var window = Window(new_game(seed))
  first_hand = window.app.sitting.game.hand(player)
  for lot, detour in detours {
    keys = "b ".repeat(8) + idle_keys[detour % idle_keys.size]
    _ = window.press(keys + if lot < 17 { "\r" } else { "qy" })
    expect window.app.sitting.game.hand(player) == first_hand
  }

  expect window.app.sitting.game.is_over() and window.session.has_quit()
}

const whole_page = Area { top: 1, height: 22 }
const rules_text = Area { top: 6, height: 17 }
const verdict_row = Area { top: 7 }
const last_baskets_row = Area { top: 8 }

// The traders' bars on the results, which move down for a line about the last baskets.
fn purse_rows(news_rows: Size) -> Area { Area { top: 9 + news_rows, height: 7 } }

test "the title bar counts the boats and lots, and has the player's coins" {
  var lots_gone = 0
  play_through(u32(each(0..3)), (sitting, screen) => {
    lot = min(lots_gone, 17)
    progress = "Boat {lot / 3 + 1} of 6, lot {lot % 3 + 1} of 3"
    purse = sitting.game.traders[player].coins.with_noun("coin", "coins")
    expect title_row.read(screen) == ["MANGOES ON THE QUAY {progress} You have {purse}"]
    if sitting.phase is :after_lot(_) { lots_gone += 1 }
  })

  expect lots_gone == 18
}

test "the results have each trader's own coins, richest first, and name the richest" {
  play_through(u32(each(0..6)), (sitting, screen) => if sitting.phase is :finished {
    purses = sitting.game.traders[..].map(trader => trader.coins)
    most = purses.max() else panic("there are four traders")
    news_rows = if sitting.news.is_empty() { 0 } else { 1 }
    expect last_baskets_row.read(screen) == List.filled(news_rows, sitting.news)
    expect purse_rows(news_rows).read(screen)
      == seats.sorted_by(seat => -purses[seat]).map(seat => {
        row = "{names[seat]} {"█".repeat(40 * purses[seat] / most)} {purses[seat].with_noun("coin", "coins")}"
        row.words().list().join(" ")
      })

    verdict = verdict_row.read(screen)[0]
    for seat in seats {
      expect verdict.contains(names[seat]) == (purses[seat] == most)
    }
  })
}

test "every screen of a game offers the rules, which take no other key and lead back to it" {
  way_back = each("\r", "\x1b", "?")
  rules = whole_page.read(screen_after(App.new(0), ""))
  play_through(0, (sitting, screen) => {
    var window = Window(App { deal_number: 0, sitting })
    shown = window.press("?b a123nsu")
    expect whole_page.read(shown) == rules

    action = if sitting.phase is :finished { "back" } else { "play" }
    expect key_row.read(shown) == ["→ swapping and taking back enter {action} q quit"]
    expect window.press(way_back) == screen and screen.contains("? rules")
  })
}

// The words of a page of the rules, on one line.
fn prose(screen: Str) -> Text { rules_text.read(screen).join(" ") }

test "in deal 58, u is refused once the pay has been spent, and the rules say so" {
  keys = "b\r2  bu"
  refused = screen_after(new_game(58), keys)
  expect refused.contains("You buy the lot for 15 coins.")
  expect refused.contains("\nYou can't repay 8 with only 2.\n")
  expect refused.contains("You have 2 coins") and refused.contains("Your baskets (5)")

  rules = prose(screen_after(new_game(58), "{keys}?{next_page}"))
  expect rules.starts_with("Once for each boat") and rules.ends_with("would be rotten.")
  expect rules.contains("You must still have the coins to repay") and not rules.contains("…")
}

// A new reason doesn't compile until it has its words here, or pass until the rules have them too.
test "the rules give every reason that taking back or swapping is refused" (
  taking_back: TakingBackRefusal,
  swapping: SwapRefusal,
) {
  rules = prose(screen_after(App.new(0), next_page))
  expect rules.contains(match taking_back {
    :not_in_hand => "the order leaves your hand"
    :rotten => "the basket would be rotten"
    :cannot_repay(_) => "You must still have the coins to repay"
  })

  expect rules.contains(match swapping {
    :auction_over => "until the last lot has gone"
    :already_swapped => "Once for each boat"
    :no_coin => "pay 1 coin to swap"
  })
}

test "after the results of deal 4294967295, which is the highest, n starts deal 0" {
  var window = Window(App.new(4_294_967_295))
  expect standings(window.press("\r" + skip_lot.repeat(18))) == [
    "The last boat has sailed. Amina wins.",
    "Amina 87 coins",
    "Zawadi 70 coins",
    "Baraka 65 coins",
    "You 30 coins",
  ]

  table = squeezed(window.press("n"))
  expect table == screen_after(App.new(0), "\r")
  expect table.contains("Price ▸ 28 ") and table.contains("Worth 31 ")
}

test "in deal 16, Escape answers the question on quitting, and u still takes back" {
  var window = Window(App.new(16))
  placed = window.press("\rb2")
  expect placed.contains("You have 10 coins")
  expect window.press("q").contains("Leave the quay?")
  expect window.press(escape) == placed

  back = window.press("u")
  expect back.contains("and repay 8.") and back.contains("You have 2 coins")
}

test "in deal 16, the game waits while the window is too small" {
  var window = Window(App.new(16))
  placed = window.press("\rb2")
  expect placed.contains("You have 10 coins") and placed.contains(offer)

  too_small = window.resize((79, 24))
  expect too_small.trim() == "Make the window at least 80 by 24 to play, or press q."
  expect window.press("ua\rs") == too_small
  expect window.resize((80, 24)) == placed
}

test "in deal 16, a larger window centers the table, and gives its extra rows to the player" {
  var window = Window(App.new(16))
  rows = window.press("\rb2").lines().map(row => "{row}")

  // The new rows are inside the panels of orders and baskets, just above their bottom border.
  border = first_basket_row + 4
  blank = "│{" ".repeat(39)}││{" ".repeat(37)}│"
  taller = rows[..border] + List.filled(6, blank) + rows[border..]
  shown = window.resize((100, 30)).lines()
  expect shown.size == 30
  for at, row in taller {
    expect shown[at].trim_end() == (" ".repeat(10) + row).trim_end()
  }
}

// The board, and swapping an order there.
import /src/app { App, new_game }
import /src/cards { OrderCard }
import /src/fixtures { dodo, game_of, ngowe }
import /src/gains { swap_gains }
import /src/game { Order, player }
import ./helpers/keyboard { down, eight_passes, escape, skip_lot, up }
import ./helpers/model { order_text }
import ./helpers/reading { Area, middle_rows, standings }
import ./helpers/window { Window, app_with, game_after, play_through, screen_after }

const above_board = Area { top: 0, height: 10 }
const below_board = Area { top: 15, height: 8 }

// In a pause, with three baskets in the store, of which two are due.
fn stocked_app() -> App {
  var app = app_with(game_of([ngowe(0), dodo(6), ngowe(9)]))
  app.sitting.bid()
  app
}

test "the open board takes no turn and places nothing, and closes to the table as it was" {
  keys = each("", "b \ra", "\t{down}{down}{down}", "{up}", "?\r{down}", "qn{down}")
  way_back = each("s", escape)
  expect screen_after(stocked_app(), "{down}s{keys}{way_back}") == screen_after(stocked_app(), down)
}

test "the arrows choose a card while the board is open, and a basket again afterward" {
  (keys, chosen) = each(
    ("s{down}{down}{down}", "▸3 "),
    ("s{down}{down}{up}", "▸2 "),
    ("s{down}ss", "▸1 "),
    ("s{down}?\r{down}", "▸3 "),
    ("s{down}qn{down}", "▸3 "),
    ("s{down}s{down}", "▸Dodo"),
  )

  expect screen_after(stocked_app(), keys).contains(chosen)
}

test "the board is shown in place of the rivals, and the keys list the best gain, at every turn" {
  play_through(u32(each(0..2)), (sitting, screen) => if not sitting.game.is_over() {
    game = sitting.game
    gains = swap_gains(game, player)
    best = gains[..].flat_map(row => copy row[..]).max() else panic("there are nine swaps")
    is_worthwhile = best > 0 and game.traders[player].coins > 0
    expect screen.contains(if is_worthwhile { " s swap +{best}  ?" } else { " s swap  ?" })

    var window = Window(App { deal_number: 0, sitting })
    shown = window.press("s")
    expect not shown.contains("…")
    expect above_board.read(shown) == above_board.read(screen)
    expect below_board.read(shown) == below_board.read(screen)
    for at, id in game.board {
      order = game.orders[id]
      var row = "{at + 1} {order_text(order)} {order.card.pay} each"
      if order.card.baskets > 1 { row.add(" +{order.card.bonus} bonus") }
      for slot, gain in gains[at] {
        row.add(" for {slot + 1}: {if gain > 0 { "+" } else { "" }}{gain}")
      }

      expect middle_rows(shown)[at] == if at == 0 { "▸{row}" } else { row }
    }
  })
}

test "in deal 7, a swap at the first price makes the lot worth having, and is the boat's only one" {
  table = screen_after(new_game(7), "")
  expect table.contains("Worth 0 0 0 0 0") and table.contains("s swap +18 ?")

  board = screen_after(new_game(7), "s")
  expect board.contains("you haven't used this boat's swap") and not board.contains("Rivals")
  expect middle_rows(board) == [
    "▸1 soft Dodo ○○○ 6 each +6 bonus for 1: +11 for 2: +11 for 3: +11",
    "2 green any ○○ 8 each +3 bonus for 1: +18 for 2: +18 for 3: +18",
    "3 green any ○○ 8 each +3 bonus for 1: +18 for 2: +18 for 3: +18",
  ]

  swap = "s{down}1"
  swapped = screen_after(new_game(7), swap)
  expect swapped.contains("You have 29 coins") and swapped.contains("1 Exporter green any ○○ 8")
  expect swapped.contains("Price ▸ 28") and swapped.contains("Worth 19 19 8 8 8")
  expect swapped.contains("Rivals' orders") and swapped.contains("s swap ?")
  expect middle_rows(screen_after(new_game(7), "{swap}s"))[1].starts_with("2 soft Ngowe ○○○ ")

  wait = each("", skip_lot.repeat(2) + eight_passes)
  refused = screen_after(new_game(7), "{swap}{wait}s2")
  expect refused.contains("you've used this boat's swap")
  expect refused.contains("You've already used this boat's swap.")
  expect game_after(7, "{swap}{wait}s2") == game_after(7, "{swap}{wait}")
}

test "in deal 7, a swap in the pause after the third lot doesn't use up the next boat's" {
  pause = skip_lot.repeat(2) + eight_passes
  expect middle_rows(screen_after(new_game(7), "{pause}s")) == [
    "▸1 soft Dodo ○○○ 6 each +6 bonus for 1: +5 for 2: +5 for 3: +5",
    "2 soft Ngowe ○○○ 6 each +6 bonus for 1: +11 for 2: +11 for 3: +11",
    "3 green any ○○ 8 each +3 bonus for 1: +18 for 2: +18 for 3: +18",
  ]

  swap = "{pause}s{down}3"
  swapped = screen_after(new_game(7), swap)
  expect swapped.contains("You have 29 coins") and swapped.contains("3 Juicer soft Ngowe ○○○")

  next_boat = screen_after(new_game(7), "{swap}\r")
  expect next_boat.contains("\nZawadi swaps an order.\n") and next_boat.contains("s swap +8 ?")
  board = screen_after(new_game(7), "{swap}\rs")
  expect board.contains("you haven't used this boat's swap")
  for at, card in ["▸1 green any ○ ", "2 ripe any ○○ ", "3 ripe Ngowe ○○○ "] {
    expect middle_rows(board)[at].starts_with(card)
  }
}

test "in deal 12, a partly filled order is given up, and a spare basket waits for the a key" {
  before = screen_after(new_game(12), "bas")
  expect before.contains("You buy the lot for 21 coins.") and before.contains("You have 17 coins")
  expect game_after(12, "ba").hand(player)[0]
    is Order { card: OrderCard { baskets: 2, .. }, filled: 1 }
  expect before.contains("Your baskets (2)") and before.count("spare") == 2
  expect middle_rows(before)[1] == "2 green any ○○ 8 each +3 bonus for 1: +18 for 2: +18 for 3: +10"

  swapped = screen_after(new_game(12), "bas{down}1")
  expect swapped.contains("You have 16 coins") and swapped.contains("Your baskets (2)")
  expect swapped.lines().any(row => row.contains("▸Dodo green") and row.contains("order 1 now!"))
  expect screen_after(new_game(12), "bas{down}1a").contains("You have 24 coins")
}

test "in deal 146, the board holds up the auction, and its coin puts the price out of reach" {
  var keys = "b\r"
  while game_after(146, keys).price() > 9 { keys.add(" ") }
  board = screen_after(new_game(146), "{keys}s")
  expect board.contains("lot 2 of 3 You have 9 coins") and board.contains("Price ▸ 9 ")
  expect screen_after(new_game(146), "{keys}sb \ra") == board

  refused = screen_after(new_game(146), "{keys}s{down.repeat(each(0..3))}{each(1..=3)}b")
  expect refused.contains("Price ▸ 9 ") and refused.contains("You can't bid 9 with only 8.")
}

test "in deal 7, s does nothing after the last lot, or at the results" {
  keys = skip_lot.repeat(17) + eight_passes
  last = screen_after(new_game(7), keys)
  expect not last.contains("s swap") and screen_after(new_game(7), "{keys}s") == last
  expect standings(screen_after(new_game(7), "{keys}s\rs"))[1..]
    == ["Zawadi 84 coins", "Baraka 66 coins", "Amina 59 coins", "You 30 coins"]
}

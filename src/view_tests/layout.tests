// What every screen shares: the title bar, and the size of the window.
import /src/app { App, new_game }
import /src/game { player }
import ./helpers/reading { first_basket_row, offer, title_row }
import ./helpers/window { Window, idle_game, play_through }

test "the title bar counts the boats and lots, and has the player's coins" {
  var lots_gone = 0
  play_through(u32(each(0..3)), (sitting, screen) => {
    lot = min(lots_gone, 17)
    progress = "Boat {lot / 3 + 1} of 6, lot {lot % 3 + 1} of 3"
    purse = sitting.game.traders[player].coins.with_noun("coin", "coins")
    expect title_row.read(screen) == ["MANGOES ON THE QUAY {progress} You have {purse}"]
    if sitting.phase is :after_lot(_) { lots_gone += 1 }
  })

  expect lots_gone == 18
}

test "nothing is cut off in a whole game" {
  var window = Window(new_game(u32(each(0..6))))
  while window.app.sitting.phase is not :finished {
    game = window.app.sitting.game
    is_bargain = not game.is_over() and game.rate <= 5 and game.can_afford(player)
    turn = if window.app.sitting.phase is not :bidding {
      "\r"
    } else if is_bargain {
      "b"
    } else {
      " "
    }

    for key in ["a", turn] {
      screen = window.press(key)
      expect screen.contains("q quit") and not screen.contains("…")
    }
  }
}

test "a window of any size can be drawn, and one that's too small takes no bids" (
  columns: u8,
  rows: u8,
) {
  var window = Window(idle_game(), (Int(columns), Int(rows)))
  _ = window.press("b")
  expect (window.app.sitting.game.clock == 1) == (columns >= 80 and rows >= 24)
}

test "in deal 16, the game waits while the window is too small" {
  var window = Window(App.new(16))
  placed = window.press("\rb2")
  expect placed.contains("You have 10 coins") and placed.contains(offer)

  too_small = window.resize((79, 24))
  expect too_small.trim() == "Make the window at least 80 by 24 to play, or press q."
  expect window.press("ua\rs") == too_small
  expect window.resize((80, 24)) == placed
}

test "in deal 16, a larger window centers the table, and gives its extra rows to the player" {
  var window = Window(App.new(16))
  rows = window.press("\rb2").lines().map(row => "{row}")

  // The new rows are inside the panels of orders and baskets, just above their bottom border.
  border = first_basket_row + 4
  blank = "│{" ".repeat(39)}││{" ".repeat(37)}│"
  taller = rows[..border] + List.filled(6, blank) + rows[border..]
  shown = window.resize((100, 30)).lines()
  expect shown.size == 30
  for at, row in taller {
    expect shown[at].trim_end() == (" ".repeat(10) + row).trim_end()
  }
}

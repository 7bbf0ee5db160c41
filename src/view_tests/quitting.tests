// The q key and its question, and other detours that leave the game as it was.
import /src/app { App, new_game }
import /src/game { player }
import ./helpers/keyboard { down, escape }
import ./helpers/window { Window, idle_game, screen_after }

// Keys that neither bid nor place, nor go on from the table.
const idle_keys = [" ", "?\r", "??", "?a123\r", "q\rn", "qa123n", "n", "\t", down, "ss", "u"]

test "quitting a game that has begun needs a y" {
  (keys, quits) = each(
    ("q", true),
    (" q", false),
    (" qy", true),
    (" qny", false),
    ("b\r  q", false),
    ("sq", true),
    ("s1q", false),
    ("s1qy", true),
  )
  var window = Window(idle_game())
  _ = window.press(keys)
  expect window.session.has_quit() == quits
}

test "in deal 16, Escape answers the question on quitting, and u still takes back" {
  var window = Window(App.new(16))
  placed = window.press("\rb2")
  expect placed.contains("You have 10 coins")
  expect window.press("q").contains("Leave the quay?")
  expect window.press(escape) == placed

  back = window.press("u")
  expect back.contains("and repay 8.") and back.contains("You have 2 coins")
}

test "reading the rules, or thinking of quitting, leaves the game as it was" {
  detour = each("?b a1\r", "?\r", "??", "qb a1\rn")
  expect screen_after(idle_game(), " b\r {detour}") == screen_after(idle_game(), " b\r ")
}

test "until the last Enter, other keys than a, 1, 2 and 3 place nothing, and nor does quitting" (
  seed: u32,
  detours: [u8; 18],
) {
  var window = Window(new_game(seed))
  first_hand = window.app.sitting.game.hand(player)
  for lot, detour in detours {
    keys = "b ".repeat(8) + idle_keys[detour % idle_keys.size]
    _ = window.press(keys + if lot < 17 { "\r" } else { "qy" })
    expect window.app.sitting.game.hand(player) == first_hand
  }

  expect window.app.sitting.game.is_over() and window.session.has_quit()
}

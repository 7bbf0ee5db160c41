// The marker on the selected basket: when it stays, where it goes, and that it's in view.
import /src/actions { Action, row_in_store }
import /src/app { App, new_game }
import /src/fixtures { dodo, game_of, ngowe, unwanted }
import /src/game { Game, player }
import /src/sitting { Sitting }
import ./helpers/keyboard { choose, down, end, escape, home }
import ./helpers/model { first_useful_row, fruit_text }
import ./helpers/reading { basket_rows, first_basket_row }
import ./helpers/window { Window, app_with, screen_after }

fn keys_for(action: Action, game: Game) -> Text {
  match action {
    :bid => "b"
    :pass => " "
    :go_on => "\r"
    :choose(row) => choose(1 + (row_in_store(game, row) else 0))
    :place(slot) => "{slot + 1}"
    :place_all => "a"
    // A refusal leaves the board open.
    :swap(at, slot) => "s{down.repeat(at)}{slot + 1}{escape}"
    :take_back => "u"
  }
}

// A plain model of which basket is marked after an action, if `marked` was before it.
fn model_marker(marked: Size?, action: Action, was: Game, game: Game) -> Size? {
  store = game.store(player)
  first_useful = try store.get(first_useful_row(game))
  match action {
    :choose(row) => store[row % store.size]
    :place(_) | :place_all | :swap(_, _) if game != was => first_useful
    :take_back if game != was => store.filter(id => not was.store(player).has(id))[0]
    else => if marked is some(id) and game.age(id) < 14 { id } else { first_useful }
  }
}

fn check_marker(sitting: Sitting, screen: Str, marked: Size?) {
  expect sitting.selected == marked
  id = marked else return
  game = sitting.game
  shown = basket_rows(screen).filter(row => row.starts_with("▸"))
  expect shown.size == 1 and shown[0].starts_with("▸{fruit_text(game.baskets[id], game.clock)}")
}

// Presses ↓ on the board, the rules and the question on quitting, and comes back from each.
const look_around = "s{down}s?{down}\rq{down}n"

test "in deal 16, a click selects a basket, and a digit places that one" {
  var window = Window(App.new(16))
  _ = window.press("\rb")
  clicked = window.click(column: 50, row: first_basket_row + 2)
  expect basket_rows(clicked)[2].starts_with("▸Ngowe ripe 1 left")

  placed = window.press("3")
  expect placed.contains("The stall pays you 6.") and placed.contains("You have 8 coins")
  left = basket_rows(placed)
  expect left.size == 3 and left[0].starts_with("▸Boribo")
  expect left[1].starts_with("Ngowe ripe 2 left") and left[2].starts_with("Dodo")
}

test "in deal 215, End and Home select the last and first of six baskets, and scroll to them" {
  var window = Window(App.new(215))
  expect window.press("\r   b\r b").contains("Your baskets (6)")
  expect basket_rows(window.press(end))[3].starts_with("▸Boribo soft 3 left")
  expect basket_rows(window.press(home))[0].starts_with("▸Ngowe soft 1 left")
}

test "in deal 267, the chosen Boribo is still selected after two passes, and the stall gets it" {
  chosen = "b\r{choose(3)}"
  expect screen_after(new_game(267), chosen).contains("▸Boribo green 2 left order 3 in 2")
  expect basket_rows(screen_after(new_game(267), "{chosen}  "))[2]
    .starts_with("▸Boribo ripe 4 left")

  placed = screen_after(new_game(267), "{chosen}  3")
  expect placed.contains("You have 8 coins") and placed.contains("Your baskets (3)")
  expect basket_rows(placed).count(row => row.contains("Ngowe")) == 3

  sold_out = screen_after(new_game(267), "{chosen}  3a a")
  expect sold_out.contains("You have 38 coins") and sold_out.contains("Your baskets (0)")
}

test "in deal 49, a first lot selects a basket of use, and a pass keeps the one that's chosen" {
  expect basket_rows(screen_after(new_game(49), "b"))[1].starts_with("▸Ngowe")
  placed = screen_after(new_game(49), "b\r{down} 3")
  expect placed.contains("You have 8 coins")
  expect basket_rows(placed).map(row => row.words().list()[..2].join(" "))
    == ["Boribo green", "▸Ngowe ripe", "Dodo ripe"]
}

test "in deal 215, buying a second lot leaves the same basket selected" {
  screen = screen_after(new_game(215), "   b\r {choose(2)}b")
  expect screen.contains("You buy the lot for 18 coins.") and screen.contains("You have 0 coins")
  expect screen.contains("Your baskets (6)")
  expect basket_rows(screen)[0].starts_with("Ngowe")
  expect basket_rows(screen)[1].starts_with("▸Ngowe")
}

test "in deal 0, an a that places nothing leaves the same basket selected" {
  chosen = "b\r{choose(2)}"
  before = basket_rows(screen_after(new_game(0), chosen))
  expect before.filter(row => row.contains("Dodo"))[1].starts_with("▸")
  screen = screen_after(new_game(0), "{chosen}a")
  expect screen.contains("\nNo basket is best placed now.\n") and basket_rows(screen) == before
}

test "in deal 37, the marker moves up with its basket when one above it rots" {
  keys = "   b\r b\r {choose(3)}"
  before = basket_rows(screen_after(new_game(37), keys))
  expect before.size == 4 and before[0].starts_with("Boribo soft 1 left")
  expect before[2].starts_with("▸Ngowe soft 3 left")
  after = basket_rows(screen_after(new_game(37), "{keys} "))
  expect after.size == 3 and after[1].starts_with("▸Ngowe soft 2 left")
}

test "in deal 8, a basket stays selected through a rival's purchase, until it rots" {
  chosen = "b\r{choose(4)}"
  expect basket_rows(screen_after(new_game(8), chosen))[3].starts_with("▸Boribo ripe 1 left")
  pause = screen_after(new_game(8), "{chosen}    ")
  expect pause.contains("Baraka buys the lot for 16 coins.")
  expect basket_rows(pause)[3].starts_with("▸Boribo soft 1 left")
  expect basket_rows(screen_after(new_game(8), "{chosen}    \r"))[3]
    .starts_with("▸Boribo soft 1 left")

  left = basket_rows(screen_after(new_game(8), "{chosen}    \r "))
  expect left.size == 3 and left[1].starts_with("▸Ngowe soft")
}

test "in a list that scrolls, the marker stays in view as baskets above it rot" {
  lot = [dodo(4), ngowe(0), dodo(1), ngowe(2)]
  app = app_with(game_of(lot, [unwanted]))
  (nth, fruit) = each((2, "Ngowe soft 4"), (3, "Dodo soft 3"), (4, "Ngowe soft 2"))
  keys = "   b\r    b\r{choose(nth + each(0, 4))}"
  expect screen_after(app, keys).contains("Your baskets (8)")

  screen = screen_after(app, "{keys} ")
  expect screen.contains("Your baskets (6)")
  expect basket_rows(screen).size == 4
  expect basket_rows(screen).any(row => row.starts_with("▸{fruit} left"))
}

test "any keys and clicks leave a basket selected, if there is one" (seed: u32, choices: List<u8>) {
  var window = Window(new_game(seed))
  _ = window.draw()
  for choice in choices.first_items(60) {
    events = window.session.active_events()
    _ = window.send(events[choice % events.size])
    store = window.app.sitting.game.store(player)
    expect if window.app.sitting.selected is some(id) { store.has(id) } else { store.is_empty() }
  }
}

test "whatever the player does, the marker is in view, and where the plain model says" (
  seed: u32,
  turns: [(Size, Action, Action, u8); 8],
) {
  var window = Window(new_game(seed)), marked: Size? = none
  for (row, first, second, look_after) in turns {
    actions = [Action.pass, :choose(row), :pass, first, :pass, :bid, second, :go_on]
    for step, action in actions {
      was = window.app.sitting.game
      screen = window.press(keys_for(action, was))
      game = window.app.sitting.game
      if action is :place(_) {
        expect was.store(player).all(id => marked == id or game.store(player).has(id))
      }

      marked = model_marker(marked, action, was, game)
      check_marker(window.app.sitting, screen, marked)
      if step == look_after % actions.size {
        back = window.press(look_around)
        check_marker(window.app.sitting, back, marked)
      }
    }
  }
}

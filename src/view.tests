// A Session runs the view with no terminal.
import ./cards { OrderCard }
import ./fixtures { dodo, game_of, green_pair, ngowe, ripe_dodo }

fn app_with(game: Game) -> App { App { deal_number: 7, sitting: Sitting.new(game) } }

fn render(edit session: ui.Session, edit app: App) -> Text {
  session.render((edit provider) => with ui.View = edit provider { show(edit app) }).text()
}

// Returns the text on the screen after these keys are typed, with each run of spaces as one.
fn screen_after(take app: App, keys: Str) -> Text {
  var session = ui.Session.new((80, 24))
  session.send_keys(keys)
  render(edit session, edit app).lines().map(row => row.words().list().join(" ")).join("\n")
}

test "the lot is shown as it would arrive at each price" {
  screen = screen_after(app_with(game_of([dodo(3), ngowe(3)])), "")
  expect screen.contains("Boat 1 of 6, lot 1 of 3 You have 30 coins")
  expect screen.contains("Price ▸ 14 12 10 8 6")
  expect screen.contains("Dodo green green ripe ripe ripe")
  expect screen.contains("Worth 19 19 12 12 12")
  expect screen.contains("Profit +5 +7 +2 +4 +6")
}

test "Space passes, and the columns end at a price of nothing" {
  screen = screen_after(app_with(game_of([dodo(9)], [green_pair])), "     ")
  expect screen.contains("Price ▸ 2 1 0 │") and screen.contains("Dodo rotten rotten rotten │")
}

test "b bids, and Enter goes on to the next lot" {
  app = app_with(game_of([dodo(4), dodo(4)], [green_pair]))
  screen = screen_after(app, "b")
  expect screen.contains("You buy the lot for 14 coins.") and screen.contains("You have 16 coins")
  expect screen.contains("Amina, Baraka and Zawadi bid too")
  expect screen_after(app, "b\r").contains("lot 2 of 3")
}

test "prices that the player can't pay are marked" {
  app = app_with(game_of([dodo(9), dodo(9), dodo(9)], [green_pair]))
  expect screen_after(app, "b\r").contains("Profit short short short short -9")
}

const down = "\x1b[B"

test "everyone's orders are face up" {
  screen = screen_after(app_with(game_of([dodo(0)])), "")
  expect screen.contains("queue for ties: You > Amina > Baraka > Zawadi")
  expect screen.contains("Amina 30c 0 held ripe Dodo ○ soft any ○ green any ○○")
  expect screen.contains("1 Exporter green any ○○ 8 +3")
}

test "each basket shows how long it keeps, and its best use" {
  screen = screen_after(app_with(game_of([ngowe(0), dodo(6), ngowe(7), ngowe(6)])), "b")
  expect screen.contains("▸Ngowe green 5 left order 1 now!")
  expect screen.contains("Ngowe ripe 2 left order 3 in 2")
  expect screen.contains("Ngowe ripe 3 left spare")
}

test "the arrows choose a basket, a digit places it, and a places the rest" {
  app = app_with(game_of([ngowe(0), dodo(6), ngowe(0)]))
  expect screen_after(app, "b2").contains("That stall only takes ripe Dodo.")
  expect screen_after(app, "b{down}2").contains("The stall pays you 8.")
  expect screen_after(app, "b1").contains("1 Exporter green any ●○")
  expect screen_after(app, "b{down}2a").contains("You have 36 coins")
}

test "the player is told when a rival was ahead in the queue" {
  screen = screen_after(app_with(game_of([dodo(0)], [green_pair])), "b\r b")
  expect screen.contains("Zawadi buys the lot for 6 coins.") and screen.contains("You bid too")
}

test "the rules come first and fit the screen, and nothing is bought behind them" {
  rules = screen_after(App.new(1), "b")
  expect rules.contains("Stalls take ripe fruit, which turns soft after 4 steps.")
  expect rules.contains("adds to your\norders.") and not rules.contains("…")
  expect screen_after(App.new(1), "b\r").contains("For sale")
  expect screen_after(App.new(1), "\r?") == rules
}

// Nobody has an order for this fruit, so every lot falls through all eight prices.
fn idle_game() -> App { app_with(game_of([dodo(9)], [green_pair])) }

const pass_lot = "        \r"

test "the results name the winner, or all who tie" {
  tied = screen_after(idle_game(), pass_lot.repeat(18))
  expect tied.contains("You, Amina, Baraka and Zawadi share the win.")
  expect tied.contains("--deal 7")
  expect screen_after(idle_game(), "b\r" + pass_lot.repeat(17))
    .contains("sailed. Amina, Baraka and")

  // Only the player has an order for ripe fruit.
  won = app_with(game_of([dodo(7)], [ripe_dodo] + List.filled(11, green_pair)))
  expect screen_after(won, "ba\r" + pass_lot.repeat(17)).contains("You win.")
}

test "n starts the next deal, but only after the results" {
  expect screen_after(idle_game(), pass_lot.repeat(18) + "n") == screen_after(App.new(8), "\r")
  expect screen_after(idle_game(), "bn") == screen_after(idle_game(), "b")
}

test "quitting a game that has begun needs a y" {
  (keys, quits) = each(("q", true), (" q", false), (" qy", true), (" qny", false))
  var app = idle_game(), session = ui.Session.new((80, 24))
  session.send_keys(keys)
  _ = render(edit session, edit app)
  expect session.has_quit() == quits
}

test "a window of any size can be drawn, and one that's too small takes no bids" (
  columns: u8,
  rows: u8,
) {
  var app = idle_game(), session = ui.Session.new((Int(columns), Int(rows)))
  session.send_keys("b")
  _ = render(edit session, edit app)
  expect (app.sitting.game.clock == 1) == (columns >= 80 and rows >= 24)
}

test "nothing is cut off in a whole game" {
  var app = new_game(u32(each(0..6))), session = ui.Session.new((80, 24))
  while app.sitting.phase is not :finished {
    game = app.sitting.game
    is_bargain = not game.is_over() and game.rate <= 5 and game.can_afford(player)
    turn = if app.sitting.phase is not :bidding { "\r" } else if is_bargain { "b" } else { " " }
    for key in ["a", turn] {
      session.send_keys(key)
      screen = render(edit session, edit app)
      expect screen.contains("q quit") and not screen.contains("…")
    }
  }
}

test "any keys and clicks leave a basket selected, if there is one" (seed: u32, choices: List<u8>) {
  var app = new_game(seed), session = ui.Session.new((80, 24))
  _ = render(edit session, edit app)
  for choice in choices.first_items(60) {
    events = session.active_events()
    session.send_event(events[choice % events.size])
    _ = render(edit session, edit app)
    expect app.sitting.selected < max(app.sitting.game.store(player).size, 1)
  }
}

test "a long list of baskets scrolls, and the last can be placed" {
  orders = [ripe_dodo] + List.filled(11, OrderCard { ..ripe_dodo, variety: :boribo })
  app = app_with(game_of([ngowe(0), ngowe(0), dodo(0)], orders))
  keys = "  b\r  b{down.repeat(5)}"
  screen = screen_after(app, keys)
  expect screen.contains("Your baskets (6)") and screen.contains("▸Dodo ripe 4 left spare")
  expect screen_after(app, "{keys}1").contains("The stall pays you 8.")
}

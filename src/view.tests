// A Session runs the view with no terminal.
import ./fixtures { dodo, game_of, green_pair, ngowe }

fn app_with(game: Game) -> App { App { sitting: Sitting.new(game) } }

fn render(edit session: ui.Session, edit app: App) -> Text {
  session.render((edit provider) => with ui.View = edit provider { show(edit app) }).text()
}

// Returns the text on the screen after these keys are typed, with each run of spaces as one.
fn screen_after(take app: App, keys: Str) -> Text {
  var session = ui.Session.new((80, 24))
  session.send_keys(keys)
  render(edit session, edit app).lines().map(row => row.words().list().join(" ")).join("\n")
}

test "the lot is shown as it would arrive at each price" {
  screen = screen_after(app_with(game_of([dodo(3), ngowe(3)])), "")
  expect screen.contains("Boat 1 of 6, lot 1 of 3 You have 30 coins")
  expect screen.contains("Price ▸ 14 12 10 8 6")
  expect screen.contains("Dodo green green ripe ripe ripe")
  expect screen.contains("Worth 19 19 12 12 12")
  expect screen.contains("Profit +5 +7 +2 +4 +6")
}

test "Space passes, and the columns end at a price of nothing" {
  screen = screen_after(app_with(game_of([dodo(9)], [green_pair])), "     ")
  expect screen.contains("Price ▸ 2 1 0 │") and screen.contains("Dodo rotten rotten rotten │")
}

test "b bids, and Enter goes on to the next lot" {
  app = app_with(game_of([dodo(4), dodo(4)], [green_pair]))
  screen = screen_after(app, "b")
  expect screen.contains("You buy the lot for 14 coins.") and screen.contains("You have 16 coins")
  expect screen.contains("Amina, Baraka and Zawadi bid too")
  expect screen_after(app, "b\r").contains("lot 2 of 3")
}

test "prices that the player can't pay are marked" {
  app = app_with(game_of([dodo(9), dodo(9), dodo(9)], [green_pair]))
  expect screen_after(app, "b\r").contains("Profit short short short short -9")
}

const down = "\x1b[B"

test "everyone's orders are face up" {
  screen = screen_after(app_with(game_of([dodo(0)])), "")
  expect screen.contains("queue for ties: You > Amina > Baraka > Zawadi")
  expect screen.contains("Amina 30c 0 held ripe Dodo ○ soft any ○ green any ○○")
  expect screen.contains("1 Exporter green any ○○ 8 +3")
}

test "each basket shows how long it keeps, and its best use" {
  screen = screen_after(app_with(game_of([ngowe(0), dodo(6), ngowe(7), ngowe(6)])), "b")
  expect screen.contains("▸Ngowe green 5 left order 1 now!")
  expect screen.contains("Ngowe ripe 2 left order 3 in 2")
  expect screen.contains("Ngowe ripe 3 left spare")
}

test "the arrows choose a basket, a digit places it, and a places the rest" {
  app = app_with(game_of([ngowe(0), dodo(6), ngowe(0)]))
  expect screen_after(app, "b2").contains("That stall only takes ripe Dodo.")
  expect screen_after(app, "b{down}2").contains("The stall pays you 8.")
  expect screen_after(app, "b1").contains("1 Exporter green any ●○")
  expect screen_after(app, "b{down}2a").contains("You have 36 coins")
}

// Runs the app with no terminal.
import extra/term_ui as ui
import extra/tui
import /src/app { App, new_game }
import /src/fixtures { dodo, game_of, green_pair }
import /src/game { Game, player }
import /src/sitting { Sitting }
import /src/view { show }
import ./reading { squeezed }

// The app in a window of its own, with no terminal. Each method returns the text that it then
// shows.
pub data Window { app: App, session: ui.Session }

pub fn Window.new(take app: App, size: (Int, Int) = (80, 24)) -> Window {
  Window { app, session: ui.Session.new(size) }
}

pub fn Window.draw(edit self) -> Text {
  @session.render((edit provider) => with ui.View = edit provider { show(edit @app) }).text()
}

pub fn Window.press(edit self, keys: Str) -> Text {
  @session.send_keys(keys)
  @draw()
}

pub fn Window.send(edit self, event: tui.Event) -> Text {
  @session.send_event(event)
  @draw()
}

pub fn Window.click(edit self, column: Int, row: Int) -> Text {
  @send(:mouse(tui.MouseEvent { act: :press(:left), column, row, mods: :plain }))
}

pub fn Window.resize(edit self, size: (Int, Int)) -> Text {
  @session.resize(size)
  @draw()
}

// The table of a fixed game, which goes by the number 7 though those aren't that deal's cards.
pub fn app_with(game: Game) -> App { App { deal_number: 7, sitting: Sitting.new(game) } }

// Nobody has an order for this fruit, so every lot falls through all eight prices.
pub fn idle_game() -> App { app_with(game_of([dodo(9)], [green_pair])) }

// The squeezed screen, after these keys are typed.
pub fn screen_after(take app: App, keys: Str) -> Text {
  var window = Window(app)
  squeezed(window.press(keys))
}

// The game of this deal, after these keys are typed at its table.
pub fn game_after(deal_number: u32, keys: Str) -> Game {
  var window = Window(new_game(deal_number))
  _ = window.press(keys)
  window.app.sitting.game
}

// Calls `check` with each screen of a game. The player bids late, and places only at some prices,
// so that their store holds fruit of many ages.
pub fn play_through(deal_number: u32, check: fn(Sitting, Str)) {
  var window = Window(new_game(deal_number)), keys = ""
  loop {
    screen = window.press(keys)
    check(window.app.sitting, screen)
    game = window.app.sitting.game
    keys = match window.app.sitting.phase {
      :bidding if game.rate <= 3 + game.lot % 3 and game.can_afford(player) => "b"
      :bidding => if game.clock % 3 == 0 { "a " } else { " " }
      :after_lot(_) => "\r"
      :finished => return
    }
  }
}

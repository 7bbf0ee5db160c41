// The whole screen, and what each key does.
import extra/term_ui as ui
import ./cards { boat_count, deal, lots_per_boat }
import ./game { Game, hand_size }
import ./look { banner, bold, coins, faint, line, run }
import ./quay_view
import ./sitting { Sitting, player }
import ./traders_view

const screen_columns = 80
const order_keys: [Char; hand_size] = ['1', '2', '3']

pub type App { sitting: Sitting }

pub fn App.new(seed: Int) -> App { App { sitting: Sitting.new(Game.new(deal(seed))) } }

// This runs again after every key, so it changes the state only inside `if ui.is_pressed(…)`.
pub fn show(edit app: App) {
  ui.row(height: :fill, () => {
    ui.spacer()
    ui.column(width: :fixed(screen_columns), () => {
      title_bar(app.sitting)
      if app.sitting.phase is not :finished { table_screen(edit app.sitting) }
      if ui.is_pressed(:char('q')) { ui.quit() }
    })

    ui.spacer()
  })
}

fn title_bar(sitting: Sitting) {
  game = sitting.game
  lot = if sitting.phase is :bidding { game.lot } else { game.lot - 1 }
  boat = "Boat {lot / lots_per_boat + 1} of {boat_count}"
  progress = "{boat}, lot {lot % lots_per_boat + 1} of {lots_per_boat}"
  purse = "You have {coins(game.traders[player].coins)} "
  ui.label(
    " MANGOES ON THE QUAY".pad_end(30) + progress.pad_end(25) + purse.pad_start(25),
    style: banner,
  )
}

fn table_screen(edit sitting: Sitting) {
  quay_view.show(sitting)
  traders_view.show(edit sitting)
  ui.column(height: :fixed(2), padding: (1, 0), () => ui.text(sitting.news))

  if ui.is_pressed(:char('b')) { sitting.bid() }
  if ui.is_pressed(:char(' ')) { sitting.pass() }
  if ui.is_pressed(:enter) { sitting.go_on() }
  for slot, key in order_keys {
    if ui.is_pressed(:char(key)) { sitting.place_selected(slot) }
  }

  if ui.is_pressed(:char('a')) { sitting.place_all() }
  key_bar(turn_keys(sitting) + placing_keys(sitting) + [("q", "quit")])
}

fn turn_keys(sitting: Sitting) -> List<(Text, Text)> {
  if sitting.phase is :bidding {
    return [("b", "bid {sitting.game.price()}"), ("space", "pass")]
  }

  [("enter", if sitting.game.is_over() { "end the game" } else { "next lot" })]
}

fn placing_keys(sitting: Sitting) -> List<(Text, Text)> {
  if sitting.game.store(player).is_empty() { return [] }
  [("↑↓", "basket"), ("1-3", "place it"), ("a", "place all")]
}

fn key_bar(keys: [(Text, Text)]) {
  line(keys.flat_map(((key, action)) => [run(" {key}", bold), run(" {action} ", faint)]))
}

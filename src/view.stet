// The whole screen, and what each key does.
import extra/term_ui as ui
import ./cards { boat_count, deal, lots_per_boat }
import ./game { Game }
import ./look { banner, coins }
import ./quay_view
import ./sitting { Sitting, player }

const screen_columns = 80

pub type App { sitting: Sitting }

pub fn App.new(seed: Int) -> App { App { sitting: Sitting.new(Game.new(deal(seed))) } }

// This runs again after every key, so it changes the state only inside `if ui.is_pressed(…)`.
pub fn show(edit app: App) {
  ui.row(height: :fill, () => {
    ui.spacer()
    ui.column(width: :fixed(screen_columns), () => {
      title_bar(app.sitting)
      if app.sitting.phase is not :finished { table_screen(edit app.sitting) }
      if ui.is_pressed(:char('q'), help: "quit") { ui.quit() }
      ui.key_help()
    })

    ui.spacer()
  })
}

fn title_bar(sitting: Sitting) {
  game = sitting.game
  lot = if sitting.phase is :bidding { game.lot } else { game.lot - 1 }
  boat = "Boat {lot / lots_per_boat + 1} of {boat_count}"
  progress = "{boat}, lot {lot % lots_per_boat + 1} of {lots_per_boat}"
  purse = "You have {coins(game.traders[player].coins)} "
  ui.label(
    " MANGOES ON THE QUAY".pad_end(30) + progress.pad_end(25) + purse.pad_start(25),
    style: banner,
  )
}

fn table_screen(edit sitting: Sitting) {
  quay_view.show(sitting)
  ui.spacer()
  ui.column(height: :fixed(2), padding: (1, 0), () => ui.text(sitting.news))

  if sitting.phase is :bidding {
    if ui.is_pressed(:char('b'), help: "bid {sitting.game.price()}") { sitting.bid() }
    if ui.is_pressed(:char(' '), help: "pass") { sitting.pass() }
  } else {
    next = if sitting.game.is_over() { "end the game" } else { "next lot" }
    if ui.is_pressed(:enter, help: next) { sitting.go_on() }
  }
}

// Lays out the whole screen. keys.stet says what each key does.
import extra/term_ui as ui
import ./app { App }
import ./cards { boat_count, lots_per_boat }
import ./game { player }
import ./keys { Hints }
import ./look { banner, bold, coins, faint, line, run }
import ./pages
import ./quay_view
import ./sitting { Sitting }
import ./traders_view

const screen_columns = 80
const screen_rows = 24

// This runs several times for each event, so the app may change only in answer to one. That happens
// in keys.stet, and in the two lists of traders_view, which follow the arrows and the mouse.
pub fn show(edit app: App) {
  ui.with_size((columns, rows) => {
    if columns < screen_columns or rows < screen_rows {
      ui.text("Make the window at least {screen_columns} by {screen_rows} to play, or press q.")
    } else {
      ui.row(height: :fill, () => {
        ui.spacer()
        ui.column(width: :fixed(screen_columns), () => draw_screen(edit app))
        ui.spacer()
      })

      keys.handle_screen(edit app)
    }
  })

  keys.handle_quit(edit app)
  if app.is_confirming_quit { quit_dialog(edit app) }
}

fn draw_screen(edit app: App) {
  title_bar(app.sitting)
  match app.screen() {
    :rules(page) => pages.rules(page)
    :results => pages.results(app.sitting, app.deal_number)
    :board(_) | :table => draw_table(edit app)
  }

  key_bar(keys.hints(app))
}

fn title_bar(sitting: Sitting) {
  game = sitting.game
  lot = if sitting.phase is :bidding { game.lot } else { game.lot - 1 }
  boat = "Boat {lot / lots_per_boat + 1} of {boat_count}"
  progress = "{boat}, lot {lot % lots_per_boat + 1} of {lots_per_boat}"
  purse = "You have {coins(game.traders[player].coins)} "
  ui.label(
    " MANGOES ON THE QUAY".pad_end(30) + progress.pad_end(25) + purse.pad_start(25),
    style: banner,
  )
}

fn draw_table(edit app: App) {
  quay_view.show(app.sitting)
  traders_view.show(edit app)
  ui.column(height: :fixed(2), padding: (1, 0), () => ui.text(app.sitting.news))
}

fn quit_dialog(edit app: App) {
  ui.dialog("quit", "Leave the quay?", () => {
    ui.label(" This game won't be saved.")
    key_bar(keys.quit_dialog_hints)
    keys.handle_quit_dialog(edit app)
  })
}

fn key_bar(hints: Hints) {
  line(hints.flat_map(((key, action)) => [run(" {key}", bold), run(" {action} ", faint)]))
}

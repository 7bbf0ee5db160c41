// The whole screen, and what each key does.
import extra/term_ui as ui
import ./cards { boat_count, deal, lots_per_boat }
import ./game { BoardSlot, Game, hand_size }
import ./look { banner, bold, coins, faint, line, run }
import ./pages { RulesPage }
import ./planning { best_swap }
import ./quay_view
import ./sitting { Sitting, player }
import ./traders_view

const screen_columns = 80
const screen_rows = 24
const order_keys: [Char; hand_size] = ['1', '2', '3']

pub type App {
  deal_number: u32,
  sitting: Sitting,
  // The card that's chosen on the board, while the board is open.
  chosen_card: BoardSlot? = none,
  // The page that's being read, while the rules are open.
  rules_page: RulesPage? = none,
  is_confirming_quit: Bool = false,
}

// The first game opens with the rules.
pub fn App.new(deal_number: u32) -> App { App { ..new_game(deal_number), rules_page: :auction } }

fn new_game(deal_number: u32) -> App {
  App { deal_number, sitting: Sitting.new(Game.new(deal(deal_number))) }
}

// This runs again after every key, so it changes the state only inside `if ui.is_pressed(…)`.
pub fn show(edit app: App) {
  ui.with_size((columns, rows) => {
    if columns < screen_columns or rows < screen_rows {
      ui.text("Make the window at least {screen_columns} by {screen_rows} to play, or press q.")
    } else {
      ui.row(height: :fill, () => {
        ui.spacer()
        ui.column(width: :fixed(screen_columns), () => page(edit app))
        ui.spacer()
      })
    }
  })

  if ui.is_pressed(:char('q')) {
    if app.has_game_to_lose() { app.is_confirming_quit = true } else { ui.quit() }
  }

  if app.is_confirming_quit { quit_dialog(edit app) }
}

fn App.has_game_to_lose(self) -> Bool {
  game = @sitting.game
  (game.clock > 0 or game.has_swapped(player)) and @sitting.phase is not :finished
}

fn page(edit app: App) {
  title_bar(app.sitting)
  is_finished = app.sitting.phase is :finished
  if app.rules_page is some(rules_page) {
    pages.rules(rules_page)
    turn_page = if rules_page is :auction {
      ("→", "swapping and taking back")
    } else {
      ("←", "the auction")
    }

    key_bar([turn_page, ("enter", if is_finished { "back" } else { "play" }), ("q", "quit")])
    if ui.is_pressed(:right) { app.rules_page = :swapping }
    if ui.is_pressed(:left) { app.rules_page = :auction }
    if ui.is_pressed(:enter) or ui.is_pressed(:escape) or ui.is_pressed(:char('?')) {
      app.rules_page = none
    }

    return
  }

  if is_finished {
    pages.results(app.sitting, app.deal_number)
    key_bar([("n", "new game"), ("?", "rules"), ("q", "quit")])
    if ui.is_pressed(:char('n')) { app = new_game(app.deal_number +% 1) }
  } else {
    table_screen(edit app.sitting, edit app.chosen_card, app.is_confirming_quit)
  }

  if ui.is_pressed(:char('?')) { app.rules_page = :auction }
}

fn quit_dialog(edit app: App) {
  ui.dialog("quit", "Leave the quay?", () => {
    ui.label(" This game won't be saved.")
    key_bar([("y", "quit"), ("n", "keep playing")])
    if ui.is_pressed(:char('y')) { ui.quit() }
    if ui.is_pressed(:char('n')) or ui.is_pressed(:escape) { app.is_confirming_quit = false }
  })
}

fn title_bar(sitting: Sitting) {
  game = sitting.game
  lot = if sitting.phase is :bidding { game.lot } else { game.lot - 1 }
  boat = "Boat {lot / lots_per_boat + 1} of {boat_count}"
  progress = "{boat}, lot {lot % lots_per_boat + 1} of {lots_per_boat}"
  purse = "You have {coins(game.traders[player].coins)} "
  ui.label(
    " MANGOES ON THE QUAY".pad_end(30) + progress.pad_end(25) + purse.pad_start(25),
    style: banner,
  )
}

fn table_screen(edit sitting: Sitting, edit chosen_card: BoardSlot?, is_confirming_quit: Bool) {
  offers_take_back = chosen_card is none and not is_confirming_quit and sitting.can_take_back()
  quay_view.show(sitting)
  traders_view.show(edit sitting, edit chosen_card, offers_take_back)
  ui.column(height: :fixed(2), padding: (1, 0), () => ui.text(sitting.news))

  if chosen_card is some(at) {
    if handle_board_keys(edit sitting, at) { chosen_card = none }
    key_bar([("↑↓", "card"), ("1-3", "give up that order for it"), ("s", "close")] + other_keys)
  } else {
    handle_table_keys(edit sitting)
    if not sitting.game.is_over() and ui.is_pressed(:char('s')) { chosen_card = 0 }
    key_bar(turn_keys(sitting) + placing_keys(sitting) + swapping_keys(sitting.game) + other_keys)
  }
}

// Returns whether a key has closed the board.
fn handle_board_keys(edit sitting: Sitting, chosen: BoardSlot) -> Bool {
  for slot, key in order_keys {
    if ui.is_pressed(:char(key)) { return sitting.swap(chosen, slot) }
  }

  ui.is_pressed(:char('s')) or ui.is_pressed(:escape)
}

fn handle_table_keys(edit sitting: Sitting) {
  if ui.is_pressed(:char('b')) { sitting.bid() }
  if ui.is_pressed(:char(' ')) { sitting.pass() }
  if ui.is_pressed(:enter) { sitting.go_on() }
  for slot, key in order_keys {
    if ui.is_pressed(:char(key)) { sitting.place_selected(slot) }
  }

  if ui.is_pressed(:char('a')) { sitting.place_all() }
  if ui.is_pressed(:char('u')) { sitting.take_back() }
}

const other_keys: List<(Text, Text)> = [("?", "rules"), ("q", "quit")]

fn turn_keys(sitting: Sitting) -> List<(Text, Text)> {
  if sitting.phase is :bidding {
    return [("b", "bid {sitting.game.price()}"), ("space", "pass")]
  }

  [("enter", if sitting.game.is_over() { "end the game" } else { "next lot" })]
}

fn placing_keys(sitting: Sitting) -> List<(Text, Text)> {
  if sitting.game.store(player).is_empty() { return [] }
  [("↑↓", "basket"), ("1-3", "place"), ("a", "all")]
}

fn swapping_keys(game: Game) -> List<(Text, Text)> {
  if game.is_over() { return [] }
  if best_swap(game, player) is some(swap) and swap.gain > 0 { return [("s", "swap +{swap.gain}")] }
  [("s", "swap")]
}

fn key_bar(keys: [(Text, Text)]) {
  line(keys.flat_map(((key, action)) => [run(" {key}", bold), run(" {action} ", faint)]))
}

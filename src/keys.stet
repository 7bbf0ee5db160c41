// What each key does, and how the bottom row lists it. The arrows that choose a basket or a card
// aren't here, since the lists in traders_view take them.
import extra/term_ui as ui
import ./app { App }
import ./gains { best_swap }
import ./game { BoardSlot, Game, hand_size, player }
import ./pages { RulesPage }
import ./sitting { Sitting }

const order_keys: [Char; hand_size] = ['1', '2', '3']

// Handles the keys of the screen that's showing, apart from q.
pub fn handle_screen(edit app: App) {
  match app.screen() {
    // Here ? closes the rules, so it mustn't open them below.
    :rules(_) => return handle_rules(edit app)
    :results => if ui.is_pressed(:char('n')) { app = app.next_game() }
    :board(chosen) => handle_board(edit app, chosen)
    :table => handle_table(edit app)
  }

  if ui.is_pressed(:char('?')) { app.rules_page = :auction }
}

fn handle_rules(edit app: App) {
  if ui.is_pressed(:right) { app.rules_page = :swapping_and_taking_back }
  if ui.is_pressed(:left) { app.rules_page = :auction }
  if ui.is_pressed(:enter) or ui.is_pressed(:escape) or ui.is_pressed(:char('?')) {
    app.rules_page = none
  }
}

fn handle_board(edit app: App, chosen: BoardSlot) {
  for slot, key in order_keys {
    // A swap that's refused leaves the board open.
    if ui.is_pressed(:char(key)) and app.sitting.swap(chosen, slot) { app.chosen_card = none }
  }

  if ui.is_pressed(:char('s')) or ui.is_pressed(:escape) { app.chosen_card = none }
}

fn handle_table(edit app: App) {
  if ui.is_pressed(:char('b')) { app.sitting.bid() }
  if ui.is_pressed(:char(' ')) { app.sitting.pass() }
  if ui.is_pressed(:enter) { app.sitting.go_on() }
  for slot, key in order_keys {
    if ui.is_pressed(:char(key)) { app.sitting.place_selected(slot) }
  }

  if ui.is_pressed(:char('a')) { app.sitting.place_all() }
  if ui.is_pressed(:char('u')) { app.sitting.take_back() }
  if not app.sitting.game.is_over() and ui.is_pressed(:char('s')) { app.chosen_card = 0 }
}

pub fn handle_quit(edit app: App) {
  if ui.is_pressed(:char('q')) {
    if app.has_game_to_lose() { app.is_confirming_quit = true } else { ui.quit() }
  }
}

// This has to be called inside the dialog, which keeps every key from the handlers outside it.
pub fn handle_quit_dialog(edit app: App) {
  if ui.is_pressed(:char('y')) { ui.quit() }
  if ui.is_pressed(:char('n')) or ui.is_pressed(:escape) { app.is_confirming_quit = false }
}

// Each is a key's name, and what it does.
pub type Hints = List<(Text, Text)>

pub const quit_dialog_hints: Hints = [("y", "quit"), ("n", "keep playing")]
const board_hints: Hints = [("↑↓", "card"), ("1-3", "give up that order for it"), ("s", "close")]
const other_hints: Hints = [("?", "rules"), ("q", "quit")]

pub fn hints(app: App) -> Hints {
  sitting = app.sitting
  match app.screen() {
    :rules(page) => rules_hints(page, sitting)
    :results => [("n", "new game")] + other_hints
    :board(_) => board_hints + other_hints
    :table =>
      turn_hints(sitting) + placing_hints(sitting) + swapping_hints(sitting.game) + other_hints
  }
}

fn rules_hints(page: RulesPage, sitting: Sitting) -> Hints {
  turn_page = match page {
    :auction => ("→", "swapping and taking back")
    :swapping_and_taking_back => ("←", "the auction")
  }

  [turn_page, ("enter", if sitting.phase is :finished { "back" } else { "play" }), ("q", "quit")]
}

fn turn_hints(sitting: Sitting) -> Hints {
  if sitting.phase is :bidding {
    return [("b", "bid {sitting.game.price()}"), ("space", "pass")]
  }

  [("enter", if sitting.game.is_over() { "end the game" } else { "next lot" })]
}

fn placing_hints(sitting: Sitting) -> Hints {
  if sitting.game.store(player).is_empty() { return [] }
  [("↑↓", "basket"), ("1-3", "place"), ("a", "all")]
}

fn swapping_hints(game: Game) -> Hints {
  if game.is_over() { return [] }
  if best_swap(game, player) is some(swap) and swap.gain > 0 { return [("s", "swap +{swap.gain}")] }
  [("s", "swap")]
}

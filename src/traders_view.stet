// The bottom of the screen: the rivals' orders or the board, and the player's orders and baskets.
import extra/term_ui as ui
import extra/tui { Run }
import ./app { App }
import ./cards { Fruit, OrderCard, Stage, stage_at }
import ./gains { swap_gains }
import ./game { BoardSlot, Game, Order, board_size, player }
import ./look { bold, chip, faint, good, line, run, signed }
import ./news { name_of }
import ./planning { Move, plan_for_store }
import ./rivals { Rival }

pub fn show(edit app: App) {
  if app.chosen_card is some(at) {
    app.chosen_card = board_panel(app.sitting.game, at)
  } else {
    rivals_panel(app.sitting.game)
  }

  ui.row(height: :fill, () => {
    orders_panel(app.sitting.game)
    store_panel(edit app)
  })
}

fn variety_title(card: OrderCard) -> Str { card.variety?.title else "any" }

// One mark for each basket that the order takes, which is solid once it's been placed.
fn progress(order: Order) -> Text {
  "●".repeat(order.filled) + "○".repeat(order.card.baskets - order.filled)
}

// As in "ripe Dodo ●○○".
fn order_runs(order: Order) -> List<Run> {
  [
    chip(order.card.customer.wants),
    run(" {variety_title(order.card).pad_end(6)} {progress(order).pad_end(3)}"),
  ]
}

fn rivals_panel(game: Game) {
  queue = game.queue().map(seat => name_of(seat)).join(" > ")
  ui.panel(
    "Rivals' orders · queue for ties: {queue}",
    padding: (1, 0),
    () => for rival in Rival.all {
      coins = "{game.traders[rival.seat].coins}".pad_start(3)
      held = "{game.store(rival.seat).size}".pad_start(2)
      var row: List<Run> = [run(rival.title.pad_end(7), bold), run("{coins}c {held} held")]
      for order in game.hand(rival.seat) { row += [run(" ")] + order_runs(order) }
      line(row)
    },
  )
}

// Returns the card that's chosen now.
fn board_panel(game: Game, chosen: BoardSlot) -> BoardSlot {
  state = if game.has_swapped(player) { "you've used" } else { "you haven't used" }
  gains = swap_gains(game, player)
  var now_chosen = chosen
  ui.panel(
    "The board, with each swap's gain · {state} this boat's swap",
    height: :fixed(board_size + 2),
    () => {
      now_chosen = ui.list("board", board_size, chosen, at => {
        board_row(at, game.board_card(at), gains[at], is_chosen: at == chosen)
      })
    },
  )

  now_chosen
}

// As in "▸2 green any ○○ 8 each +3 bonus for 1: +18 for 2: +18 for 3: +10".
fn board_row(at: BoardSlot, card: OrderCard, gains: [Int], is_chosen: Bool) {
  marker = if is_chosen { "▸" } else { " " }
  bonus = if card.bonus > 0 { "+{card.bonus} bonus" } else { "" }
  var row: List<Run> = [run("{marker}{at + 1} ", bold)]
  row += order_runs(Order { card })
  row.push(run("{card.pay} each".pad_start(8) + bonus.pad_start(9)))
  for slot, gain in gains {
    row.push(run("   for {slot + 1}:"))
    row.push(run(signed(gain).pad_start(4), if gain > 0 { good } else { faint }))
  }

  line(row)
}

fn orders_panel(game: Game) {
  ui.panel("Your orders", width: :fixed(41), padding: (1, 0), () => {
    ui.label("each bonus", style: faint, align: :right)
    for slot, order in game.hand(player) {
      card = order.card
      bonus = if card.bonus > 0 { "+{card.bonus}" } else { "" }
      var row: List<Run> = [run("{slot + 1} ", bold), run(card.customer.title.pad_end(9))]
      row += order_runs(order)
      row.push(run("{card.pay}".pad_start(3) + bonus.pad_start(4)))
      line(row)
    }
  })
}

fn store_panel(edit app: App) {
  held = app.sitting.game.store(player).size
  offer = if app.offers_take_back() { " · u take back" } else { "" }
  takes_focus = app.screen() is :table
  ui.panel("Your baskets ({held}){offer}", width: :fill, () => {
    edit sitting = app.sitting
    selected = sitting.selected else return empty_store(sitting.game)
    if basket_list(sitting.game, selected, takes_focus) is some(id) { sitting.select(id) }
  })
}

fn empty_store(game: Game) {
  hint = if game.is_over() { "No baskets left." } else { "Buy a lot to fill your orders." }
  ui.label(" {hint}", style: faint)
}

// Returns the id of another basket, if a key or the mouse has just moved to one.
fn basket_list(game: Game, selected: Size, takes_focus: Bool) -> Size? {
  store = game.store(player)
  moves = plan_for_store(game, player).moves
  row = store.find(selected) else panic("the selected basket isn't in the store")
  new_row = ui.list("store", store.size, row, takes_focus, at => {
    move = moves.first_where(planned => planned.basket == at)
    basket_row(game.fruit(store[at]), move, is_selected: at == row)
  })

  if new_row != row { store[new_row] } else { none }
}

fn basket_row(fruit: Fruit, move: Move?, is_selected: Bool) {
  marker = if is_selected { "▸" } else { " " }
  line([
    run("{marker}{fruit.variety.title}".pad_end(8)),
    chip(stage_at(fruit.age)),
    run(" {steps_in_stage(fruit.age)} left "),
    advice(move),
  ])
}

// How many more steps it takes for fruit of this age to reach its next stage.
fn steps_in_stage(age: Int) -> Int {
  next = Stage.all.first_where(stage => stage.from_age > age) else panic("stored fruit is rotten")
  next.from_age - age
}

fn advice(move: Move?) -> Run {
  Move { slot, wait, .. } = move else return run("spare", faint)
  if wait == 0 { run("order {slot + 1} now!", good) } else { run("order {slot + 1} in {wait}") }
}

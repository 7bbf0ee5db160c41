// The top of the screen: the lot that's for sale, and those that wait behind it.
import extra/term_ui as ui
import extra/tui { Run, Style }
import ./cards { Fruit, lot_count, max_lot_size, stage_at }
import ./game { Game, player }
import ./look { bold, chip, coins, faint, good, line, plain, run, signed }
import ./news { name_of }
import ./sitting { Hammer, Sitting }
import ./worth { lot_worth }

const prices_shown = 5
const label_width = 10

// A row for each basket, three for figures and two for the border.
const panel_height = max_lot_size + 5

const dhow = [
  `        |\.         `,
  `        |  \.       `,
  `        |    \.     `,
  `        |______\    `,
  `  \-----+-------7   `,
  `~~~\___________/~~~~~~~`,
]

pub fn show(sitting: Sitting) {
  game = sitting.game
  ui.row(height: :fixed(panel_height), () => {
    if sitting.phase is :after_lot(hammer) {
      hammer_panel(hammer)
      waiting_panel(game, game.lot)
    } else {
      sale_panel(game)
      waiting_panel(game, game.lot + 1)
    }
  })
}

fn figure(text: Str, style: Style) -> Run { run("{text}  ".pad_start(7), style) }

// Each column shows what the player would get by buying at that price.
fn sale_panel(game: Game) {
  var prices: List<Run> = [run("Price".pad_end(label_width), bold)]
  var worths: List<Run> = [run("Worth".pad_end(label_width))]
  var profits: List<Run> = [run("Profit".pad_end(label_width))]
  columns = min(prices_shown, game.rate + 1)
  for passes in 0..columns {
    price = game.price_at(game.rate - passes)
    worth = lot_worth(game, player, passes)
    is_affordable = price <= game.traders[player].coins
    prices.push(if passes == 0 { figure("▸ {price}", bold) } else { figure("{price}", plain) })
    worths.push(figure("{worth}", plain))
    profits.push(
      if is_affordable {
        figure(signed(worth - price), if worth > price { good } else { faint })
      } else {
        run(" short ", faint)
      }
    )
  }

  ui.panel("For sale, as it would arrive at each price", width: :fill, padding: (1, 0), () => {
    line(prices)
    for fruit in game.fruit_in_lot(game.lot) {
      var row: List<Run> = [run(fruit.variety.title.pad_end(label_width))]
      for passes in 0..columns { row.push(chip(stage_at(fruit.age + passes + 1))) }
      line(row)
    }

    ui.spacer()
    line(worths)
    line(profits)
  })
}

fn fruit_runs(fruit: Fruit) -> List<Run> {
  [run(fruit.variety.title.pad_end(7)), chip(stage_at(fruit.age))]
}

fn hammer_panel(hammer: Hammer) {
  title = if hammer.outcome is :sold(_, _) { "Sold" } else { "Unsold" }
  ui.panel(title, width: :fill, padding: (1, 0), () => {
    ui.label(verdict(hammer), style: bold)
    for fruit in hammer.fruit { line(fruit_runs(fruit)) }
    ui.spacer()
    if hammer.outcome is :sold(buyer, _) and hammer.bidders.size > 1 {
      others = hammer.bidders.filter(seat => seat != buyer).sorted().map(seat => name_of(seat))
      ui.text("{look.listed(others)} bid too, but stood further back in the queue.")
    }
  })
}

fn verdict(hammer: Hammer) -> Text {
  :sold(buyer, price) = hammer.outcome else return "Nobody wants it, so the crows get it."
  buys = if buyer == player { "buy" } else { "buys" }
  "{name_of(buyer)} {buys} the lot for {coins(price)}."
}

// Shows the next two lots that are on the quay, from `first` on.
fn waiting_panel(game: Game, first: Size) {
  lots = [first, first + 1].map(lot => game.fruit_in_lot(lot)).filter(lot => not lot.is_empty())
  title = if lots.is_empty() { "The harbor" } else { "Ripening on the quay" }
  ui.panel(title, width: :fixed(31), () => {
    if lots.is_empty() { return harbor(first < lot_count) }
    ui.row(
      gap: 1,
      () => for position, lot in lots {
        ui.column(width: :fixed(14), () => {
          ui.label(if position == 0 { "Next" } else { "Then" }, style: faint)
          for fruit in lot { line(fruit_runs(fruit)) }
        })
      },
    )
  })
}

fn harbor(has_more_boats: Bool) {
  if not has_more_boats { return ui.text(" No more boats today.", style: faint) }
  for row in dhow { ui.label(" {row}", style: Style { color: :cyan }) }
  ui.label(" Another boat is coming.")
}

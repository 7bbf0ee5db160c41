// The pages that take the place of the table: the rules and the results.
import extra/term_ui as ui
import extra/tui { Run, Style }
import ./cards { Customer, Stage, boat_count }
import ./game { Game, player, seats, swap_cost }
import ./look { bold, chip, coins, faint, line, listed, run }
import ./news { name_of }
import ./sitting { Sitting }

const quay_scene = [
  `          |\.                          |\.               __ _.--._ __         `,
  `          |  \.           v            |  \.               '-._||_.-'         `,
  `          |____\      v                |____\                  ||             `,
  `     \----+------7                \----+------7      (oo) (oo) ||  (oo)       `,
  `~~~~~~\_________/~~~~~~~~~~~~~~~~~~\_________/~~~~[===========================`,
]

fn scene() {
  for row in quay_scene { ui.label(" {row}", style: Style { color: :cyan }) }
}

pub type RulesPage = auction | swapping_and_taking_back

pub fn rules(page: RulesPage) {
  scene()
  ui.column(height: :fill, gap: 1, padding: (2, 1), () => match page {
    :auction => auction_rules()
    :swapping_and_taking_back => {
      swapping_rules()
      taking_back_rules()
    }
  })
}

fn auction_rules() {
  ui.text(
    "Mombasa. {boat_count} boats are due with mangoes. Buy their lots, fill your orders, "
      + "and be the richest of four traders after the last boat."
  )
  ui.text(
    "At each price, everyone bids or passes. If all pass, the price falls a step, and all "
      + "the fruit ripens a step, yours too. Carting a sold lot takes one more step. If several "
      + "bid, it goes to whoever has waited longest since buying."
  )
  ui.column(() => for customer in Customer.all { customer_row(customer) })
  ui.text(
    "Place baskets before you go on, or keep them to ripen. Your last baskets are placed for "
      + "you. An order pays for each basket, and a bonus for its last. A lot's worth is what it "
      + "adds to your orders, if you place baskets as advised."
  )
}

fn swapping_rules() {
  ui.text(
    "Once for each boat, you may pay {coins(swap_cost)} to swap an order for one of the three "
      + "cards on the board. Press s, choose a card with ↑ ↓, and give up order 1, 2 or 3. If it "
      + "was partly filled, you keep the pay but never get the bonus. You can swap at any price "
      + "or in any pause, until the last lot has gone. It takes no time and places no basket. "
      + "Each boat's first lot opens with a new board, and an unused swap is lost. Your rivals may "
      + "swap as a lot opens."
  )
  ui.text(
    "A swap's gain is how much it raises this sum, less the coin: the most your orders would pay "
      + "for your baskets, plus the lot's worth at the price now called, affordable or not. In a "
      + "pause, use the next lot's opening price."
  )
}

fn taking_back_rules() {
  ui.text(
    "Press u to take back the last basket you placed with 1, 2 or 3, and repay what it paid. "
      + "You must still have the coins to repay it. It's too late once you go on with Enter, the a "
      + "key places a basket, the order leaves your hand or the basket would be rotten."
  )
}

fn customer_row(customer: Customer) {
  stage = customer.wants
  next = Stage.all[Int(stage) + 1]
  line([
    run("    {customer.title}s take".pad_end(19), bold),
    chip(stage),
    run(" fruit, which turns {next.name} after {next.from_age - stage.from_age} steps."),
  ])
}

const longest_bar = 40

pub fn results(sitting: Sitting, deal_number: Int) {
  game = sitting.game
  scene()
  ui.column(height: :fill, gap: 1, padding: (2, 1), () => {
    ui.column(() => {
      ui.label("The last boat has sailed. {verdict(game)}", style: bold)
      if not sitting.news.is_empty() { ui.label(sitting.news) }
    })

    most = game.traders[game.richest()[0]].coins
    for seat in seats.sorted_by(seat => -game.traders[seat].coins) {
      purse = game.traders[seat].coins
      bar = if most == 0 { "" } else { "█".repeat(purse * longest_bar / most) }
      line([
        run(name_of(seat).pad_end(8), bold),
        run(bar, Style { color: if seat == player { :yellow } else { :cyan } }),
        run(" {coins(purse)}"),
      ])
    }

    ui.label("To play these cards again, run with --deal {deal_number}.", style: faint)
  })
}

fn verdict(game: Game) -> Text {
  winners = game.richest()
  names = listed(winners.map(seat => name_of(seat)))
  if winners.size > 1 { return "{names} share the win." }
  if winners == [player] { "You win. Hongera!" } else { "{names} wins." }
}

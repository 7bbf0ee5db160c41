// The computer traders. They see only what's face up, and never the player's call.
import ./gains { Swap, best_swap }
import ./game { Game, Seat, seats }
import ./placing { has_nothing_due }
import ./planning_spec { worth_on_delivery }
import ./worth { lot_worth }

// `margin` is the percentage of a lot's worth that the trader hopes to keep. One who watches the
// table gives that up when somebody else looks ready to bid.
pub table Rival | title: Str | seat: Seat | margin: Int | watches_table: Bool {
  amina         | "Amina"    | 1          | 35          | false
  baraka        | "Baraka"   | 2          | 50          | false
  zawadi        | "Zawadi"   | 3          | 60          | true
}

// The margin at which a watcher expects the others to bid.
const tempting_margin = 40

fn leaves_margin(price: Int, worth: Int, margin: Int) -> Bool {
  price < worth and price * 100 <= worth * (100 - margin)
}

fn is_tempted(game: Game, seat: Seat) -> Bool {
  game.can_afford(seat) and leaves_margin(game.price(), lot_worth(game, seat), tempting_margin)
}

// Whether one more step of ripening would cost more than the lower price would save.
fn loses_by_waiting(game: Game, seat: Seat, profit_now: Int) -> Bool {
  game.rate == 0 or lot_worth(game, seat, passes: 1) - game.price_at(game.rate - 1) < profit_now
}

pub fn Rival.bids(self, game: Game) -> Bool {
  claim if result { game.price() <= game.traders[@seat].coins }
  claim if result { game.price() < lot_worth(game, @seat) }

  // A free lot that's of any use is always taken.
  claim if game.rate == 0 and lot_worth(game, @seat) > 0 { result }

  price = game.price()
  worth = lot_worth(game, @seat)
  if not game.can_afford(@seat) or price >= worth { return false }

  leaves_margin(price, worth, @margin)
    or loses_by_waiting(game, @seat, worth - price)
    or (@watches_table and seats.any(seat => seat != @seat and is_tempted(game, seat)))
}

pub fn bidders(game: Game) -> List<Seat> {
  // The player is never among them, and none bids as much as the lot would add to their orders.
  claim every seat in result {
    seat != 0
      and game.price() <= game.traders[seat].coins
      and if has_nothing_due(game, seat) { game.price() < worth_on_delivery(game, seat) }
  }

  claim every rival in Rival.all { result.has(rival.seat) == rival.bids(game) }

  Rival.all.filter(rival => rival.bids(game)).map(rival => rival.seat)
}

const least_gain_to_swap = 7

// The swap that a computer trader makes as a lot opens, if any.
pub fn chosen_swap(game: Game, seat: Seat) -> Swap? {
  spec best = best_swap(game, seat)
  claim result == if best is some(swap) and swap.gain >= 7 { best } else { none }
  claim if result is not none { game.may_swap(seat) }

  swap = try best_swap(game, seat)
  if swap.gain >= least_gain_to_swap { swap } else { none }
}

// What a trader would gain by swapping an order for a card on the board. The computer traders swap
// by this, and the board shows the player the same figures.
part proofs/gains

import ./cards { Fruit }
import ./game { BoardSlot, Game, Order, Seat, Slot, board_size, hand_size, swap_cost }
import ./planning { best_plan, fruit_in_store, plan_for_store, sure_steps_left }
import ./planning_spec { added_by, hand_of, held_fruit, most_coins }
import ./worth { holding_on_delivery, lot_worth, worth_to }

// The sum that a swap is meant to raise: what these orders would pay for this fruit, and the worth
// of the lot at the price now called.
fn outlook(game: Game, held: [Fruit], hand: [Order]) -> Int {
  require not game.is_over() and hand.size == hand_size

  spec holding = holding_on_delivery(held, hand, 0, 18 - game.lot)
  claim result
    == most_coins(held, hand, 18 - game.lot)
      + added_by(game, game.clock + 1, holding.fruit, holding.hand)

  best_plan(held, hand, sure_steps_left(game)).coins + worth_to(game, held, hand, 0)
}

// A gain for each card on the board, against each order in the hand.
pub type Gains = [[Int; hand_size]; board_size]

// How much each swap would raise a trader's outlook, less its cost, whether or not they may swap.
pub fn swap_gains(game: Game, seat: Seat) -> Gains {
  require not game.is_over()

  claim every at: BoardSlot, slot: Slot { is_gain(game, seat, at, slot, result[at][slot]) }

  held = fruit_in_store(game, seat)
  hand = game.hand(seat)
  before = outlook(game, held, hand)
  var gains: Gains = [[0; hand_size]; board_size]
  for at in 0..board_size {
    for slot in 0..hand_size {
      invariant every row in 0..at, each: Slot { is_gain(game, seat, row, each, gains[row][each]) }
      invariant every done in 0..slot { is_gain(game, seat, at, done, gains[at][done]) }

      var swapped = copy hand
      swapped[slot] = Order { card: game.board_card(at) }
      gains[at][slot] = outlook(game, held, swapped) - before - swap_cost
    }
  }

  gains
}

// Whether the swap raises the trader's outlook by this much, after its coin.
spec fn is_gain(game: Game, seat: Seat, at: BoardSlot, slot: Slot, gain: Int) -> Bool {
  opaque
  held = held_fruit(game, seat)
  hand = hand_of(game, seat)
  if outlook(game, held, hand) returns before {
    if outlook(game, held, hand.with_item_at(slot, game.orders[game.board[at]])) returns after {
      gain == after - before - 1
    }
  }
}

// Give up the order in `slot` for the board's card at `at`.
pub data Swap { at: BoardSlot, slot: Slot, gain: Int }

// The swap of greatest gain, if the trader may swap. Ties go to the lowest board number, and then
// to the lowest order number.
pub fn best_swap(game: Game, seat: Seat) -> Swap? {
  claim (result is not none) == game.may_swap(seat)
  claim if result is some(best) {
    gains = swap_gains(game, seat)
    best.gain == gains[best.at][best.slot] and every at: BoardSlot, slot: Slot {
      (-best.gain, best.at, best.slot) <= (-gains[at][slot], at, slot)
    }
  }

  if not game.may_swap(seat) { return none }
  gains = swap_gains(game, seat)
  var best = Swap { at: 0, slot: 0, gain: gains[0][0] }
  for at in 0..board_size {
    for slot, gain in gains[at] {
      if gain > best.gain { best = Swap { at, slot, gain } }
    }
  }

  best
}

// One game as the player meets it: what they can do, and how the rivals answer.
part proofs/sitting

import ./cards { Fruit }
import ./game { BoardSlot, Game, Outcome, Seat, Slot, is_taken_back, keeps_placings, player }
import ./news
import ./placing { has_nothing_due, place_due_baskets }
import ./planning_spec { holds, holds_wanted_basket, leaves_alone, only_changes }
import ./rivals { Rival }
import ./selection { first_useful_basket, is_selection, kept_selection }
import ./sitting_spec {
  charges_only_for_buying, follows_queue, keeps_players_orders, no_rival_overpays,
  no_useful_lot_is_lost, takes_turn,
}

// How a lot's auction ended. `fruit` is as it was when it left the quay.
pub data Hammer { outcome: Outcome, bidders: List<Seat>, fruit: List<Fruit> }

// The game pauses after each lot, so that the player sees who got it and doesn't bid for the next
// one by accident.
pub type Phase = bidding | after_lot(Hammer) | finished

pub type Sitting {
  pub readonly game: Game,
  pub readonly phase: Phase = :bidding,
  // The id of the basket that 1, 2 or 3 would place.
  pub readonly selected: Size? = none,
  // The id of the basket that the player last placed by hand, while the chance to take it back
  // lasts.
  pub readonly last_placed: Size? = none,
  pub readonly news: Text,
}
  // The rivals place each basket as soon as it falls due, as their bids suppose that they will.
  claim every seat: Seat { seat == player or has_nothing_due(@game, seat) }
  // The bidding stops after the last lot, the results never come before it, and then they stand.
  claim if @phase is :bidding { not @game.is_over() }
  claim if @phase is :finished { @game.is_over() }
  // The pause after a boat's third lot still belongs to that boat.
  claim @game.boat == (if @phase is :bidding { @game.lot } else { @game.lot - 1 }) / 3
  claim every method {
    if (old self).phase is :finished { @phase is :finished and @game == (old self).game }
  }
  // Nobody is left with a basket that would have earned them something.
  claim every seat: Seat {
    if @phase is :finished or (@game.is_over() and seat != player) {
      not holds_wanted_basket(@game, seat)
    }
  }
  claim if @last_placed is some(id) { id < @game.baskets.size and @phase is not :finished }
  // Only the player's taking back gets a basket out of an order, so the rivals never do it.
  claim every method except [take_back] { keeps_placings((old self).game.baskets, @game.baskets) }
  // Bids, passes and swaps don't end the chance to take a basket back.
  claim every method except [go_on, place_selected, place_all, take_back] {
    @last_placed == (old self).last_placed
  }
  // While the player holds any baskets, one of them is selected.
  claim is_selection(@game, @selected)
  // It stays selected until it rots, or they choose, place, swap, take back or end the game.
  claim every method except [select, place_selected, place_all, swap, take_back] {
    if (old self).selected is some(id) {
      @selected == id or @game.age(id) >= 14 or @phase is :finished
    }
  }
  // Nor does it change with a move that's refused, or that places nothing.
  claim every method except [select] {
    if @game == (old self).game { @selected == (old self).selected }
  }

pub fn Sitting.new(game: Game) -> Sitting {
  proved require game.lot == 0
  proved require every basket in game.baskets { basket.place is :in_lot(_) }

  claim result.last_placed is none

  Sitting { game, news: news.first_boat }
}

pub fn Sitting.bid(edit self) { @call(player_bids: true) }
pub fn Sitting.pass(edit self) { @call(player_bids: false) }

// Plays one call of the price, at which the rivals bid or pass too.
fn Sitting.call(edit self, player_bids: Bool) {
  spec was = old self

  // A turn is played just when bidding is open, and the player passes or can cover their bid.
  claim if was.phase is :bidding and (not player_bids or was.game.can_afford(player)) {
    takes_turn(was, self, player_bids)
      and follows_queue(was, self, player_bids, rivals.bidders(was.game))
  } else {
    @game == was.game and @phase == was.phase
  }

  claim keeps_players_orders(was, self)
  claim charges_only_for_buying(was, self, player_bids)
  claim no_rival_overpays(was, self)
  claim no_useful_lot_is_lost(was, self)

  if @phase is not :bidding { return }
  var bidders = rivals.bidders(@game)
  if player_bids { bidders.push(player) }

  before = @game
  outcome = @game.call(bidders) catch refusal {
    @news = news.bid_refused(refusal, @game)
    return
  }

  earnings = place_for_rivals(edit @game)
  @selected = kept_selection(@game, @selected)
  @news = news.call_played(before, @game, outcome, earnings)
  if outcome is not :price_fell {
    fruit = before.fruit_in_lot(before.lot).map(basket => basket.after(1))
    @phase = :after_lot(Hammer { outcome, bidders, fruit })
  }
}

// Ends the pause after a lot, by opening the next one or ending the game.
pub fn Sitting.go_on(edit self) {
  spec was = old self

  claim if was.phase is :after_lot(_) { @phase is not :after_lot(_) } else { @phase == was.phase }

  // Until the game ends, the player may be keeping a basket on purpose.
  claim if was.phase is not :after_lot(_) {
    @game == was.game
  } else if was.game.is_over() {
    only_changes(was.game, @game, player)
      and @game.traders[player].coins >= was.game.traders[player].coins
  } else {
    leaves_alone(was.game, @game, player)
  }

  claim if was.game.is_over() and has_nothing_due(was.game, player) { @game == was.game }
  claim if was.phase is :after_lot(_) and was.game.is_over() { @game == all_placed(was.game) }
  claim @last_placed == if was.phase is :after_lot(_) { none } else { was.last_placed }

  if @phase is not :after_lot(_) { return }
  @last_placed = none
  if @game.is_over() { @end_game() } else { @open_next_lot() }
}

fn Sitting.open_next_lot(edit self) {
  proved require @phase is :after_lot(_) and not @game.is_over()

  @game.open_lot()
  swaps = swap_for_rivals(edit @game)
  @phase = :bidding
  @news = news.rivals_swapped(swaps)
}

fn Sitting.end_game(edit self) {
  proved require @phase is :after_lot(_) and @game.is_over() and @last_placed is none

  (placed, earned) = place_for_player(edit @game)

  // The selected basket may have just been placed. The results don't show the selection, but the
  // type promises that it's always a basket that the player holds.
  @selected = kept_selection(@game, @selected)
  @phase = :finished
  @news = news.placed_last(placed, earned)
}

pub fn Sitting.select(edit self, id: Size) {
  proved require holds(@game, player, id)

  @selected = id
}

pub fn Sitting.place_selected(edit self, slot: Slot) {
  spec was = old self

  // Until the player ends the game, the chosen basket is placed if the order will take it.
  claim if was.phase is not :finished
      and was.selected is some(id)
      and was.game.hand(player)[slot].card.accepts(was.game.baskets[id].variety, was.game.age(id)) {
    @game.baskets[id].place == :in_order(was.game.traders[player].hand[slot]) and @last_placed == id
  } else {
    @game == was.game and @last_placed == was.last_placed
  }

  // No other basket is ever placed.
  claim every id, basket in was.game.baskets { was.selected == id or @game.baskets[id] == basket }
  claim only_changes(was.game, @game, player) and @phase == was.phase

  if @phase is :finished { return }
  id = @selected else {
    @news = news.nothing_to_place
    return
  }

  order = @game.hand(player)[slot]
  earned = @game.place(player, id, slot) catch refusal {
    @news = news.placing_refused(refusal, order.card)
    return
  }

  @last_placed = id
  @selected = first_useful_basket(@game)
  @news = news.placed_by_hand(order, earned)
}

// Places the player's baskets as a computer trader would.
pub fn Sitting.place_all(edit self) {
  // Placing is open until the player ends the game, and takes no time.
  claim @phase is :finished or has_nothing_due(@game, player)
  claim @phase is :finished or @game == all_placed((old self).game)
  claim only_changes((old self).game, @game, player) and @phase == (old self).phase

  // What it places is final, and ends the chance to take back what was placed before.
  claim @last_placed == if @game == (old self).game { (old self).last_placed } else { none }

  if @phase is :finished { return }
  (placed, earned) = place_for_player(edit @game)
  if placed == 0 {
    @news = news.nothing_due
    return
  }

  @last_placed = none
  @news = news.placed_all(placed, earned)
  @selected = first_useful_basket(@game)
}

pub fn Sitting.can_take_back(self) -> Bool {
  @last_placed is some(id) and @game.may_take_back(player, id)
}

// Takes back the basket that the player last placed by hand.
pub fn Sitting.take_back(edit self) {
  spec was = old self

  claim if was.last_placed is some(id) and was.game.may_take_back(player, id) {
    is_taken_back(was.game, @game, player, id)
      and @selected == id
      and @last_placed is none
      and @phase == was.phase
  } else {
    self == Sitting { ..was, news: @news }
  }

  if @phase is :finished { return }
  id = @last_placed else {
    @news = news.nothing_to_take_back
    return
  }

  repaid = @game.take_back(player, id) catch refusal {
    @news = news.taking_back_refused(refusal, @game)
    return
  }

  @last_placed = none
  @selected = id
  @news = news.taken_back(repaid)
}

// Gives up the order in `slot` for the board's card at `at`. Returns false if that's refused.
pub fn Sitting.swap(edit self, at: BoardSlot, slot: Slot) -> Bool {
  spec was = old self

  // Swapping is open at any price and in any pause. It isn't a turn, and places nothing.
  claim result == was.game.may_swap(player)
  claim only_changes(was.game, @game, player) and @phase == was.phase
  claim @game.baskets == was.game.baskets
  claim if result {
    @game.traders[player].hand[slot] == was.game.board[at]
      and @game.traders[player].coins == was.game.traders[player].coins - 1
      and @game.has_swapped(player)
  } else {
    @game == was.game
  }

  @game.swap(player, at, slot) catch refusal {
    @news = news.swap_refused(refusal)
    return false
  }

  @news = news.swapped(slot)
  @selected = first_useful_basket(@game)
  true
}

// Places the baskets that are due for each rival, and returns those who earned something by it.
fn place_for_rivals(edit game: Game) -> List<(Rival, Int)> {
  claim every seat: Seat { seat == player or has_nothing_due(game, seat) }
  claim every seat: Seat {
    if game.is_over() and seat != player { not holds_wanted_basket(game, seat) }
  }

  claim leaves_alone(old game, game, player) and game.boat == (old game).boat
  claim keeps_placings((old game).baskets, game.baskets)

  var earnings = List<(Rival, Int)>()
  for at, rival in Rival.all {
    invariant every seat: Seat {
      if 1 <= seat <= at { has_nothing_due(game, seat) }
    }

    invariant every seat: Seat {
      if game.is_over() and 1 <= seat <= at { not holds_wanted_basket(game, seat) }
    }

    earned = place_due_baskets(edit game, rival.seat)
    if earned > 0 { earnings.push((rival, earned)) }
  }

  earnings
}

// Gives each rival a turn at the board, and returns those who swapped and what they then earned.
fn swap_for_rivals(edit game: Game) -> List<(Seat, Int)> {
  proved require every seat: Seat { seat == player or has_nothing_due(game, seat) }

  claim every seat: Seat { seat == player or has_nothing_due(game, seat) }
  claim leaves_alone(old game, game, player) and game.boat == (old game).boat
  claim keeps_placings((old game).baskets, game.baskets)

  var swaps = List<(Seat, Int)>()
  for seat in game.queue() {
    invariant every other: Seat { other == player or has_nothing_due(game, other) }
    invariant leaves_alone(old game, game, player) and game.boat == (old game).boat
    invariant keeps_placings((old game).baskets, game.baskets)

    if seat == player { continue }
    swap = rivals.chosen_swap(game, seat) else continue
    game.swap(seat, swap.at, swap.slot) catch refusal {
      panic("a rival's swap was refused: {refusal}")
    }

    swaps.push((seat, place_due_baskets(edit game, seat)))
  }

  swaps
}

// Places the baskets that are due for the player, and returns how many and what they earned.
fn place_for_player(edit game: Game) -> (Int, Int) {
  held = game.store(player).size
  earned = place_due_baskets(edit game, player)
  (held - game.store(player).size, earned)
}

// The game once the player has placed all that's due. Only claims use this, to say that the a key
// and the last Enter place alike.
fn all_placed(game: Game) -> Game {
  var placed = copy game
  _ = place_due_baskets(edit placed, player)
  placed
}

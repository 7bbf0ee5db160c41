// The rules of the game. Only this module can change a Game, so the player and the computer traders
// are held to the same rules.
import ./cards { Deal, Fruit, OrderCard, Variety, lot_count, lots_per_boat, stage_at }

pub const seat_count = 4
pub const hand_size = 3
pub const board_size = 3
pub const starting_coins = 30
pub const swap_cost = 1

// A lot opens at this many coins for each basket, and each step takes one coin off each basket.
pub const opening_rate = 7

pub type Seat = Int where 0 <= it < seat_count
pub type Slot = Int where 0 <= it < hand_size
pub type BoardSlot = Int where 0 <= it < board_size
pub type Rate = Int where 0 <= it <= opening_rate

pub const seats: [Seat; seat_count] = [0, 1, 2, 3]

// The seat of the person who plays. The computer traders have the others.
pub const player: Seat = 0

// A basket is in one place at a time. A lot that nobody wanted stays `in_lot` for good.
pub type Place = in_lot(Size) | in_store(Seat) | in_order(Size)

// A basket has no age of its own. It only has the step of the game's clock at which it was picked.
pub data Basket { variety: Variety, picked_at: Int, place: Place }

pub data Order { card: OrderCard, filled: Size = 0 }

// `hand` has the ids of the trader's open orders, and `swapped_for` is the boat of their last swap.
pub data Trader {
  hand: [Size; hand_size],
  coins: Int = starting_coins,
  last_bought_at: Int = 0,
  swapped_for: Size? = none,
}

pub type Game {
  dealt: Deal,
  pub readonly clock: Size = 0,
  // The lot that's for sale, which is `lot_count` once the last one has gone.
  pub readonly lot: Size = 0,
  pub readonly rate: Rate = opening_rate,
  // Every basket that has been unloaded. Its position here is its id.
  pub readonly baskets: List<Basket>,
  // Every order that has been drawn. Its position here is its id.
  pub readonly orders: List<Order>,
  pub readonly traders: [Trader; seat_count],
  // The ids of the orders on the board, from the top.
  pub readonly board: [Size; board_size],
  // The boat that the board was laid for. It's behind `lot` until the next boat's first lot opens.
  pub readonly boat: Size = 0,
}
  claim @lot <= lot_count
  claim @boat * lots_per_boat <= @lot
  claim every basket in @baskets { basket.picked_at <= @clock }
  // Nobody is ever in debt.
  claim every trader in @traders { trader.coins >= 0 }
  // An order counts just the baskets that were placed with it, so none counts toward two.
  claim every id, order in @orders {
    order.filled == @baskets.count(basket => basket.place == :in_order(id))
  }
  claim every basket in @baskets {
    if basket.place is :in_order(id) { id < @orders.size }
  }
  // No order takes more baskets than its card asks for.
  claim every order in @orders { order.filled <= order.card.baskets }
  claim hands_are_open_and_apart(@traders, @orders)
  claim board_is_fresh_and_apart(@board, @traders, @orders)
  // The orders are drawn in the order of the deck, which starts again when it runs out.
  claim every id, order in @orders { order.card == @dealt.orders[id % @dealt.orders.size] }
  claim every method { @dealt == (old self).dealt }
  // A swap that has been used only comes back with a later boat, and no boat comes round again.
  claim every method { @boat >= (old self).boat }
  claim every method {
    every seat: Seat {
      if (old self).traders[seat].swapped_for == @boat { @traders[seat].swapped_for == @boat }
    }
  }
  // Nobody's swap is used up before its boat is in.
  claim every trader in @traders {
    if trader.swapped_for is some(boat) { boat <= @boat }
  }
  // No basket is lost, changes its variety or gets a clock of its own.
  claim every method { keeps_baskets((old self).baskets, @baskets) }
  // One that has been placed stays with that order, unless it's taken back.
  claim every method except [take_back] { keeps_placings((old self).baskets, @baskets) }

spec fn hands_are_open_and_apart(traders: [Trader; seat_count], orders: [Order]) -> Bool {
  every seat: Seat, slot: Slot {
    id = traders[seat].hand[slot]
    id < orders.size
      and orders[id].filled < orders[id].card.baskets
      and every other_seat: Seat, other_slot: Slot {
        traders[other_seat].hand[other_slot] != id or (other_seat == seat and other_slot == slot)
      }
  }
}

// Each card on the board is unfilled, is there only once, and is in nobody's hand.
spec fn board_is_fresh_and_apart(
  board: [Size; board_size],
  traders: [Trader; seat_count],
  orders: [Order],
) -> Bool {
  every at: BoardSlot {
    board[at] < orders.size
      and orders[board[at]].filled == 0
      and (every other: BoardSlot { other == at or board[other] != board[at] })
      and every seat: Seat, slot: Slot { traders[seat].hand[slot] != board[at] }
  }
}

spec fn keeps_baskets(before: [Basket], after: [Basket]) -> Bool {
  before.size <= after.size and every id in 0..before.size {
    after[id].variety == before[id].variety and after[id].picked_at == before[id].picked_at
  }
}

pub spec fn keeps_placings(before: [Basket], after: [Basket]) -> Bool {
  before.size <= after.size and every id in 0..before.size {
    before[id].place is not :in_order(_) or after[id].place == before[id].place
  }
}

// One lot's baskets, if it lands at this step of the clock with its fruit as it was dealt.
spec fn landing(dealt: Deal, lot: Size, clock: Size) -> [Basket] {
  fruits = dealt.lots.get(lot) else return []
  fruits.map(fruit => {
    Basket { variety: fruit.variety, picked_at: clock - fruit.age, place: :in_lot(lot) }
  })
}

// The three lots of the boat that begins with `first_lot`. There's none after the sixth.
spec fn boatload(dealt: Deal, first_lot: Size, clock: Size) -> [Basket] {
  if first_lot >= 18 { return [] }
  landing(dealt, first_lot, clock)
    + landing(dealt, first_lot + 1, clock)
    + landing(dealt, first_lot + 2, clock)
}

pub fn Game.new(dealt: Deal) -> Game {
  claim result.dealt == dealt and result.clock == 0 and result.lot == 0 and result.rate == 7
  claim result.baskets == boatload(dealt, 0, 0)

  // Everyone starts level with 30 coins, and the top twelve cards are dealt around the table.
  // The next three go on the board.
  claim result.orders.size == 15 and every order in result.orders { order.filled == 0 }
  claim result.board == [12, 13, 14] and result.boat == 0
  claim every seat: Seat {
    result.traders[seat].coins == 30
      and result.traders[seat].last_bought_at == 0
      and result.traders[seat].swapped_for is none
      and every slot: Slot { result.traders[seat].hand[slot] == seat + 4 * slot }
  }

  in_hands = seat_count * hand_size
  Game {
    dealt,
    baskets: unload(dealt, 0, 0),
    orders: List.filled_by(in_hands + board_size, id => draw_order(dealt, id)),
    traders: [deal_in(0), deal_in(1), deal_in(2), deal_in(3)],
    board: [in_hands, in_hands + 1, in_hands + 2],
  }
}

// The first orders are dealt around the table, one at a time.
fn deal_in(seat: Seat) -> Trader {
  Trader { hand: [seat, seat + seat_count, seat + 2 * seat_count] }
}

// The deck is turned over and used again when it runs out.
fn draw_order(dealt: Deal, id: Size) -> Order {
  Order { card: dealt.orders[id % dealt.orders.size] }
}

// The baskets of the boat that begins with `first_lot`, as they land at this step of the clock.
fn unload(dealt: Deal, first_lot: Size, clock: Size) -> List<Basket> {
  claim result == boatload(dealt, first_lot, clock)

  var landed = List<Basket>()
  for lot in first_lot..first_lot + lots_per_boat {
    invariant landed
      == (if lot > first_lot { landing(dealt, first_lot, clock) } else { [] })
        + (if lot > first_lot + 1 { landing(dealt, first_lot + 1, clock) } else { [] })
        + (if lot > first_lot + 2 { landing(dealt, first_lot + 2, clock) } else { [] })

    spec earlier = landed
    for at, fruit in dealt.lots[lot] {
      invariant landed == earlier + landing(dealt, lot, clock)[..at]

      landed.push(Basket {
        variety: fruit.variety,
        picked_at: clock - fruit.age,
        place: :in_lot(lot),
      })
    }
  }

  landed
}

pub fn Game.is_over(self) -> Bool {
  claim result == (@lot == 6 * 3)

  @lot == lot_count
}

pub fn Game.age(self, id: Size) -> Int {
  claim result + @baskets[id].picked_at == @clock

  @clock - @baskets[id].picked_at
}

pub fn Game.fruit(self, id: Size) -> Fruit {
  claim result.variety == @baskets[id].variety and result.age == @clock - @baskets[id].picked_at

  Fruit { variety: @baskets[id].variety, age: @age(id) }
}

fn Game.ids_at(self, place: Place) -> List<Size> {
  claim result == range_list(0, @baskets.size).filter(id => @baskets[id].place == place)
  claim result.map(id => @baskets[id]) == @baskets.filter(basket => basket.place == place)

  var ids = List<Size>()
  for id, basket in @baskets {
    if basket.place == place { ids.push(id) }
  }

  ids
}

// The fruit in a lot as it is now. It's empty until the lot's boat is in, and after it's sold.
pub fn Game.fruit_in_lot(self, lot: Size) -> List<Fruit> {
  spec in_lot = @baskets.filter(basket => basket.place == :in_lot(lot))
  claim result.size == in_lot.size and every at, basket in in_lot {
    result[at].variety == basket.variety and result[at].age == @clock - basket.picked_at
  }

  @ids_at(:in_lot(lot)).map(id => @fruit(id))
}

// The ids of a trader's baskets, apart from those that have rotted.
pub fn Game.store(self, seat: Seat) -> List<Size> {
  claim every id: Size {
    result.has(id)
      == (id < @baskets.size
        and @baskets[id].place == :in_store(seat)
        and @clock - @baskets[id].picked_at < 14)
  }

  claim every at in 1..result.size { result[at - 1] < result[at] }
  claim result.map(id => @baskets[id])
    == @baskets.filter(basket => basket.place == :in_store(seat) and @clock - basket.picked_at < 14)

  var ids = List<Size>()
  for id, basket in @baskets {
    if basket.place == :in_store(seat) and stage_at(@age(id)) != :rotten { ids.push(id) }
  }

  ids
}

pub fn Game.price_at(self, rate: Rate) -> Size {
  require not @is_over()

  rate * @dealt.lots[@lot].size
}

pub fn Game.price(self) -> Size { @price_at(@rate) }

pub fn Game.can_afford(self, seat: Seat) -> Bool { @price() <= @traders[seat].coins }

// The seats in the order that a tie between bids is settled.
pub fn Game.queue(self) -> List<Seat> { seats.sorted_by(seat => @traders[seat].last_bought_at) }

pub type Outcome = price_fell | sold(buyer: Seat, price: Size) | unsold
pub type BidRefusal = auction_over | too_few_coins

// Plays one call of the price, in which the traders in `bidders` bid and the others pass.
pub fn Game.call(edit self, bidders: [Seat]) -> Outcome {
  spec was = old self
  spec asked = was.rate * was.dealt.lots[was.lot].size

  // A call is refused just when it's too late, or somebody bids more than they hold.
  claim succeeds
    == (not was.is_over() and every seat in bidders { asked <= was.traders[seat].coins })
  claim if fails { self == was }

  // All the fruit ripens one step, wherever it is.
  claim if succeeds { @clock == was.clock + 1 }
  claim @orders == was.orders and @board == was.board and @boat == was.boat

  // The next boat unloads just what was dealt, as soon as the last lot of the one before has gone.
  claim @baskets[was.baskets.size..]
    == if @lot > was.lot and @lot % 3 == 0 { boatload(@dealt, @lot, @clock) } else { [] }

  claim if succeeds and bidders.is_empty() {
    @traders == was.traders
      and (every id in 0..was.baskets.size { @baskets[id] == was.baskets[id] })
      and if was.rate > 0 {
        result == :price_fell and @lot == was.lot and @rate == was.rate - 1
      } else {
        result == :unsold and @lot == was.lot + 1 and @rate == opening_rate
      }
  }

  // The lot goes to the bidder who has waited longest, who alone pays, and pays what was asked.
  claim if succeeds and not bidders.is_empty() {
    result is :sold(buyer, price)
      and bidders.has(buyer)
      and price == asked
      and (every seat in bidders {
        was.traders[buyer].last_bought_at < was.traders[seat].last_bought_at
          or (was.traders[buyer].last_bought_at == was.traders[seat].last_bought_at
            and buyer <= seat)
      })
      and @traders[buyer] == Trader {
        ..was.traders[buyer],
        coins: was.traders[buyer].coins - price,
        last_bought_at: @clock,
      }
      and (every seat in 0..seat_count { seat == buyer or @traders[seat] == was.traders[seat] })
      and (every id in 0..was.baskets.size {
        @baskets[id].place
          == if was.baskets[id].place == :in_lot(was.lot) {
            :in_store(buyer)
          } else {
            was.baskets[id].place
          }
      })
      and @lot == was.lot + 1
      and @rate == opening_rate
  }

  if @is_over() { fail BidRefusal.auction_over }
  if not bidders.all(seat => @can_afford(seat)) { fail BidRefusal.too_few_coins }

  @clock += 1
  if bidders.min_by(seat => (@traders[seat].last_bought_at, seat)) is some(buyer) {
    price = @price()
    @sell_to(buyer)
    @move_to_next_lot()
    return :sold(buyer, price)
  }

  if @rate == 0 {
    @move_to_next_lot()
    return :unsold
  }

  @rate -= 1
  :price_fell
}

fn Game.sell_to(edit self, buyer: Seat) {
  proved require not @is_over() and @can_afford(buyer)

  @traders[buyer].coins -= @price()
  @traders[buyer].last_bought_at = @clock
  for edit basket in @baskets {
    if basket.place == :in_lot(@lot) { basket.place = :in_store(buyer) }
  }
}

fn Game.move_to_next_lot(edit self) {
  proved require not @is_over()

  @lot += 1
  @rate = opening_rate
  if not @is_over() and @lot % lots_per_boat == 0 { @baskets.append(unload(@dealt, @lot, @clock)) }
}

pub fn Game.hand(self, seat: Seat) -> List<Order> { @traders[seat].hand.map(id => @orders[id]) }

// The customers' wishes, as README.md gives them.
spec fn is_wanted(card: OrderCard, basket: Basket, clock: Int) -> Bool {
  age = clock - basket.picked_at
  (card.variety is none or card.variety == basket.variety) and match card.customer {
    :exporter => age <= 5
    :stall => 6 <= age <= 9
    :juicer => 10 <= age <= 13
  }
}

pub type PlacingRefusal = not_in_store | not_wanted

// Places a basket with one of its owner's orders, and returns what that earned. An order that's
// complete is replaced from the deck. Placing takes no time, and is still open after the last lot.
pub fn Game.place(edit self, seat: Seat, id: Size, slot: Slot) -> Size {
  spec was = old self
  spec chosen = was.traders[seat].hand[slot]
  spec card = was.orders[chosen].card

  claim succeeds
    == (id < was.baskets.size
      and was.baskets[id].place == :in_store(seat)
      and is_wanted(card, was.baskets[id], was.clock))
  claim if fails { self == was }
  claim @clock == was.clock and @lot == was.lot and @rate == was.rate
  claim @baskets.size == was.baskets.size and @board == was.board and @boat == was.boat

  // Only that basket moves, and only its owner is paid.
  claim if succeeds {
    @baskets[id].place == :in_order(chosen)
      and (every other in 0..was.baskets.size {
        other == id or @baskets[other] == was.baskets[other]
      })
      and @traders[seat].coins == was.traders[seat].coins + result
      and @traders[seat].last_bought_at == was.traders[seat].last_bought_at
      and @traders[seat].swapped_for == was.traders[seat].swapped_for
      and every other: Seat { other == seat or @traders[other] == was.traders[other] }
  }

  claim if succeeds {
    result == card.pay + if @orders[chosen].filled == card.baskets { card.bonus } else { 0 }
  }

  // A complete order gives way to the next card of the deck, and any other stays in the hand.
  claim if succeeds {
    is_complete = was.orders[chosen].filled + 1 == card.baskets
    @orders[chosen].filled == was.orders[chosen].filled + 1
      and (every other, order in was.orders { other == chosen or @orders[other] == order })
      and (every other: Slot {
        other == slot or @traders[seat].hand[other] == was.traders[seat].hand[other]
      })
      and if is_complete {
        @orders.size == was.orders.size + 1
          and @traders[seat].hand[slot] == was.orders.size
          and @orders[was.orders.size].filled == 0
      } else {
        @orders.size == was.orders.size and @traders[seat].hand[slot] == chosen
      }
  }

  if id >= @baskets.size or @baskets[id].place != :in_store(seat) {
    fail PlacingRefusal.not_in_store
  }

  order_id = @traders[seat].hand[slot]
  order = @orders[order_id]
  if not order.card.accepts(@baskets[id].variety, @age(id)) { fail PlacingRefusal.not_wanted }

  payment = order.card.payment(order.filled)
  @baskets[id].place = :in_order(order_id)
  @orders[order_id].filled += 1
  @traders[seat].coins += payment
  if order.filled + 1 == order.card.baskets {
    @traders[seat].hand[slot] = @orders.size
    @orders.push(draw_order(@dealt, @orders.size))
  }

  payment
}

pub type TakingBackRefusal = not_in_hand | rotten | cannot_repay(Size)

// The id of the order that has this basket, if the trader may take the basket back from it.
fn Game.order_to_repay(self, seat: Seat, id: Size) -> Size {
  :in_order(order_id) = @baskets[id].place else fail TakingBackRefusal.not_in_hand
  if not @traders[seat].hand.has(order_id) { fail TakingBackRefusal.not_in_hand }
  if stage_at(@age(id)) == :rotten { fail TakingBackRefusal.rotten }

  pay = @orders[order_id].card.pay
  if @traders[seat].coins < pay { fail TakingBackRefusal.cannot_repay(pay) }
  order_id
}

pub fn Game.may_take_back(self, seat: Seat, id: Size) -> Bool {
  claim result
    == (@baskets[id].place is :in_order(order_id)
      and (any slot: Slot { @traders[seat].hand[slot] == order_id })
      and @clock - @baskets[id].picked_at < 14
      and @traders[seat].coins >= @orders[order_id].card.pay)

  _ = @order_to_repay(seat, id) catch _ { return false }
  true
}

// Returns a basket from an order in the trader's hand to their store, and returns what they repaid.
// An order that's still in hand has paid no bonus. Taking back takes no time.
pub fn Game.take_back(edit self, seat: Seat, id: Size) -> Size {
  require id < @baskets.size
  spec was = old self

  claim succeeds == was.may_take_back(seat, id)
  claim if fails { self == was }
  claim if succeeds { is_taken_back(was, self, seat, id) }
  claim if succeeds { result == was.traders[seat].coins - @traders[seat].coins }

  order_id = @order_to_repay(seat, id)
  repayment = @orders[order_id].card.pay
  @baskets[id].place = :in_store(seat)
  @orders[order_id].filled -= 1
  @traders[seat].coins -= repayment
  repayment
}

// Whether the basket is back in the trader's store, its order has room for it again, they've repaid
// what the card pays for a basket, and nothing else has changed.
pub spec fn is_taken_back(before: Game, after: Game, seat: Seat, id: Size) -> Bool {
  basket = before.baskets.get(id) else return false
  :in_order(order_id) = basket.place else return false
  order = before.orders[order_id]
  trader = before.traders[seat]

  after == Game { ..before, baskets: after.baskets, orders: after.orders, traders: after.traders }
    and after.baskets
      == before.baskets.with_item_at(id, Basket { ..basket, place: :in_store(seat) })
    and after.orders
      == before.orders.with_item_at(order_id, Order { ..order, filled: order.filled - 1 })
    and after.traders[seat] == Trader { ..trader, coins: trader.coins - order.card.pay }
    and every other: Seat {
      other == seat or after.traders[other] == before.traders[other]
    }
}

pub fn Game.board_card(self, at: BoardSlot) -> OrderCard { @orders[@board[at]].card }

// Lays a new board if the lot that's for sale is from a later boat than the board.
pub fn Game.open_lot(edit self) {
  proved require not @is_over()
  spec was = old self
  spec drawn = was.orders.size

  claim @boat == was.lot / 3
  claim if @boat == was.boat {
    self == was
  } else {
    @board == [drawn, drawn + 1, drawn + 2]
      and @orders.size == drawn + 3
      and @orders[..drawn] == was.orders
      and self == Game { ..was, orders: @orders, board: @board, boat: @boat }
  }

  if @lot / lots_per_boat == @boat { return }
  @boat = @lot / lots_per_boat
  top = @orders.size
  @board = [top, top + 1, top + 2]
  @orders.append(List.filled_by(board_size, at => draw_order(@dealt, top + at)))
}

pub fn Game.has_swapped(self, seat: Seat) -> Bool { @traders[seat].swapped_for == @boat }

pub type SwapRefusal = auction_over | already_swapped | no_coin

fn Game.swap_refusal(self, seat: Seat) -> SwapRefusal? {
  if @is_over() { return :auction_over }
  if @has_swapped(seat) { return :already_swapped }
  if @traders[seat].coins < swap_cost { :no_coin } else { none }
}

pub fn Game.may_swap(self, seat: Seat) -> Bool {
  claim result == (@lot < 18 and @traders[seat].swapped_for != @boat and @traders[seat].coins >= 1)

  @swap_refusal(seat) is none
}

// Gives up the order in `slot` for the board's card at `at`. Swapping takes no time.
pub fn Game.swap(edit self, seat: Seat, at: BoardSlot, slot: Slot) {
  spec was = old self
  spec trader = was.traders[seat]

  claim succeeds == was.may_swap(seat)
  claim if fails { self == was }

  // Only that order, that card of the board and one coin change. No basket moves or ripens.
  claim self == Game { ..was, orders: @orders, traders: @traders, board: @board }
  claim every other: Seat { other == seat or @traders[other] == was.traders[other] }
  claim if succeeds {
    @traders[seat].coins == trader.coins - 1
      and @traders[seat].last_bought_at == trader.last_bought_at
      and @traders[seat].swapped_for == @boat
      and (every each: Slot {
        @traders[seat].hand[each] == if each == slot { was.board[at] } else { trader.hand[each] }
      })
      and (every each: BoardSlot {
        @board[each] == if each == at { was.orders.size } else { was.board[each] }
      })
      and @orders.size == was.orders.size + 1
      and every id, order in was.orders { @orders[id] == order }
  }

  if @swap_refusal(seat) is some(reason) { fail reason }
  @traders[seat].coins -= swap_cost
  @traders[seat].swapped_for = @boat
  @traders[seat].hand[slot] = @board[at]
  @board[at] = @orders.size
  @orders.push(draw_order(@dealt, @orders.size))
}

// The traders who have the most coins. Once the game is over, they're its winners.
pub fn Game.richest(self) -> List<Seat> {
  claim not result.is_empty()
  claim every seat: Seat {
    result.has(seat) == every other in @traders { other.coins <= @traders[seat].coins }
  }

  seats.filter(seat => @traders.all(other => other.coins <= @traders[seat].coins))
}

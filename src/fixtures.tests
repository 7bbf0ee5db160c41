// Small, fixed games for the tests of several modules.
import ./cards { Deal, Fruit, Lot, OrderCard, lot_count }
import ./game { Game }

pub const green_pair = OrderCard {
  customer: :exporter,
  variety: none,
  baskets: 2,
  pay: 8,
  bonus: 3,
}

pub const ripe_dodo = OrderCard { customer: :stall, variety: :dodo, baskets: 1, pay: 8, bonus: 0 }
pub const soft_single = OrderCard { customer: :juicer, variety: none, baskets: 1, pay: 4, bonus: 0 }

pub fn dodo(age: Size) -> Fruit { Fruit { variety: :dodo, age } }
pub fn ngowe(age: Size) -> Fruit { Fruit { variety: :ngowe, age } }

// A game in which every lot is the same.
pub fn game_of(lot: Lot, orders: List<OrderCard> = [green_pair, ripe_dodo, soft_single]) -> Game {
  Game.new(Deal { lots: List.filled(lot_count, lot), orders })
}

pub fn pass(edit game: Game, times: Int) {
  for _ in 0..times { _ = game.call([]) }
}

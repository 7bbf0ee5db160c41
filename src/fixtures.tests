// Small, fixed games for the tests of several modules.
import ./cards { Deal, Fruit, Lot, OrderCard, lot_count }
import ./game { Game }

pub const green_pair = OrderCard {
  customer: :exporter,
  variety: none,
  baskets: 2,
  pay: 8,
  bonus: 3,
}

pub const ripe_dodo = OrderCard { customer: :stall, variety: :dodo, baskets: 1, pay: 8, bonus: 0 }
pub const soft_single = OrderCard { customer: :juicer, variety: none, baskets: 1, pay: 4, bonus: 0 }

// Nobody can fill this card, since the fixed games have no Boribo.
pub const unwanted = OrderCard { ..ripe_dodo, variety: :boribo }

pub const one_of_each: List<OrderCard> = [green_pair, ripe_dodo, soft_single]

pub fn dodo(age: Size) -> Fruit { Fruit { variety: :dodo, age } }
pub fn ngowe(age: Size) -> Fruit { Fruit { variety: :ngowe, age } }

// A game in which every lot is the same.
pub fn game_of(lot: Lot, orders: List<OrderCard> = one_of_each) -> Game {
  Game.new(Deal { lots: List.filled(lot_count, lot), orders })
}

// A game whose last boat brings these lots. Each lot before them is one ripe Ngowe.
pub fn game_ending_with(last_boat: [Lot; 3], orders: List<OrderCard>) -> Game {
  earlier: List<Lot> = List.filled(lot_count - 3, [ngowe(6)])
  Game.new(Deal { lots: earlier + last_boat[..], orders })
}

// A deck that deals these orders, seat by seat. The rest of the hands and the six boards get
// unwanted cards, and that's the whole deck.
pub fn deck_for(hands: [List<OrderCard>]) -> List<OrderCard> {
  var deck = List.filled(4 * 3 + 6 * 3, unwanted)
  for seat, hand in hands {
    for slot, card in hand { deck[seat + 4 * slot] = card }
  }

  deck
}

pub fn pass(edit game: Game, times: Int) {
  for _ in 0..times { _ = game.call([]) }
}

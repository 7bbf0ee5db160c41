// Small, fixed games for the tests of several modules.
import ./cards { Deal, Fruit, Lot, OrderCard, deal, lot_count }
import ./game { Game }

pub const green_pair = OrderCard {
  customer: :exporter,
  variety: none,
  baskets: 2,
  pay: 8,
  bonus: 3,
}

pub const ripe_dodo = OrderCard { customer: :stall, variety: :dodo, baskets: 1, pay: 8, bonus: 0 }
pub const soft_single = OrderCard { customer: :juicer, variety: none, baskets: 1, pay: 4, bonus: 0 }

// Nobody can fill this card, since the fixed games have no Boribo.
pub const unwanted = OrderCard { ..ripe_dodo, variety: :boribo }

pub fn dodo(age: Size) -> Fruit { Fruit { variety: :dodo, age } }
pub fn ngowe(age: Size) -> Fruit { Fruit { variety: :ngowe, age } }

// A game in which every lot is the same.
pub fn game_of(lot: Lot, orders: List<OrderCard> = [green_pair, ripe_dodo, soft_single]) -> Game {
  Game.new(Deal { lots: List.filled(lot_count, lot), orders })
}

pub fn pass(edit game: Game, times: Int) {
  for _ in 0..times { _ = game.call([]) }
}

// For games that once showed a bug, how many cards had been drawn as each later boat opened.
table drawn_by_boat(deal_number: Int) -> [Size; 5] {
  2       => [14, 18, 24, 24, 31]
  8       => [15, 21, 26, 29, 32]
  15      => [14, 19, 20, 22, 24]
  512     => [15, 18, 25, 31, 35]
  534     => [13, 17, 24, 28, 30]
  543     => [17, 24, 26, 27, 28]
  592     => [19, 21, 28, 34, 37]
  102_280 => [17, 20, 23, 26, 31]
  else    => panic("that game wasn't recorded")
}

// One of those games, as it went before there was a board. Worthless cards are slipped into the
// deck just where the boards are drawn, so the traders' own draws stay the same.
pub fn recorded_game(deal_number: Int) -> Game {
  worthless = List.filled(3, OrderCard { ..soft_single, pay: 0 })
  Deal { lots, orders } = deal(deal_number)
  var deck = orders[..12] + worthless, from = 12
  for drawn in drawn_by_boat(deal_number) {
    deck += orders[from..drawn] + worthless
    from = drawn
  }

  Game.new(Deal { lots, orders: deck + orders[from..] })
}

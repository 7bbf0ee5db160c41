// The cards: baskets of mangoes, the orders that they fill, and how a game's cards are dealt.
import random

pub const boat_count = 6
pub const lots_per_boat = 3
pub const lot_count = boat_count * lots_per_boat
pub const max_lot_size = 4

pub table Variety | title: Str {
  ngowe           | "Ngowe"
  boribo          | "Boribo"
  dodo            | "Dodo"
}

// `from_age` is how many steps after it was picked a mango reaches the stage.
pub table Stage | from_age: Int {
  green         | 0
  ripe          | 6
  soft          | 10
  rotten        | 14
}

pub fn stage_at(age: Int) -> Stage {
  claim (result == :green) == (age < 6)
  claim (result == :ripe) == (6 <= age < 10)
  claim (result == :soft) == (10 <= age < 14)

  if age < Stage.ripe.from_age { return :green }
  if age < Stage.soft.from_age { return :ripe }
  if age < Stage.rotten.from_age { :soft } else { :rotten }
}

pub table Customer | title: Str | wants: Stage | base_pay: Int {
  exporter         | "Exporter" | :green       | 8
  stall            | "Stall"    | :ripe        | 6
  juicer           | "Juicer"   | :soft        | 4
}

// A basket as it comes off a boat.
pub data Fruit { variety: Variety, age: Size }

pub fn Fruit.after(self, steps: Size) -> Fruit { Fruit { ..self, age: @age + steps } }

pub type Lot = List<Fruit> where 1 <= it.size <= max_lot_size

pub type OrderSize = Int where 1 <= it <= 3

// With no variety, the customer takes any. `pay` is for each basket, and `bonus` comes with the
// last one.
pub data OrderCard {
  customer: Customer,
  variety: Variety?,
  baskets: OrderSize,
  pay: Size,
  bonus: Size,
}

pub fn OrderCard.accepts(self, variety: Variety, age: Int) -> Bool {
  stage_at(age) == @customer.wants and (@variety is none or @variety == variety)
}

// What the next basket earns, when `filled` have been placed already.
pub fn OrderCard.payment(self, filled: Int) -> Size {
  if filled + 1 == @baskets { @pay + @bonus } else { @pay }
}

// All that chance decides in one game. The lots are in the order that they're sold.
pub data Deal { lots: List<Lot>, orders: List<OrderCard> }
  where lots.size == lot_count and orders.size > 0

// What a card pays, as README.md gives it.
spec fn has_listed_pay(card: OrderCard) -> Bool {
  (for_any, for_named) = match card.customer {
    :exporter => (8, 10)
    :stall => (6, 8)
    :juicer => (4, 6)
  }

  card.pay == (if card.variety is none { for_any } else { for_named })
    and card.bonus == [0, 3, 6][card.baskets - 1]
}

pub fn deal(seed: Int) -> Deal {
  claim every card in result.orders { has_listed_pay(card) }

  // A lot has three or four baskets, which land green or ripe.
  claim every lot in result.lots {
    3 <= lot.size <= 4 and every fruit in lot { fruit.age <= 9 }
  }

  var rng = random.new(seed), lots = List<Lot>(), orders = order_deck()
  for number in 0..lot_count { lots.push(random_lot(edit rng, number % lots_per_boat)) }
  rng.shuffle(edit orders)
  Deal { lots, orders }
}

// The youngest and oldest fruit in each of a boat's lots. The later lots are greener, since they
// have to wait their turn on the quay.
const landing_ages = [(0, 8), (0, 5), (0, 2)]

fn random_lot(edit rng: random.Rng, position: Int) -> Lot {
  (youngest, oldest) = landing_ages[position]
  var lot = List<Fruit>()
  for _ in 0..rng.between(3, max_lot_size) {
    variety = Variety.all[rng.below(Variety.all.size)]
    lot.push(Fruit { variety, age: rng.between(youngest, oldest) })
  }

  lot.sorted_by(fruit => fruit.age)
}

// For each customer and size, two cards take any variety and one asks for each. A choosy customer
// pays more.
fn order_deck() -> List<OrderCard> {
  claim every card in result { has_listed_pay(card) }

  var deck = List<OrderCard>()
  for customer in Customer.all {
    for baskets in 1..=3 {
      card = OrderCard {
        customer,
        variety: none,
        baskets,
        pay: customer.base_pay,
        bonus: 3 * (baskets - 1),
      }

      deck.extend([card, card])
      for variety in Variety.all { deck.push(OrderCard { ..card, variety, pay: card.pay + 2 }) }
    }
  }

  deck
}

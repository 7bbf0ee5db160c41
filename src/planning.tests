import ./cards { Customer, OrderSize, Variety }

type Small = Int where 0 <= it <= 18
type FewBaskets = List<(Variety, Small)> where it.size <= 6

data SampleOrder {
  customer: Customer,
  variety: Variety?,
  missing: OrderSize,
  pay: Small,
  bonus: Small,
}

// A plain model, from the rules in README.md. It shares no code with the planner.
fn could_fill(fruit: Fruit, order: SampleOrder, steps_left: Int) -> Bool {
  (youngest, oldest) = match order.customer {
    :exporter => (0, 5)
    :stall => (6, 9)
    :juicer => (10, 13)
  }

  if order.variety is some(variety) and variety != fruit.variety { return false }
  max(youngest, fruit.age) <= min(oldest, fruit.age + steps_left)
}

// Tries every way to give each basket to one order or to none.
fn best_sharing(fruits: [Fruit], orders: [SampleOrder; 3], steps_left: Int) -> Int {
  fruit = fruits.first() else return 0
  var most = best_sharing(fruits[1..], orders, steps_left)
  for slot, order in orders {
    if not could_fill(fruit, order, steps_left) { continue }
    var after = orders, coins = Int(order.pay)
    if order.missing > 1 {
      after[slot].missing -= 1
    } else {
      coins += order.bonus
      after[slot] = SampleOrder { ..order, pay: 0, bonus: 0 }
    }

    most = max(most, coins + best_sharing(fruits[1..], after, steps_left))
  }

  most
}

test "no way of sharing out the baskets beats the plan" (
  baskets: FewBaskets,
  orders: [SampleOrder; 3],
  steps_left: Small,
) {
  fruits = baskets.map(((variety, age)) => Fruit { variety, age })
  hand = orders.map(order => {
    SampleOrder { customer, variety, missing, pay, bonus } = order
    Order { card: OrderCard { customer, variety, baskets: 3, pay, bonus }, filled: 3 - missing }
  })

  plan = best_plan(fruits, hand, steps_left)
  expect plan.coins == best_sharing(fruits, orders, steps_left)
  expect Set.of(plan.moves.map(move => move.basket)).size == plan.moves.size
}

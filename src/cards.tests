const two_ripe_dodo = OrderCard { customer: :stall, variety: :dodo, baskets: 2, pay: 8, bonus: 3 }

test "exporters take green fruit, stalls ripe and juicers soft, and nobody takes it rotten" {
  (customer, first, last) =
    each((Customer.exporter, 0, 5), (Customer.stall, 6, 9), (Customer.juicer, 10, 13))

  card = OrderCard { ..two_ripe_dodo, customer }
  for age in 0..40 { expect card.accepts(:dodo, age) == (first <= age <= last) }
}

test "an order that names a variety takes no other" {
  expect not two_ripe_dodo.accepts(:ngowe, 8)
  expect OrderCard { ..two_ripe_dodo, variety: none }.accepts(each(Variety.all), 8)
}

test "the bonus comes with the last basket" {
  expect two_ripe_dodo.payment(0) == 8 and two_ripe_dodo.payment(1) == 11
}

test "a seed always gives the same deal, and another seed a different one" {
  expect deal(1) == deal(1) and deal(1) != deal(2)
}

test "a deal has every order card, and no fruit lands rotten" (seed: Int) {
  dealt = deal(seed)
  expect dealt.orders.size == 45
  expect order_deck().all(card => dealt.orders.has(card))
  expect dealt.lots.all(lot => lot.all(fruit => stage_at(fruit.age) != :rotten))
}

test "the deck has two cards for any variety and one for each, at the pay in README.md" {
  (customer, for_any, for_named) =
    each((Customer.exporter, 8, 10), (Customer.stall, 6, 8), (Customer.juicer, 4, 6))

  (baskets, bonus) = each((1, 0), (2, 3), (3, 6))
  deck = deal(1).orders
  takes_any = OrderCard { customer, variety: none, baskets, pay: for_any, bonus }
  expect deck.count(card => card == takes_any) == 2
  for variety in Variety.all {
    expect deck.count(card => card == OrderCard { ..takes_any, variety, pay: for_named }) == 1
  }
}

test "each deal has its own lots and its own order of cards" {
  expect deal(1).lots != deal(2).lots and deal(1).orders != deal(2).orders
}

test "lots come in both sizes and every variety, and a boat's later lots are greener" {
  var oldest = [0; lots_per_boat], sizes = Set<Int>(), varieties = Set<Variety>()
  for seed in 0..20 {
    for number, lot in deal(seed).lots {
      sizes.add(lot.size)
      position = number % lots_per_boat
      for fruit in lot {
        varieties.add(fruit.variety)
        oldest[position] = max(oldest[position], fruit.age)
      }
    }
  }

  expect sizes == Set.of([3, 4]) and varieties == Set.of(Variety.all)
  expect oldest[0] > oldest[1] > oldest[2]
}

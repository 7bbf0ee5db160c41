const two_ripe_dodo = OrderCard { customer: :stall, variety: :dodo, baskets: 2, pay: 8, bonus: 3 }

test "exporters take green fruit, stalls ripe and juicers soft, and nobody takes it rotten" {
  (customer, first, last) =
    each((Customer.exporter, 0, 5), (Customer.stall, 6, 9), (Customer.juicer, 10, 13))

  card = OrderCard { ..two_ripe_dodo, customer }
  for age in 0..40 { expect card.accepts(:dodo, age) == (first <= age <= last) }
}

test "an order that names a variety takes no other" {
  expect not two_ripe_dodo.accepts(:ngowe, 8)
  expect OrderCard { ..two_ripe_dodo, variety: none }.accepts(each(Variety.all), 8)
}

test "the bonus comes with the last basket" {
  expect two_ripe_dodo.payment(0) == 8 and two_ripe_dodo.payment(1) == 11
}

test "a seed always gives the same deal, and another seed a different one" {
  expect deal(1) == deal(1) and deal(1) != deal(2)
}

test "a deal has every order card, and no fruit lands rotten" (seed: Int) {
  dealt = deal(seed)
  expect dealt.orders.size == 45
  expect order_deck().all(card => dealt.orders.has(card))
  expect dealt.lots.all(lot => lot.all(fruit => stage_at(fruit.age) != :rotten))
}

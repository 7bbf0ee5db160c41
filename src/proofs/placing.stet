// Why no basket that an order wants is kept back after the last lot.
part of placing

// With no time left, the orders still pay something if one that has room would take a basket.
proof fn wanted_basket_pays(held: [Fruit], cards: [OrderCard], filled: [Int]) {
  require cards.size == 3 and filled.size == 3
  decreases held.size

  claim every fruit in held, slot in 0..3 {
    card = cards[slot]
    if filled[slot] < card.baskets and could_take(card, fruit, 0) {
      most_coins_from(held, cards, filled, 0) >= card.pay
    }
  }

  if held.size > 0 { wanted_basket_pays(held[1..], cards, filled) }
}

// Why a lot's worth is never negative, and is 0 if no order could take any of it.
part of worth

// More baskets never lower what the orders will pay, and only raise it if an order could take one.
proof fn more_never_pays_less(
  held: [Fruit],
  more: [Fruit],
  cards: [OrderCard],
  filled: [Int],
  steps: Int,
) {
  decreases held.size + more.size

  spec without = most_coins_from(held, cards, filled, steps)
  claim most_coins_from(held + more, cards, filled, steps) >= without
  claim if every fruit in more, card in cards { not could_take(card, fruit, steps) } {
    most_coins_from(held + more, cards, filled, steps) == without
  }

  if held.size > 0 {
    more_never_pays_less(held[1..], more, cards, filled, steps)
    if filled.size > 0 {
      more_never_pays_less(held[1..], more, cards, filled.with_item_at(0, filled[0] + 1), steps)
    }

    if filled.size > 1 {
      more_never_pays_less(held[1..], more, cards, filled.with_item_at(1, filled[1] + 1), steps)
    }

    if filled.size > 2 {
      more_never_pays_less(held[1..], more, cards, filled.with_item_at(2, filled[2] + 1), steps)
    }
  } else if more.size > 0 {
    more_never_pays_less(held, more[1..], cards, filled, steps)
  }
}

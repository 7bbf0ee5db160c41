// Which of the player's baskets is selected, when they haven't just chosen one. A basket is known
// by its id, since its row changes as those above it rot or are placed.
import ./game { Game, player }
import ./planning_spec { holds }

// Whether `selected` is one of the player's baskets, or is none because they have none.
pub spec fn is_selection(game: Game, selected: Size?) -> Bool {
  if selected is some(id) {
    holds(game, player, id)
  } else {
    every id: Size { not holds(game, player, id) }
  }
}

// The player's first basket that an order would take now, or else their first of all.
pub fn first_useful_basket(game: Game) -> Size? {
  claim is_selection(game, result)

  hand = game.hand(player)
  store = game.store(player)
  position = store.find_where(id => {
    fruit = game.fruit(id)
    hand.any(order => order.card.accepts(fruit.variety, fruit.age))
  }) else 0

  store.get(position)
}

// The same basket if the player still holds it, or else their first useful one.
pub fn kept_selection(game: Game, selected: Size?) -> Size? {
  if selected is some(id) and game.store(player).has(id) { id } else { first_useful_basket(game) }
}

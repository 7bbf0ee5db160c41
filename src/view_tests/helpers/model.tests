// A plain model of what the screen should say about a game. Keep it apart from the panels' code.
import /src/cards { stage_at }
import /src/game { Basket, Game, Order, Place, Seat, player }

pub const names = ["You", "Amina", "Baraka", "Zawadi"]

pub fn baskets_at(game: Game, place: Place) -> List<Basket> {
  game.baskets.filter(basket => basket.place == place)
}

pub fn unrotted(game: Game, seat: Seat) -> List<Basket> {
  baskets_at(game, :in_store(seat)).filter(basket => game.clock - basket.picked_at < 14)
}

pub fn fruit_text(basket: Basket, clock: Int) -> Text {
  "{basket.variety.title} {stage_at(clock - basket.picked_at).name}"
}

pub fn order_text(order: Order) -> Text {
  marks = "●".repeat(order.filled) + "○".repeat(order.card.baskets - order.filled)
  "{order.card.customer.wants.name} {order.card.variety?.title else "any"} {marks}"
}

// The row of the player's first basket that an order would take now, or else the top row.
pub fn first_useful_row(game: Game) -> Size {
  unrotted(game, player).find_where(basket => {
    age = game.clock - basket.picked_at
    game.hand(player).any(order => order.card.accepts(basket.variety, age))
  }) else 0
}

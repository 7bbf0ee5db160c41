// One game as the player meets it: what they can do, how the rivals answer, and what they're told.
import ./cards { Fruit, stage_at }
import ./game { Game, Outcome, Seat, Slot }
import ./planning { has_nothing_due, place_due_baskets }
import ./planning_spec { worth_on_delivery }
import ./rivals { Rival }

pub const player: Seat = 0

// How a lot's auction ended. `fruit` is as it was when it left the quay.
pub data Hammer { outcome: Outcome, bidders: List<Seat>, fruit: List<Fruit> }

// The game pauses after each lot, so that the player sees who got it and doesn't bid for the next
// one by accident.
pub type Phase = bidding | after_lot(Hammer) | finished

pub type Sitting {
  pub readonly game: Game,
  pub readonly phase: Phase = :bidding,
  // A position in the player's store.
  pub readonly selected: Size = 0,
  pub readonly news: Text,
}
  // The rivals place each basket as soon as it falls due, as their bids suppose that they will.
  claim every seat: Seat { seat == player or has_nothing_due(@game, seat) }

pub fn Sitting.new(game: Game) -> Sitting {
  proved require every basket in game.baskets { basket.place is :in_lot(_) }

  Sitting { game, news: "The first boat is in. Karibu!" }
}

pub fn name_of(seat: Seat) -> Str {
  Rival.all.first_where(rival => rival.seat == seat)?.title else "You"
}

pub fn Sitting.bid(edit self) { @call(player_bids: true) }
pub fn Sitting.pass(edit self) { @call(player_bids: false) }

fn Sitting.call(edit self, player_bids: Bool) {
  spec was = old self

  // A rival pays less for a lot than it adds to the orders that they can still fill.
  claim if was.phase is :bidding
      and @phase is :after_lot(hammer)
      and hammer.outcome is :sold(buyer, price)
      and buyer != player {
    price < worth_on_delivery(was.game, buyer, 0, [])
  }

  if @phase is not :bidding { return }
  var bidders = rivals.bidders(@game)
  if player_bids { bidders.push(player) }

  before = @game
  outcome = @game.call(bidders) catch refusal {
    @news = match refusal {
      :too_few_coins => "You can't bid {@game.price()} with only {@game.traders[player].coins}."
      :auction_over => panic("the bidding went on after the last lot")
    }

    return
  }

  earnings = place_for_rivals(edit @game)
  if outcome is :price_fell {
    @news = "Everyone passes. The price falls to {@game.price()}, and the fruit ripens."
  } else {
    fruit = before.fruit_in_lot(before.lot).map(basket => basket.after(1))
    @phase = :after_lot(Hammer { outcome, bidders, fruit })
    @news = ""
  }

  rotted = before.store(player).count(id => stage_at(@game.age(id)) == :rotten)
  if rotted > 0 { @add_news("{rotted} of your baskets rotted.") }
  for (rival, earned) in earnings { @add_news("{rival.title} earns {earned}.") }
  @select_useful_basket()
}

// Places the baskets that are due for each rival, and returns those who earned something by it.
fn place_for_rivals(edit game: Game) -> List<(Rival, Int)> {
  claim every seat: Seat { seat == player or has_nothing_due(game, seat) }

  var earnings = List<(Rival, Int)>()
  for at, rival in Rival.all {
    invariant every seat: Seat {
      if 1 <= seat <= at { has_nothing_due(game, seat) }
    }

    earned = place_due_baskets(edit game, rival.seat)
    if earned > 0 { earnings.push((rival, earned)) }
  }

  earnings
}

fn Sitting.add_news(edit self, sentence: Str) { @news = "{@news} {sentence}".trim() }

// Goes on to the next lot, or to the results after the last.
pub fn Sitting.go_on(edit self) {
  if @phase is not :after_lot(_) { return }
  @phase = if @game.is_over() { :finished } else { :bidding }
  @news = ""
}

pub fn Sitting.select(edit self, position: Size) { @selected = position }

// Selects the first basket that an order would take now, or else the first of all.
fn Sitting.select_useful_basket(edit self) {
  hand = @game.hand(player)
  @selected = @game.store(player).find_where(id => {
    fruit = @game.fruit(id)
    hand.any(order => order.card.accepts(fruit.variety, fruit.age))
  }) else 0
}

pub fn Sitting.place_selected(edit self, slot: Slot) {
  if @phase is :finished { return }
  id = @game.store(player).get(@selected) else {
    @news = "You have no basket to place."
    return
  }

  order = @game.hand(player)[slot]
  card = order.card
  customer = card.customer.name
  earned = @game.place(player, id, slot) catch refusal {
    variety = card.variety?.title else "mangoes"
    @news = match refusal {
      :not_wanted => "That {customer} only takes {card.customer.wants.name} {variety}."
      :not_in_store => panic("the selected basket isn't in the store")
    }

    return
  }

  @news = "The {customer} pays you {earned}."
  if order.filled + 1 == card.baskets { @add_news("That order is complete, and you draw another.") }
  @select_useful_basket()
}

// Places the player's baskets as a computer trader would.
pub fn Sitting.place_all(edit self) {
  if @phase is :finished { return }
  held = @game.store(player).size
  earned = place_due_baskets(edit @game, player)
  placed = held - @game.store(player).size
  @news = if placed == 0 {
    "No basket is best placed now."
  } else {
    "You place {placed.with_noun("basket", "baskets")} and earn {earned}."
  }

  @select_useful_basket()
}

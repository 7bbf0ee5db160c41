// The words of the news, which tells the player what has just happened.
import ./cards { OrderCard, stage_at }
import ./game {
  BidRefusal, Game, Order, Outcome, PlacingRefusal, Seat, Slot, SwapRefusal, TakingBackRefusal,
  player, swap_cost,
}
import ./rivals { Rival }

pub const first_boat: Text = "The first boat is in. Karibu!"
pub const nothing_to_place: Text = "You have no basket to place."
pub const nothing_due: Text = "No basket is best placed now."
pub const nothing_to_take_back: Text = "There's nothing to take back."

pub fn name_of(seat: Seat) -> Str {
  Rival.all.first_where(rival => rival.seat == seat)?.title else "You"
}

pub fn bid_refused(refusal: BidRefusal, game: Game) -> Text {
  match refusal {
    :too_few_coins => "You can't bid {game.price()} with only {game.traders[player].coins}."
    :auction_over => panic("the bidding went on after the last lot")
  }
}

// A lot that has gone isn't mentioned, since it has a panel of its own.
pub fn call_played(before: Game, game: Game, outcome: Outcome, earnings: [(Rival, Int)]) -> Text {
  var sentences = List<Text>()
  if outcome is :price_fell {
    sentences.push("Everyone passes. The price falls to {game.price()}, and the fruit ripens.")
  }

  rotted = before.store(player).count(id => stage_at(game.age(id)) == :rotten)
  if rotted > 0 { sentences.push("{rotted} of your baskets rotted.") }
  for (rival, earned) in earnings { sentences.push("{rival.title} earns {earned}.") }
  sentences.join(" ")
}

pub fn placing_refused(refusal: PlacingRefusal, card: OrderCard) -> Text {
  variety = card.variety?.title else "mangoes"
  match refusal {
    :not_wanted => "That {card.customer.name} only takes {card.customer.wants.name} {variety}."
    :not_in_store => panic("the selected basket isn't in the store")
  }
}

// `order` is as it was before it got the basket.
pub fn placed_by_hand(order: Order, earned: Int) -> Text {
  paid = "The {order.card.customer.name} pays you {earned}."
  if order.filled + 1 < order.card.baskets { return paid }
  "{paid} That order is complete, and you draw another."
}

pub fn placed_all(placed: Int, earned: Int) -> Text {
  "You place {placed.with_noun("basket", "baskets")} and earn {earned}."
}

pub fn placed_last(placed: Int, earned: Int) -> Text {
  match placed {
    0 => ""
    1 => "Your last basket was placed, and earned {earned}."
    else => "Your last {placed} baskets were placed, and earned {earned}."
  }
}

pub fn taking_back_refused(refusal: TakingBackRefusal, game: Game) -> Text {
  match refusal {
    :not_in_hand => "It's too late to take that basket back, since its order has left your hand."
    :rotten => "It's too late to take that basket back, since it would be rotten by now."
    :cannot_repay(pay) => "You can't repay {pay} with only {game.traders[player].coins}."
  }
}

pub fn taken_back(repaid: Int) -> Text { "You take back the basket, and repay {repaid}." }

pub fn swap_refused(refusal: SwapRefusal) -> Text {
  match refusal {
    :already_swapped => "You've already used this boat's swap."
    :no_coin => "A swap costs {swap_cost} coin, and you have none."
    :auction_over => "There's no swapping after the last lot."
  }
}

pub fn swapped(slot: Slot) -> Text { "You pay {swap_cost} coin and swap order {slot + 1}." }

// Each is a rival who swapped, and what they then earned.
pub fn rivals_swapped(swaps: [(Seat, Int)]) -> Text {
  swaps.map(((seat, earned)) => rival_swapped(seat, earned)).join(" ")
}

fn rival_swapped(seat: Seat, earned: Int) -> Text {
  "{name_of(seat)} swaps an order" + if earned > 0 { " and earns {earned}." } else { "." }
}

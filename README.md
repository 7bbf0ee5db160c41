# Mangoes on the Quay

An auction card game for the terminal, where the cargo ripens while the bidding goes on. You and
three computer traders buy lots of mangoes off the boats at Mombasa and fill orders with them. The
richest trader after the last boat wins.

    stet build
    tmp/main              # a random deal
    tmp/main --deal 5     # the same cards every time

It needs a window of at least 80 by 24.

| Key | What it does |
|-|-|
| b | Bid the price that's called |
| Space | Pass |
| Enter | Go on to the next lot, or after the last one, end the game |
| ↑ ↓, then 1, 2 or 3 | Choose a basket, and place it with that order |
| a | Place every basket that's best placed now |
| u | Take back the last basket that you placed with 1, 2 or 3 |
| s | Open or close the board. There ↑ ↓ choose a card, and 1, 2 or 3 gives up that order for it |
| ? | Show the rules, whose two pages ← and → turn |
| n | Start a new game, from the results |
| q | Quit |

## The rules
- Six boats each unload three lots of three or four baskets. Everyone starts with 30 coins and three
  order cards, face up.
- A lot opens at 7 coins a basket. If everyone passes, the price falls by a coin a basket, and all
  the fruit ripens a step: the lot, the lots behind it and everything in the traders' stores.
- If several traders bid, the one who has waited longest since buying gets the lot. Carting it to
  their store ripens all the fruit one more step. A lot that nobody takes even free is thrown out.
- An order pays for each basket, and a bonus for its last. Then you draw another. Some orders ask
  for one variety: Ngowe, Boribo or Dodo. You can keep a basket until it's right for an order.
- The basket that you choose stays selected while you bid or pass, unless it rots.
- You can take back the last basket that you placed with 1, 2 or 3, and repay what it paid. The
  chance lasts until Enter opens the next lot or ends the game, or the a key places a basket. It's
  refused if the order has been completed or swapped, the basket would be rotten, or you can't repay.
- The board has three more order cards, and is laid afresh as each boat's first lot opens. Once for
  each boat, a trader may pay 1 coin to swap an order for one of them. A partly filled order keeps its
  baskets and you keep their pay, but its bonus is lost. You can swap until the last lot has gone.
- Ending the game first places your last baskets as the a key would, including any that a newly
  drawn order takes. Then the richest trader wins.

| Age in steps | The fruit is | Who takes it | Coins a basket (of a named variety) |
|-|-|-|-|
| up to 5 | green | exporters | 8 (10) |
| 6 to 9 | ripe | stalls | 6 (8) |
| 10 to 13 | soft | juicers | 4 (6) |
| 14 or more | rotten | nobody | |

The screen shows the lot as it would arrive at each of the next prices, and its *worth*, which is
what it would add to your orders if, until you buy it, you place your baskets as the advice beside
them says. "short" marks a price that you can't pay. The computer traders value a lot in the same
way, by their own orders. Amina settles for a modest profit, Baraka holds out for more, and Zawadi
waits for a bargain unless she sees that somebody else is tempted.

The board shows each swap's *gain*, which is how much it would raise this sum, less the coin: the
most that your orders would pay for the baskets that you hold, plus the lot's worth at the price now
called. In a pause, that's the next lot at its opening price. As each lot but the first opens, the
computer traders take turns in queue order, and make their best swap if it gains 7 or more.

## What's proved
The proofs are about the game's moves and figures. That each key makes the right move, and that the
screen shows the right figures, is only tested. Nor do the proofs rule out a crash or an endless loop.

The auction:
- A bid is refused just when it's for more coins than the bidder holds, or the auction is over.
  Nobody is ever in debt. The lot goes to the bidder who has waited longest, who alone pays, and pays
  the price that was called.
- Every basket's age is read from one clock, which moves one step at each call of the price. When
  everyone passes, the price falls one step, or a lot that was already free is thrown out.
- Each boat unloads just the lots that were dealt for it, as soon as the quay is clear. A lot has
  three or four baskets, which land green or ripe.
- The bidding stops after the 18th lot. The results never come before that, and nothing changes
  them. The winners are just those whom nobody is richer than.

The orders:
- Every card that's dealt pays what the table above says, and a bonus of 3 for each basket after its
  first. How many there are of each card is only tested.
- A basket fills at most one order, and stays there unless you take it back. No order takes more than
  it asks for.
- A basket can be placed just when it's in its owner's store and the order wants its ripeness and
  variety. That pays its owner what the card says, and nobody else.
- Apart from a swap, an order leaves a hand just when it's complete, and the next card of the deck
  takes its place. The deck starts again when it runs out.
- You can place baskets until you end the game, even after the last lot. A call of the price changes
  your coins only if you bid and get the lot. Neither that call nor going on to the next lot places
  any of your baskets.
- When the results show, nobody holds a basket that one of their orders would take and pay for.
- Ending the game ripens no fruit, costs you nothing and changes nobody else's coins.
- The final coins and winners are the same whether or not you press a just before the end. That
  doesn't go for placing the "now!" baskets by hand, which can draw new orders in another sequence.

The selected basket:
- While you hold any baskets, one of them is selected, and placing by hand moves no other.
- It stays selected until it rots, or you choose another, place a basket, swap, take one back or end
  the game. A move that's refused leaves it selected, and so does an a that places nothing.
  Which basket is selected next, after a placing, a swap or rotting, is only tested.

Swapping:
- Nobody swaps twice for one boat, or into debt. A swap is refused just when the trader has used this
  boat's, has no coin, or the last lot has gone, and then the game is unchanged. The pause after a
  boat's third lot belongs to that boat.
- A swap changes only that trader's one order, one card of the board and one coin. No basket moves or
  ripens, and the price and the queue stay as they were.
- The board's cards are unfilled, and in nobody's hand. It starts with the three cards after the
  hands, a gap takes the deck's next card, and a later boat's board takes the next three.
- Making a swap changes this sum by exactly its gain: the trader's coins, plus the most that their
  orders would pay for their baskets, plus the lot's worth.
- The swap that a computer trader chooses is the one of greatest gain, if they may swap and that's 7
  or more. Ties go to the lowest board number, then the lowest order number. When they choose, and
  that they make the swap they chose, is only tested.

Taking back:
- Placing a basket and taking it straight back leaves the game and your selection just as they were,
  unless that basket completes its order, when it's too late.
- Taking back changes only that basket, its order and your coins. The basket is back in your store,
  selected, and as ripe as if you'd kept it. You repay what the card pays for a basket.
- Only your latest placing by hand can be taken back, and only once. The chance ends when you go on
  from a pause, or when the a key places a basket. A bid, a pass, a swap or a refused placing doesn't
  end it.
- Within that chance, it's refused just when the order has left your hand, the basket would be rotten
  or you can't repay. A refusal changes only the news. Which reason it gives is only tested.
- Nothing else gets a basket out of an order, so the computer traders never take one back.

A lot's worth, and the computer traders:
- The advice for a trader's baskets can be followed, and no way of sharing them among the orders in
  hand pays more. That counts only one step of ripening for each lot that's left, and no order that's
  yet to be drawn, so other play may earn more in the end.
- A lot's worth is the most that those orders would pay with the lot, as it will be when delivered,
  less the most that they'd pay without it. It supposes that baskets are placed as advised until
  then. It's never negative, and it's 0 if no order could take any of the lot in time.
- The computer traders never hold back a basket that their advice says to place now. One who buys a
  lot pays less than it's worth to them, and a lot is only thrown out if it's worth nothing to all
  three.

src/planning_spec.stet defines "the most" and "worth" for the proofs.

## What's only tested
- That the computer traders and the a key place only what's advised, and that the computer traders
  collect all that they valued a lot at, unless they swap an order away.
- That a lot's worth is what really buying it adds to a store. The worth for a later price is also
  the worth when that price is called, if you follow the advice and draw no new order.
- That the computer traders swap just as a lot opens, in queue order and after any new board is laid.
  Whole games are compared with a plain model, which tries each swap for real.
- How low a price each computer trader waits for, and that of two plans that pay the same, the
  quicker is chosen.
- The makeup of the deck and the lots, that a deal number gives the same cards, and that every game
  reaches its results.
- The screen, the news and the keys. Each panel and the results are compared with the game behind
  them, at every turn of several whole games. That includes the queue that's shown, the
  board and its gains, the gain beside the s key, "u take back", and the line about your last baskets.
- That the marker is on the selected basket and in view, and where it goes when it moves. Games of
  random keys are compared with a plain model.
- That the rules on screen give every reason that a swap or a taking back is refused.
- That u does nothing on the board, the rules or the question on quitting.
- That until the last Enter, only the keys a, 1, 2 and 3 place your baskets, and quitting doesn't.

Indexes and arithmetic that the compiler couldn't prove safe are checked at run time, and so is that
a planned move or a computer trader's swap is accepted.

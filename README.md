# Mangoes on the Quay

An auction card game for the terminal, where the cargo ripens while the bidding goes on. You and
three computer traders buy lots of mangoes off the boats at Mombasa and fill orders with them. The
richest trader after the last boat wins.

    stet build
    tmp/main              # a random deal
    tmp/main --deal 5     # the same cards every time

It needs a window of at least 80 by 24.

| Key | What it does |
|-|-|
| b | Bid the price that's called |
| Space | Pass |
| Enter | Go on to the next lot |
| ↑ ↓, then 1, 2 or 3 | Choose a basket, and place it with that order |
| a | Place every basket that's best placed now |
| ? | Show the rules |
| n | Start a new game, from the results |
| q | Quit |

## The rules
- Six boats each unload three lots of three or four baskets. Everyone starts with 30 coins and three
  order cards, face up.
- A lot opens at 7 coins a basket. If everyone passes, the price falls by a coin a basket, and all
  the fruit ripens a step: the lot, the lots behind it and everything in the traders' stores.
- If several traders bid, the one who has waited longest since buying gets the lot. Carting it to
  their store ripens all the fruit one more step. A lot that nobody takes even free is thrown out.
- An order pays for each basket, and a bonus for its last. Then you draw another. Some orders ask
  for one variety: Ngowe, Boribo or Dodo. You can keep a basket until it's right for an order.

| Age in steps | The fruit is | Who takes it | Coins a basket (of a named variety) |
|-|-|-|-|
| up to 5 | green | exporters | 8 (10) |
| 6 to 9 | ripe | stalls | 6 (8) |
| 10 to 13 | soft | juicers | 4 (6) |
| 14 or more | rotten | nobody | |

The screen shows the lot as it would arrive at each of the next prices, and its *worth*, which is
what it would add to your orders. "short" marks a price that you can't pay. The computer traders
value a lot in the same way, by their own orders. Amina settles for a modest profit, Baraka holds
out for more, and Zawadi waits for a bargain unless she sees that somebody else is tempted.

## What's proved
- A bid is refused just when it's for more coins than the bidder holds, or the auction is over.
  Nobody is ever in debt. The lot goes to the bidder who has waited longest, who alone pays, and pays
  the price that was called.
- Every basket's age is read from one clock, which moves one step at each call of the price. When
  everyone passes, the price falls one step, or a lot that was already free is thrown out.
- A basket fills at most one order and stays there, and no order takes more than it asks for.
- A basket can be placed just when it's in its owner's store and the order wants its ripeness and
  variety. That pays its owner what the card says, and nobody else.
- A computer trader only bids a price that they can pay, and that's less than the worth they've
  worked out. Working it out is only tested.
- The winners are just those whom nobody is richer than.

## What's only tested
- A lot's worth, against trying every way to share out the baskets, and by checking in whole games
  that the computer traders really collect it.
- The deal, that the boats unload what was dealt, and that every game reaches its results.
- The screen and the keys, including the figures and the queue that are shown.

Indexes and arithmetic that the compiler couldn't prove safe are checked at run time.

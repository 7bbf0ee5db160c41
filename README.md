# Mangoes on the Quay

This is an auction card game for the terminal, in which the cargo ripens while the bidding goes on.
You and three computer traders buy lots of mangoes off the boats at Mombasa, and fill orders with
them. Waiting lowers the price, but it also changes what you're buying. The richest trader after the
last boat wins.

## Starting a game
You need the Stet toolchain, and a terminal window of at least 80 by 24. Run these in this folder:

    stet build
    tmp/main

That deals the cards at random. To get the same cards every time, add a number, as in `--deal 16`.

### Your first lot
1. Run `tmp/main --deal 16`, and press Enter to close the rules. The first lot costs 28 coins, and
   it's worth 34 to your orders.
2. Press b to bid. You get the lot, which leaves you with 2 coins and these four baskets:

       ▸Boribo  green  5 left order 1 now!
        Ngowe   ripe   2 left order 3 now!
        Ngowe   ripe   1 left order 3 now!
        Dodo    ripe   1 left order 3 now!

3. Press a to place them. The news says "You place 4 baskets and earn 34.", and you have 36 coins.
4. Press Enter, and the second lot of boat 1 opens.

| Key | What it does |
|-|-|
| b | Bid the price that's called |
| Space | Pass |
| Enter | Go on to the next lot, or after the last one, end the game |
| ↑ ↓, Home, End or a click | Select a basket |
| 1, 2 or 3 | Place the selected basket with that order |
| a | Place every basket that's best placed now |
| u | Take back the last basket that you placed with 1, 2 or 3 |
| s | Open or close the board. There ↑ ↓ choose a card, and 1, 2 or 3 gives up that order for it |
| ? | Show the rules, whose two pages ← and → turn |
| n | Start the next deal, from the results |
| q | Quit |

## The rules
### The auction
Six boats each unload three lots of three or four baskets. Everyone starts with 30 coins and three
order cards, face up.

A lot opens at 7 coins a basket, and at each price everyone bids or passes. If everyone passes, the
price falls by a coin a basket, and all the fruit ripens a step: the lot, the lots behind it and
everything in the traders' stores. A lot that nobody takes even free is thrown out.

The *queue* lists the traders by how long they've waited since they last bought, longest first. If
several bid, the one who is first in the queue gets the lot. Carting it to their store ripens all the
fruit one more step.

After each lot there's a *pause*, which shows what became of the lot and lasts until you press Enter.
The Enter after the last lot places your last baskets as the a key would, including any that a newly
drawn order takes. Then the richest trader wins.

### Orders
You can place a basket with an order at any price or in any pause, or keep it until it's right for
one. An order pays for each basket. With its last, it also pays a bonus of 3 coins for each basket
after the first, and you draw another. Some orders ask for one variety: Ngowe, Boribo or Dodo.

| Age in steps | The fruit is | Who takes it | Coins a basket (of a named variety) |
|-|-|-|-|
| up to 5 | green | exporters | 8 (10) |
| 6 to 9 | ripe | stalls | 6 (8) |
| 10 to 13 | soft | juicers | 4 (6) |
| 14 or more | rotten | nobody | |

You can take back the last basket that you placed with 1, 2 or 3, and repay what it paid. The chance
lasts until Enter opens the next lot or ends the game, or the a key places a basket. It's refused if
the order has been completed or swapped, the basket would be rotten, or you can't repay.

### Advice and worth
Each of your baskets shows how many steps are left until it turns riper, and then its *advice*. That
comes from a plan, which shares your baskets among your three orders so that they pay the most.

| The advice | What it means |
|-|-|
| order 1 now! | Place it with order 1 at this step. The a key does that for you. |
| order 3 in 2 | Keep it for two more steps, when order 3 will take it. |
| spare | The plan doesn't use it, though an order that you draw later may take it. |

The advice counts only ripening that's sure to happen, which is one step for each lot that's left. So
late in a game, a spare basket may yet be placed.

The lot is shown as it would arrive at each of the next prices, with its *worth*. That's what it
would add to the most that your orders will pay, if you follow the advice until you buy it. The word
"short" marks a price that you can't pay.

The computer traders value a lot in the same way, by their own orders. Amina settles for a modest
profit, Baraka holds out for more, and Zawadi waits for a bargain unless she sees that somebody else
is tempted.

### Swapping
The *board* has three more order cards, and is laid afresh as each boat's first lot opens. Once for
each boat, a trader may pay 1 coin to swap an order for one of them. A partly filled order keeps its
baskets and you keep their pay, but its bonus is lost. You can swap at any price or in any pause,
until the last lot has gone.

The board shows each swap's *gain*, which is how much it would raise this sum, less the coin: the
most that your orders would pay for the baskets that you hold, plus the lot's worth at the price now
called. In a pause, that's the next lot at its opening price. As each lot but the first opens, the
computer traders take turns in queue order, and make their best swap if it gains 7 or more.

[NOTES.md](NOTES.md) has the finer points, and [AGENTS.md](AGENTS.md) is a map of the code.

## What's proved, and what's only tested
The proofs are about the game's moves and figures, and hold for every deal and every way of playing.
They don't rule out a crash or an endless loop. Some indexes and arithmetic are checked only as the
game runs, and so is that a planned move or a computer trader's swap is accepted.

These are the main things that are proved, and `stet prove --list-claims` lists them all.

- **Money.** Nobody is ever in debt. A lot goes to the bidder who has waited longest, who alone pays,
  and pays the price that was called. An order pays what its card says, and only to its owner.
- **Fruit.** Every basket ages by one clock, which moves a step at each call of the price. A basket
  fills at most one order, and only one that wants its ripeness and variety.
- **The ending.** The results come only after the 18th lot, and the richest traders win. By then
  nobody holds a basket that one of their orders would pay for. Pressing a just before the end makes
  no difference to the final coins, though placing by hand can.
- **Advice and worth.** No way of sharing your baskets among the orders in hand pays more than the
  advice, in the steps that are sure to come. A lot's worth is what it adds to that.
- **The computer traders.** One who buys a lot pays less than it's worth to them, and a lot is thrown
  out only if it's worth nothing to all three.
- **Swapping.** Nobody swaps twice for one boat. A swap changes only one order, one card of the board
  and one coin, and its gain is just what it adds to the sum above, less that coin.
- **Taking back.** Taking a basket straight back leaves the game as it was, unless that basket
  completed its order, when it's too late. Nothing else gets a basket out of an order.
- **The selection.** While you hold any baskets, one is selected, and placing by hand moves no other.
  A bid or a pass leaves it selected, unless it rots.

The rest is only tested, by fixed cases and by whole games that are compared with plain models.

- **The screen.** The tests check that each key makes the right move, and that the panels, the news
  and the rules show the right words and figures. They also check which basket is selected next.
- **The computer traders' timing.** The tests check how low a price each waits for, when they swap,
  and that they collect what they valued a lot at, unless they swap an order away.
- **Following the advice.** The tests check that the a key and the computer traders place only what's
  advised. They check that the worth for a later price comes true, if you follow the advice and draw
  no new order.
- **The deal.** The tests check the makeup of the deck, that a deal number gives the same cards, and
  that games reach their results.

To check it all, run `stet prove --thorough`, and then `stet test --thorough --scripts`.

# Notes

## Rules that must always hold
1. Nobody is ever in debt, so a bid, a swap or a taking back that they can't cover is refused.
2. A buyer pays just the price that was called.
3. Every basket ages by the same clock, whether it's for sale, waiting or in a trader's store. When
   everyone passes, the price falls one step and the fruit ripens one step.
4. A basket fills at most one order at a time, and only its owner can place it or take it back.
5. Exporters take only green fruit, stalls only ripe and juicers only soft, and they pay what the
   card says.
6. A computer trader never pays more for a lot than it adds to the orders that they can still fill.
7. The game ends after the last boat, and the richest trader wins. By then nobody holds a basket that
   one of their orders would take, and the coins and winners are the same whether or not the player
   pressed a just before.
8. Until the Enter that ends the game, none of the player's baskets is placed unless they press a,
   1, 2 or 3.
9. Nobody swaps twice for one boat. A swap changes only that trader's one order, one card of the
   board and one coin. No basket moves or ripens.
10. Taking back changes only that basket, its order and the player's coins. So placing a basket and
    taking it straight back leaves the game just as it was, unless it completed its order.
11. While the player holds any baskets, one of them is selected and marked in view, and 1, 2 or 3
    never places any other. It stays selected until it rots, or they choose another, place a basket,
    swap or take one back. A move that's refused, or an a that places nothing, leaves it selected.

## Other rules
These are the ones that neither SPEC.md nor README.md gives.

### The auction
- All four traders call at once, so the computer traders never see the player's call first.
- The queue starts as the player, Amina, Baraka and Zawadi.
- A bid that the player can't cover doesn't count as a pass.
- The next boat unloads as soon as the last lot of the one before has gone. Fruit doesn't ripen at
  sea. It lands green or ripe, and a boat's later lots tend to be greener.
- A computer trader gives up the profit they hoped for if one more step would cost more than it
  saves. They bid by the orders in hand alone, and not by the board.
- Traders who end with equal coins share the win. Baskets that are left over count for nothing.

### Orders and baskets
- Placing, swapping and taking back take no time. None of them is a bid or a pass, or changes the
  queue.
- Orders don't expire. A completed one is replaced from the deck, which is used again in the same
  order when it runs out.
- A store holds any number of baskets, and rotten ones leave it by themselves.
- Of two plans that pay the same, the advice follows the quicker.
- The computer traders place each basket as soon as their advice says to. They, the a key and the
  last Enter plan again after each basket, so a newly drawn order counts at once.
- The marker goes to the first basket that an order would take now, or else to the first of all,
  after a placing or a swap, when the selected basket rots, and when a lot comes to an empty store.

### Swapping
- The first board is the three cards of the deck after the hands. The Enter that opens a later
  boat's first lot discards the board and draws three more.
- A card from the board takes the number of the order that's given up, and the deck's next card fills
  the gap.
- A swap that isn't used is lost with its boat. The pause after a boat's third lot still belongs to
  that boat.
- A refusal gives its reason. If the swap has been used and there's no coin, it gives the first.
- A gain counts the lot's worth even if the trader can't afford the lot.
- Each computer trader sees the board as the one before left it. Of swaps that gain the same, they
  take the lowest board number, and then the lowest order number. They may give up an order that
  they've bought fruit for.

### Taking back
- Only the latest placing can be taken back, and never the one before. Computer traders never take
  anything back.
- It works at any price and in any pause, including the last. Any bids and swaps since then stand.
- The basket returns to its old place in the list, selected, and as ripe as if it had been kept.
- A refusal changes only the news. That gives the first reason that applies, in README.md's order,
  or else "There's nothing to take back."

### The screen
- The first game opens with the rules, which can also be read from the table or the results. They
  open at their first page, and the second gives every reason that a swap or a taking back is
  refused. Enter, Escape or ? goes back, and besides ← and → the only other key that they take is q.
- s shows the board in place of the rivals' orders, with card 1 chosen each time. It shows the gains
  even when the player can't swap. A swap, Escape or s closes it. A refusal, a look at the rules or a
  q that's taken back doesn't. While it's open, b, Space, Enter, a and u do nothing.
- The row of keys shows the best gain beside s, while the player may swap and it's above zero. After
  the last lot, s does nothing and isn't listed.
- The title of the player's baskets shows "u take back" just while u would work. So it doesn't while
  the board is open, or while q is asking.
- After the last lot, an empty store says "No baskets left."
- The Enter that ends the game doesn't ask, and no fruit ripens. If it placed any baskets, a line
  under the verdict says how many, and what they earned. The results take only n, ? and q.
- The deal after the highest, which is 4294967295, is deal 0.
- A game isn't saved, so q asks first once one has begun with a bid, a pass or a swap, and until it
  ends. y quits, and n or Escape goes back.
- In a window that's too small, the game waits and takes only q. In a larger one, the table stays 80
  wide and is centered, and the player's orders and baskets get the extra rows.

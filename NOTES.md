# Notes

## Rules that must always hold
1. Nobody can bid more coins than they hold, and a buyer pays just the price that was called.
2. Every basket ages by the same clock, whether it's for sale, waiting or in a trader's store.
3. When everyone passes, the price falls one step and the fruit ripens one step.
4. A basket fills at most one order at a time, and only its owner can place it or take it back.
5. Exporters take only green fruit, stalls only ripe and juicers only soft, and they pay what the
   card says.
6. A computer trader never pays more for a lot than it adds to the orders that they can still fill.
7. The game ends after the last boat, and the richest trader wins.
8. When the results show, nobody holds a basket that one of their orders would take.
9. Ending the game gives the same coins and winners whether or not the player presses a just before.
10. Until the Enter that ends the game, none of the player's baskets is placed unless they press a,
    1, 2 or 3.
11. Nobody swaps twice for one boat, or into debt.
12. A swap changes only that trader's one order, one card of the board and one coin. No basket moves
    or ripens.
13. Placing a basket and taking it straight back leaves the game just as it was.
14. Taking back changes only that basket, its order and the player's coins.
15. Nobody is ever in debt.
16. The selected basket stays selected until the player chooses another, places a basket, swaps or
    takes one back, or it rots.
17. While the player holds any baskets, one of them is selected, and 1, 2 or 3 never places any but
    the marked one.

## Other rules
- One person plays, against three computer traders.
- A lot is delivered when it has been carted to the buyer's store, which takes one step of the
  clock. So a sale ripens all the fruit, just as a round of passes does.
- All four traders call at once, and a tie goes to the bidder who has waited longest since buying.
  Before anyone has bought, ties go to the player, and then to Amina, Baraka and Zawadi.
- Traders who end with equal coins share the win. Baskets that are left over count for nothing.
- A bid that the player can't cover is refused, and doesn't count as a pass.
- The next boat unloads as soon as the last lot of the one before has gone. Fruit doesn't ripen at
  sea, and a boat's later lots tend to be greener.
- Placing takes no time. It's open at every price and after every lot, including the last, until
  the player ends the game. Quitting places nothing.
- The Enter that ends the game doesn't ask, and no fruit ripens. If it placed any baskets, a line
  under the verdict says how many, and what they earned.
- The a key, the last Enter and the computer traders plan again after each basket, so a newly drawn
  order counts at once.
- Rotten baskets leave a store by themselves. A store holds any number of baskets. After the last
  lot, an empty one says "No baskets left."
- An order's bonus is 3 coins for each basket after its first. Orders don't expire, and the deck is
  used again in the same order when it runs out.
- Worth and advice count only the orders in hand, and only ripening that's sure to happen, which is
  one step for each lot that's left. So late in a game, a basket marked "spare" may yet be placed.
- A lot's worth supposes that baskets are placed as advised. It doesn't allow for keeping back one
  that's marked "now!".
- A computer trader gives up the profit they hoped for if one more step would cost more than it
  saves. They never see the player's call before making their own.
- The rules can be read at the table or from the results. They open at the first of two pages, and ←
  and → turn them. Enter, Escape or ? goes back from either, and the only other key that they take
  is q.
- A new game plays the next deal number. A game isn't saved, so q asks first once one has begun,
  with a bid, a pass or a swap.
- In a window that's too small, the game waits and takes only q.

## The selected basket
- A bid or a pass leaves the same basket selected, whatever becomes of the lot. So does an a that
  places nothing, and a placing, a swap or a taking back that's refused.
- If baskets above it rot, the marker moves up with its basket, and stays in view.
- The marker goes to the first basket that an order would take now, or else to the first of all,
  after a placing or a swap, when the selected basket rots, and when a lot comes to an empty store.

## Swapping
- The board's three cards are the next of the deck after the hands. The Enter that opens a later
  boat's first lot discards them and draws three more. A completed order is replaced from the deck.
- A swap costs 1 coin. A card from the board takes the number of the order that's given up,
  unfilled, and the deck's next card fills the gap.
- Each trader has one swap for each boat, which isn't carried over. The pause after a boat's third
  lot still belongs to that boat.
- A partly filled order may go. Its baskets stay used, their pay is kept, and its bonus is never
  paid.
- Swapping takes no time, isn't a bid or a pass, and doesn't change the queue. The player can swap
  at any price or in any pause, until the last lot has gone.
- The player's swap places nothing.
- A second swap, or one without a coin, is refused with the reason. If both apply, the reason is
  that the swap has been used.
- A swap's gain is how much it would raise this sum, less the coin: the most that the trader's
  orders would pay for their baskets, as the advice counts it, plus the lot's worth at the price now
  called, affordable or not. In a pause, that's the next lot at its opening price.
- The computer traders consider swapping as each lot but the game's first opens, after any new board
  is laid. They go in queue order, and each sees the board as the one before left it. One who may
  swap makes the swap of greatest gain, if that's 7 or more, and at once places whatever is due.
  Ties go to the lowest board number, then the lowest order number. They bid by the orders in hand
  alone.
- A computer trader may swap away an order that they've bought fruit for.
- s shows the board in place of the rivals' orders, with card 1 chosen each time. It shows the gains
  even when the player can't swap. A swap, Escape or s closes it, and a refusal doesn't.
- While the board is open, b, Space, Enter and a do nothing, and ↑ ↓ choose a card and not a basket.
  It's still open after a look at the rules, or a q that's taken back.
- The row of keys shows the best gain beside s, while the player may swap and it's above zero. After
  the last lot, s does nothing and isn't listed.

## Taking back
- u takes back the player's latest placing with 1, 2 or 3, and never the one before. They repay what
  it paid, and the order has room again. Computer traders never take anything back.
- The basket returns to its old place in the list, selected, and as ripe as if it had been kept.
- It takes no time, and works at any price and in any pause, including the last.
- The chance ends with the Enter that opens the next lot or ends the game, or when the a key places
  a basket. Bids, passes, swaps and keys that place nothing don't end it, and they all stand.
- It's refused if the order has been completed or swapped, if the basket would be rotten by now, or
  if the player has too few coins to repay. The news gives the first of those reasons that applies,
  or "There's nothing to take back." Nothing else changes, so u again gives the same reason.
- While the board is open, and on the rules and the results, u does nothing.
- The title of the player's baskets shows "u take back" just while u would work. So it doesn't while
  the board is open, or while q is asking.
- The second page of the rules explains it, with each of those reasons.

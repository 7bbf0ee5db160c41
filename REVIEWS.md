# Reviews

## 2027-01-07, at 9147207
**No bug found.** In the keys below, `_` is Space and `/` is Enter. They start once the rules are
closed.

### What I tried
- Deals 0 to 599, played to the results with random keys, against a separate model of the rules. All
  425,323 screens agreed with it on coins, orders, the queue, worth, gains, the selected basket and
  "u take back". They had 1,310 takings back, and stores of up to nine baskets. The model took the
  cards, the planner's method and the rivals' margins from the program, so it doesn't check those.
- In that model, 6,000 more games. The worth foretold for a later price always came true, whether
  the advice was followed by hand or by the a key, so long as no order was drawn.
- The built program on a terminal: u twice, placing again, u behind the rules and the question on
  quitting, a second swap, a click on a basket with the board open, a paste, shrinking the window
  and restoring it, whole games typed in one burst, n after the highest deal number, bad deal
  numbers, and no terminal.

### For the owner to decide
1. **Should the a key and the last Enter place every "now!" basket before using a newly drawn
   order?** They plan again after each basket, and that can decide the game. In deal 2342, type
   `_ba/___ab/a_a_a_/___ba/_/_b/a_ab/ba/_/_a/ba/_ba/b/_ba/_/_a/b/ab`. Two baskets are marked "now!",
   and each completes an order.
   - Enter gives the spare soft Boribo to the first order that's drawn, for 4. Zawadi wins, 53 to 51.
   - 3, ↓, 1 and Enter draws both orders first, and the second pays 6. You share the win at 53.

   Placing them all first paid more in 9 of the model's 6,000 games. It isn't a bug, since the advice
   counts only the orders in hand.
2. **Should u be refused once the basket's pay has been spent?** This is the open question in
   NOTES.md. In deal 58, `b/2__bu` gives "You can't repay 8 with only 2." The ticket says that a bid
   doesn't end the chance, and the rules page leaves this reason out, so a player isn't warned.
3. **Should a computer trader give up an order that they've bought fruit for?** They do if the lot
   on sale makes the gain 7 or more, though somebody else may get that lot. In deal 7, if you only
   pass, Amina's swap as boat 3 opens lowers her coins plus her baskets' pay from 48 to 42. That
   follows the rules, and costs only her. (These figures are from the model.)

Two other gaps in NOTES.md can mislead a player, but the owner has already chosen to keep them:
- In deal 280, after `b/__a/_a/_/_`, a lot priced at 18 shows a worth of 12. Buying it and keeping
  back the "now!" Ngowe adds 24.
- In deal 57, buy only boat 6's second lot, at its opening price, and press Enter. All four baskets
  are marked "spare", but two passes later the Boribo earns 4.

## 2027-01-07, at 43906d6
**No bug found.** This review looked where the one above didn't: at the drawing, the terminal, the
deal and the computer traders' play. Keys are written as above.

### What I tried
- Deals 1000 to 1079 in the built program, at 80 by 24, 81 by 25 and 133 by 50, with about 16,000
  random keys, clicks and turns of the wheel. They included Tab, Home, End, Page Up and Page Down.
  No text ended in an ellipsis, and the list of baskets was always filled, with its selection in
  view. At 438 points, the same input sent in one burst gave the same screen.
- The arrows at both ends of the board, which left the selected basket alone.
- Ctrl-Z and `fg`, Ctrl-L, four signals, closing the terminal, NO_COLOR, other values of TERM, keys
  with Ctrl or Alt, function keys, and other ways of writing `--deal 16`. In windows down to 1 by 1,
  the game waited, and q could be confirmed or taken back.
- Deals 0 to 19,999 through the game's own code, with four styles of play, in none of which the
  player swapped or placed by hand:
  - The final coins always matched what orders had paid, less the prices and the swaps.
  - Each of the computer traders' 321,031 purchases raised their coins plus their baskets' pay by at
    least its worth less its price.
  - In all 7,905 presses of a that placed something and drew no order, it placed just the "now!"
    baskets, each with the order that was advised.
  - The longest news had 136 characters, and there's room for two rows of 78. The largest store had
    11 baskets, in deal 17490, and it scrolled to its end in the built program.
  - No two deals had the same lots, and each card came first about as often as its share of the deck.
- Whether the player's seat is fair. Bidding and swapping much as Amina does, the player won or shared
  1,435 of 5,000 games, to her 1,532. Without swapping, that fell to 689.

### For the owner to decide
The questions above are still open, and here is one more.

4. **Should a pass move the selection off the basket that you chose?** It goes back to the first
   basket that an order would take. In deal 49, type `b/` and ↓ to choose the Boribo that's marked
   "order 3 in 1". Then `_3` places the Ngowe above it instead. It isn't a bug, since the marker
   shows the move, and u undoes it here. But u can't if the basket completes its order, and NOTES.md
   mentions this move only after a placing or a swap.

# Notes

## Open questions
SPEC.md is a short brief, so these were decided here. The owner may want them otherwise.

- **What does "when delivered" mean?** A lot that's sold is carted to the buyer's store, which
  takes one step of the clock. So a sale ripens all the fruit, just as a round of passes does.
- **Who gets a lot that several traders bid for?** All four call at once, and the lot goes to the
  bidder who has waited longest since buying one.
- **Who plays?** One person, against three computer traders.

## Rules that must always hold
1. Nobody can bid more coins than they hold, and a buyer pays just the price that was called.
2. Every basket ages by the same clock, whether it's for sale, waiting or in a trader's store.
3. When everyone passes, the price falls one step and the fruit ripens one step.
4. A basket fills at most one order, and only its owner can place it.
5. Exporters take only green fruit, stalls only ripe and juicers only soft, and they pay what the
   card says.
6. A computer trader never pays more for a lot than it adds to the orders that they can still fill.
7. The game ends after the last boat, and the richest trader wins.

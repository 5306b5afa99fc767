# Notes

## Open questions
- **Does a set need one timber batch and one finish batch for all of its pieces?** We take it so: the table has to match its chairs in both. Different sets of an order may differ.
- **May a spare piece fill a set of another order?** We say no, since one buyer's "chair" needn't be another's. It's still paid for.
- **Can an acceptance be taken back?** We say no, since pay and shipping rest on it. A piece that's damaged later is still paid for, and still counts as stock.
- **Who picks the workshops?** The coordinator names them and the rate, and the service works out their shares.

## Rules that must always hold
1. Every released set has exactly the pieces that its order lists, and no piece is in two sets.
2. A released set has only accepted pieces, all of one timber batch and one finish batch.
3. No order gets more sets than the buyer asked for, and no complete set is held back from one that wants it.
4. A workshop is paid once for each accepted piece, at the agreed rate, however often it was reworked, and for no other piece.
5. A workshop's pay never waits on another workshop's late work.
6. The missing pieces that the coordinator is shown do free the sets that they're said to, and no other choice of as many pieces frees more.
7. A workshop can't see or touch another's work or pay, and can't accept its own.

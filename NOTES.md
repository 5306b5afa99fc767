# Notes

## Open questions
- **Does a set need one timber batch and one finish batch for all of its pieces?** We take it so: the table has to match its chairs in both. Different sets of an order may differ.
- **May a spare piece fill a set of another order?** We say no, since one buyer's "chair" needn't be another's. It's still paid for.
- **Can an acceptance be taken back?** We say no, since pay and shipping rest on it. A piece that's damaged later, or was accepted under the wrong batches, is still paid for, and a release can't be told to pass it over. The alternative is a route that takes a piece out of stock and leaves its pay.
- **Who picks the workshops?** The coordinator names them and the rate, and the service works out their shares.
- **Should `POST /accounts/1/token` end `ADMIN_TOKEN`?** We say no, since one lost reply would then lock out the only coordinator. So if `ADMIN_TOKEN` leaks, change the setting, restart every copy, and then replace every account's token, since whoever had it could have made those. The alternative is for it to end once account 1 has a token of its own.
- **May a workshop tell how much work there is elsewhere?** It can, from gaps in the ids of pieces, deliveries and statements. Random ids would hide that, but would be hard to write on a chair.
- **May an inspector see which statement a piece is on?** They can, in `GET /pieces`, though not its amount or whether it's paid. The alternative is to hide that field and its filter from them.
- **Should `"quantity": null` give out all that's left?** It does, as if it were left out. A null is refused for a release's `at_most` and a withdrawal's `piece_ids`, which can't be undone.
- **Should `GET /healthz` fail while the database is down?** It answers 200, and the other routes answer 503.

## Rules that must always hold
1. Every released set has exactly the pieces that its order lists, and no piece is in two sets.
2. A released set has only accepted pieces, all of one timber batch and one finish batch.
3. No order gets more sets than the buyer asked for, and no complete set is held back from one that wants it.
4. A workshop is paid once for each accepted piece, at the agreed rate, however often it was reworked, and for no other piece.
5. A workshop's pay never waits on another workshop's late work, nor on the requests that record it.
6. The missing pieces that the coordinator is shown do free the sets that they're said to, and no other choice of as many pieces frees more.
7. A workshop can't see or touch another's work or pay, and can't accept its own.
8. Once a token has been replaced, nothing more is saved with it, even by a request that was already under way.

## Other rules
- An order is for one design. A buyer who wants two gets two orders.
- An order can be resized, but not below the sets that were released, and that's how one is called off. Its assignments stand, and are paid for, until they're withdrawn.
- Pieces are divided a set's worth at a time, and workshops that are listed earlier get the larger shares. One whose share is nothing gets no assignment.
- Giving out more than was ordered needs `is_extra`. Extra pieces are paid for like any others.
- A rate is whole rupiah, and can't be changed. Nothing is taken off for rework or lateness.
- Only a piece that's at its workshop, new or in rework, can be withdrawn. It isn't paid for, and the order can give it out again.
- A delivery is from one workshop, in one pair of batches. It's inspected once, with a verdict on every piece and a reason for each rework.
- A piece has the batches of its latest delivery, so one that was refinished, remade or wrongly labeled can come back with others.
- Batch codes that differ only in case or in the spaces around them are the same batch.
- Within a pair of batches, a release uses the lowest piece numbers first. It can't be undone.
- Among equal shortages, the order that's due first comes first. They count only accepted pieces as stock.
- A piece in hand is `outstanding` for a set if it's of a missing kind and could be accepted in that set's batches: any that was never delivered, one in rework that has its timber, and a delivered one that has both. For a set with no batches, that's every piece that its order has in hand. The work that's due first comes first.
- The service moves no money. A payment is a record of one that was made, for a whole statement.
- A workshop sees when its own piece is in a set. It isn't shown who else took part.
- An account's writes take turns, apart from those that use `ADMIN_TOKEN`.
- Accounts aren't deleted. To shut someone out, replace their token and don't hand it over. For a coordinator, also replace any token that they made. For account 1, change `ADMIN_TOKEN` as well, since neither of its tokens ends the other.
- An order has up to 20,000 pieces, or 40,000 with extras. A set has up to 20 kinds, and 100 of each. A delivery has up to 1,000 pieces, a rate is at most Rp 1,000,000,000, and the shortages are for up to 2,000 pieces.

# Notes

## Rules that must always hold
1. Every released set has exactly the pieces that its order lists, and no piece is in two sets.
2. A released set has only accepted pieces, all of one timber batch and one finish batch.
3. No order gets more sets than the buyer asked for, and no complete set is held back from one that wants it.
4. A workshop is paid once for each accepted piece, at the agreed rate, however often it was reworked and whether or not it's written off, and for no other piece. That's the rate that its assignment has when the piece goes on the statement that pays it.
5. A workshop's pay never waits on another workshop's late work, nor on the requests that record it.
6. The missing pieces that the coordinator is shown do free the sets that they're said to, and no other choice of as many pieces frees more.
7. A workshop can't see or touch another's work or pay, and can't accept its own.
8. Once a token has been replaced, nothing more is saved with it, even by a request that was already under way.
9. A piece that's written off is never in a released set.
10. A statement's total is the sum of its pieces' rates. One that's canceled has no pieces, and keeps the total and the lines that it was prepared with.
11. Work that names its batches is never delivered or accepted in any others.
12. Once all that an order's outlook has coming, and all of its `to_give_out`, is accepted as shown, every set that the order still wants can be released.
13. Undecided work aside, no fewer new pieces would do that, in any batches.
14. Only the coordinator can correct a rate.
15. A correction changes no other assignment's pay, and no piece's number, status, batches or set.
16. Every accepted piece is either in its workshop's earnings or on exactly one statement that isn't canceled.
17. No statement is both paid and canceled, and no record of a payment is ever lost.
18. A reversal or a cancellation changes no other statement, and no piece's status, batches or set.

## Other rules
- An order is for one design. A buyer who wants two gets two orders.
- All of a set's pieces have one timber batch and one finish batch. Different sets of an order may differ.
- A spare piece stays with its order, and never fills another's set. It's still paid for.
- An order can be resized, but not below the sets that were released, and that's how one is called off. Its assignments stand, and are paid for, until they're withdrawn.
- The coordinator picks the workshops and the rate. Pieces are divided a set's worth at a time, and workshops that are listed earlier get the larger shares. One whose share is nothing gets no assignment.
- Giving out more than was ordered needs `is_extra`. Extra pieces are paid for like any others.
- Work names a timber batch and a finish batch, or neither. One alone, a null or an id that isn't a batch of that kind gets 400. They apply to every assignment that the request makes, and can't be changed, so work that's wanted in others is withdrawn and given out again.
- A null is refused for an assignment's `quantity`, a release's `at_most` and a withdrawal's `piece_ids`. Only leaving one out means all.
- A rate is whole rupiah. Nothing is taken off for rework or lateness.
- An assignment's rate can be corrected up or down, any number of times, whatever has become of its pieces. Others that the same request made keep theirs.
- A correction applies to each of the assignment's pieces that isn't on a statement, even one that's accepted, in a set or written off. A piece keeps its rate while it's on a statement, paid or not, and no later statement makes up the difference.
- A correction and a statement at the same moment are answered as if one came first.
- Only a piece that's at its workshop, new or in rework, can be withdrawn. It isn't paid for, and the order can give it out again.
- A delivery is from one workshop, in one pair of batches. It's inspected once, with a verdict on every piece and a reason for each rework.
- A piece has the batches of its latest delivery, so one that was refinished, remade or wrongly labeled can come back with others, unless its work names its batches.
- A delivery gets 409 `wrong_batches` only if there's no other reason to refuse any of its pieces.
- An acceptance is never taken back, but the coordinator can write off a piece that's accepted, in no set and not yet written off. That's final, and its reason has up to 300 characters, as one for rework does.
- A write-off takes all of its pieces or none. It gets 404 if any doesn't exist, and otherwise 409 `not_in_stock` if any can't be written off.
- A piece that's written off isn't stock, and no longer counts as given out, even toward the limit on an order's pieces. Its replacement is another piece, and is paid for too.
- A write-off and a release at the same moment are answered as if one came first.
- Batch codes that differ only in case or in the spaces around them are the same batch.
- Kinds that differ only in those ways are one kind, both in an order's parts and when work is given out. Replies show the order's spelling.
- Within a pair of batches, a release uses the lowest piece numbers first. It can't be undone.
- Among equal shortages, the order that's due first comes first. They count only accepted pieces as stock, and not those that are written off.
- A piece in hand is `outstanding` for a set if it's of a missing kind and could be accepted in that set's batches: one with named batches if they're the set's, and of the rest, any that was never delivered, one in rework that has its timber, and a delivered one that has both. For a set with no batches, that's every piece that its order has in hand. The work that's due first comes first.
- In the outlook, a piece is coming if it's waiting for inspection, or is at its workshop with named batches. One that's at its workshop with none named is undecided, even in rework, and counts toward neither `sets_expected` nor `to_give_out`.
- `to_give_out` completes first the sets that lack the fewest pieces, and among equals those with the lower timber id and then the lower finish id. It lists all that's needed, even where giving that out would need `is_extra` or pass the limit on an order's pieces.
- The outlook's lines go by timber id, then finish id, then kind as the order lists them. Those with no batches come last.
- The service moves no money. A payment is a record of one that was made, for a whole statement.
- A reversal's `reference` has to be the payment's exactly, with its capitals and spaces. One on a canceled statement gets 409 `no_such_payment`. A reference that was reversed can be recorded again, on any statement.
- A statement shows no `reversed_payments` until it has one, and a list of statements never does. Its workshop sees their references and reasons.
- A cancellation can't be undone.
- A reversal, a cancellation, a payment and a new statement at the same moment are answered as if they came one at a time.
- A workshop sees when its own piece is in a set. It isn't shown who else took part, though gaps in the ids may show how much work there is elsewhere.
- An inspector sees which statement a piece is on, but not its amount or whether it's paid. They can tell that one was canceled, since its pieces leave it.
- An account's writes take turns, apart from those that use `ADMIN_TOKEN`.
- Accounts aren't deleted. To shut someone out, replace their token and don't hand it over. For a coordinator, also replace any token that they made. For account 1, change `ADMIN_TOKEN` as well, since neither of its tokens ends the other.
- If `ADMIN_TOKEN` leaks, change the setting, restart every copy, and then replace every account's token, since whoever had it could have made those.
- An order has up to 20,000 pieces, or 40,000 with extras. A set has up to 20 kinds, and 100 of each. A delivery or a write-off has up to 1,000 pieces, a rate is at most Rp 1,000,000,000, and the shortages are for up to 2,000 pieces.

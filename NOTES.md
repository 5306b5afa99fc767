# Notes

## Rules that must always hold
1. Every released set has exactly the pieces that its order lists, and no piece is in two sets.
2. A released set has only pieces that are accepted and not written off, all of one timber batch and one finish batch.
3. No order gets more sets than the buyer asked for, and no complete set is held back from one that wants it.
4. Work that names its batches is never delivered or accepted in any others.
5. A workshop is paid once for each accepted piece, however often it was reworked and whether or not it's written off, and for no other piece. So every accepted piece is either in its workshop's earnings or on exactly one statement that isn't canceled, at the rate that its assignment had when it went on.
6. A workshop's pay never waits on another workshop's late work, nor on the requests that record it.
7. A statement's total is the sum of its pieces' rates. One that's canceled has no pieces, and keeps the total and the lines that it was prepared with.
8. No statement is both paid and canceled, and no record of a payment is ever lost.
9. A correction, a reversal or a cancellation changes no pay but that of its own assignment or statement, and no piece's number, status, batches or set.
10. The missing pieces that the coordinator is shown do free the sets that they're said to, and no other choice of as many pieces frees more.
11. Once all that an order's outlook has coming, and all of its `to_give_out`, is accepted as shown, every set that the order still wants can be released. Undecided work aside, no fewer new pieces would do that, in any batches.
12. A workshop can't see or touch another's work or pay, and can't accept its own. Only the coordinator can correct a rate.
13. Once a token has been replaced, nothing more is saved with it, even by a request that was already under way.

## Other rules

### Requests
- Writes to the same order, delivery, statement or pieces at the same moment are answered as if they came one at a time. So are a new statement and a correction, payment, reversal or cancellation of its workshop's.
- An account's writes take turns, apart from those that use `ADMIN_TOKEN`. So a statement can wait behind the same coordinator's large withdrawal.
- A null is refused for an assignment's `quantity` and batches, a release's `at_most` and a withdrawal's `piece_ids`. They have to be left out instead.
- Batch codes that differ only in case or in the spaces around them are one batch. The same goes for kinds, both in an order's parts and when work is given out, and replies show the order's spelling.

### Work
- Pieces are divided a set's worth at a time, and workshops that are listed earlier get the larger shares. One whose share is nothing gets no assignment.
- Named batches apply to every assignment that the request makes, and can't be changed, so work that's wanted in others is withdrawn and given out again. An id that isn't a batch of that kind gets 400.
- An assignment's `quantity` still counts the pieces that were withdrawn.
- A reworked piece can come back in other batches, even other timber, unless its work names them.
- A delivery gets `wrong_batches` only if there's no other reason to refuse any of its pieces.
- A write-off takes all of its pieces or none. It gets 404 if any doesn't exist, and otherwise 409 `not_in_stock` if any isn't in stock.
- A piece that's written off doesn't count toward the limit on an order's pieces.
- A spare piece stays with its order, and never fills another's set.
- Within a pair of batches, a release uses the lowest piece numbers first.

### Shortages and the outlook
- The shortages count only what's in stock. Among equal ones, the order that's due first comes first.
- A piece in hand is `outstanding` for a set if it's of a missing kind, and could be accepted in that set's batches. If its work names batches, they have to be the set's. Otherwise one that was never delivered always could, one in rework needs the set's timber, and a delivered one needs both batches. For a set with no batches, every piece that its order has in hand is outstanding. The work that's due first comes first.
- `to_give_out` completes first the sets that lack the fewest pieces, and among equals those with the lower timber id and then the lower finish id. It lists all that's needed, even where giving that out would need `is_extra` or pass the limit on an order's pieces.
- The outlook's lines go by timber id, then finish id, then kind as the order lists them. Those with no batches come last.

### Pay
- Nothing is taken off a rate for rework or lateness.
- A rate can be corrected up or down, any number of times, whatever has become of its pieces. No later statement makes up the difference for those that were on one already.
- A reversal's `reference` has to have the payment's capitals and spaces. A reference that was reversed can be recorded again, on any statement.
- A statement shows no `reversed_payments` until it has one, and a list of statements never does. Its workshop sees their references and reasons.
- A cancellation can't be undone.

### Access
- A workshop sees when its own piece is in a set. It isn't shown who else took part, though gaps in the ids may show how much work there is elsewhere.
- An inspector sees which statement a piece is on, but not its amount or whether it's paid. They can tell that one was canceled, since its pieces leave it.
- Accounts aren't deleted. To shut someone out, replace their token and don't hand it over. For a coordinator, also replace any token that they made. For account 1, change `ADMIN_TOKEN` as well, since neither of its tokens ends the other.
- If `ADMIN_TOKEN` leaks, change the setting, restart every copy, and then replace every account's token, since whoever had it could have made those.

# Reviews

## 2027-01-07, of bc5372a
No wrong answer, lost data or leak was found. Two requests time out on large inputs that the limits allow. Times are from 4 cores and Postgres 15, with its usual autovacuum.

### Bugs, worst first
**1. A workshop's own large statement can take 30 s and get 504, while the coordinator gets it at once.**
- Input, all by the routes, on an empty database:
  1. Take 60 orders, each of 20 sets of a table and six chairs, through workshop Y to a release and a statement. Wait up to a minute, for Postgres to analyze the tables by itself.
  2. Place an order for 2,850 such sets (19,950 pieces). Give it all to workshop X, five sets' worth of one kind at a time (1,140 assignments). Deliver, accept and release it, and prepare X's statement.
  3. Send `GET /statements/61` with **X's token**.
- Right answer: 200 with the statement, about as fast as the coordinator gets it (0.06 s). README.md says that a workshop can read its own, and the order is within the limits.
- It did: 504 after 30 s, and then 200 after 13 s on the next try. Before the statement, X's `GET /workshops/:id/earnings` took 4 s, against the coordinator's 0.05 s.
- Smaller cases: X's statement took 6 s with 228 assignments, and 4 s with 7,000 pieces in 400.
- It passes by itself. In these runs it was down to 0.02 s within about a minute. The build from before corrections (1410d83) does the same.

**2. A workshop with a very large backlog can't be paid at all.** This is far beyond a family workshop's output.
- Input: give one workshop 12 orders of 20,000 stools, each with 20,000 extras, and accept all 480,000. Send `POST /workshops/:id/statements`.
- Right answer: a statement, or some way to pay in parts. Rule 4 has every accepted piece paid, and no limit is stated on a statement or on unpaid pieces.
- It did: 503 after 30 s, and the same on a retry. The earnings stayed owed, and no route prepares a smaller statement. One of 200,000 pieces worked, in 13 s.

### For the owner to decide
README.md or NOTES.md names each of these. Each was tried, and could hurt someone.
1. **A wrong rate can't be mended once it's on a statement, even an unpaid one** (the open question in NOTES.md). Two tables were put on a statement at 9,000,000, and the rate was corrected to 900,000. That got 200, with no sign that it reached no piece. The statement still said 18,000,000, and its payment could be recorded. No route cancels one. Should an unpaid statement be cancelable, or the reply say how many pieces kept the old rate?
2. **A correction that's undone leaves no mark on the assignment.** A rate of 150,000 was corrected to 1, five chairs went on a statement for Rp 5, and the rate was put back. The assignment then shows 150,000 and no `first_rate`, as the ticket asks, and the workshop is owed nothing more. Only the statement's line shows it. Should corrections be listed?
3. **Pay can wait on a request about another's late work, if one coordinator sends both.** Rule 5 says never, but an account's writes take turns. X's statement took 0.5 s behind the same coordinator's withdrawal of 19,999 of Y's pieces, and 0.02 s with `ADMIN_TOKEN`. Is that an exception to rule 5?
4. **The outlook asks for pieces that are already being made, if their work names no batches.** With all 12 chairs given out so, it had 12 `undecided` and also 12 in `to_give_out`. Giving those out gets 409 `over_ordered`, whose message suggests `is_extra`, and then both lots would be paid for.
5. **A reworked piece can come back under another timber batch,** on the workshop's word, if its work names none. The delivery got 201, with nothing to tell the inspector that the timber had changed. If it's accepted, it counts as matching the new batch.
6. **Shutting out a coordinator leaves the tokens that they made.** One made a token for account 1, and had their own replaced. The token for account 1 could still correct rates. NOTES.md says to replace those too, but no route shows which they are.

### Tried, and found right
- Corrections with odd bodies, ids, roles and repeated keys. Odd names, reasons, dates and paging. Strangers, and a workshop asking for another's work and pay. README.md's example.
- 68,000 requests from 16 callers on two copies, with a copy killed four times and writes retried by key. There was no 5xx or deadlock. Each accepted piece was paid once, every statement read as it was prepared, and every set matched.
- The counts in `/shortages` and the outlook, against a separate full search on 150 pairs of small orders.
- An upgrade from 1410d83 with 14,000 pieces, some released, on a statement or written off. Database connections cut while the server ran.
- An order of 40,000 pieces through every step, large releases after several kinds of history, and the shortages of 400 orders with 20 kinds in 25 pairs of batches (0.6 s).

## 2027-01-07, a second review, of e72c137
The code is the same as in the review above, whose findings stand and weren't tried again. This one found one small bug, and no lost data, wrong pay or leak.

### Bug
**1. A written-off piece's replacement is refused without `is_extra`, if the order has had an extra of that kind.** It's minor, since sending `is_extra` works.
- Input:
  1. Order one set of a table and six chairs, and give it all out. Accept the table and five chairs in one pair of batches, and the sixth chair in another.
  2. Give out one more chair with `is_extra`, and accept it in the first pair.
  3. Write off one of the first five chairs. The outlook now has one chair to give out.
  4. Send `POST /orders/:id/assignments` for chairs without `is_extra`, with `quantity` 1 or with none.
- Right answer: 201, with one chair. README.md says of a piece that's written off, with no exception, "Its replacement needs no `is_extra`", as did the ticket for write-offs (316f11f).
- It did: 409 `over_ordered`, "0 are left to give out".
- NOTES.md also says that giving out more than was ordered needs `is_extra`. The two rules meet here, so the owner may prefer to change README.md's sentence.

### For the owner to decide
Each was tried, and could hurt someone. README.md or NOTES.md names the first three.
1. **A payment that's recorded on the wrong statement can't be taken back.** X's transfer, "BRI 1", was recorded on Y's statement of Rp 900,000, and then on X's own. Both got 201. Y then had no unpaid statement and no earnings, though it had been sent nothing, and recording its real transfer got 409 `already_paid`. Should a coordinator be able to undo the record?
2. **A workshop can't tell that an order was called off.** With 12 chairs given out at 150,000, the order was resized to no sets. The reply didn't mention that work, and the workshop's assignment and pieces read just as before. It delivered them, and earned Rp 1,800,000. Withdrawing them prevents that, but even then the assignment shows `quantity` 12, and only the pieces show the change. Should the resize say what's still out?
3. **A piece that's spoiled between its release and shipping can't be swapped out.** Its write-off got 409 `not_in_stock`, and no route undoes a release, so the set still lists it and counts toward the order.
4. **A limit that's sent in the wrong place is ignored, on writes that can't be undone.** With the body `{}`, `POST /orders/:id/releases?at_most=1` released all three sets, and `POST /assignments/:id/withdrawal?piece_ids=27` withdrew all 12 pieces. `POST /workshops/:id/statements` with `{"order_id": 7}` got 201, with two orders' pieces. A misspelled field in a release's or a withdrawal's body does get 400. README.md doesn't say which inputs go in the body. Should these be refused too?

### Tried, and found right
- **Database outages,** by a proxy, under six callers who retried by key: 12 s refused, 40 s silent, and 607 replies to commits lost. Every failure was a 503, and the server recovered by itself. Each of 823 orders was placed, delivered, released and paid exactly once. With no key, a write whose commit's reply was lost said that it may have been done.
- **Upgrades** from c7a04b0, 4416f12 and 3a143f9, each with 117,600 pieces, killed three times on the way and then started as two copies. Pieces, assignments, statements, earnings, sets and shortages read as before, an old key got its first reply, and corrections worked. Each old build then refused to start. One upgrade stopped, with a clear message, because another session had a transaction open in that database, and passed when it was run alone.
- **A dump and a restore** into another database. An order then went through to pay, and the database still refused to change a set or a statement.
- **Large inputs.** An order of about 20,000 pieces after each of 42 drawn histories, using a workshop's and an inspector's tokens (3.5 s at worst). A release from 2,000 pairs of batches, and a statement of 20,000 lines, both with the longest names. `/shortages` listed 160,000 assignments with those names as `outstanding`, and got 500 for its CPU limit at 200,000, which no cooperative would have.
- **Busy callers.** 100 stalled uploads held up neither a statement nor a new token. While Y sent up to 120 deliveries of 1,000 pieces at once, X's statement took 0.4 s in place of 0.01 s, and that didn't grow with the queue. Two coordinators replaced each other's tokens at once 40 times, and just one stood each time.
- A key used again by another caller, on another path and after a refusal. Empty, null, doubled and form bodies. Kinds and reasons such as `NULL`, `{x,y}` and quotes, from the order to the statement.

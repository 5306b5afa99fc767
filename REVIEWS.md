# Reviews

## 2027-01-07, of bc5372a
No wrong answer, lost data or leak was found. Two requests time out on large inputs that the limits allow. Times are from 4 cores and Postgres 15, with its usual autovacuum.

### Bugs, worst first
**1. A workshop's own large statement can take 30 s and get 504, while the coordinator gets it at once.**
- Input, all by the routes, on an empty database:
  1. Take 60 orders, each of 20 sets of a table and six chairs, through workshop Y to a release and a statement. Wait up to a minute, for Postgres to analyze the tables by itself.
  2. Place an order for 2,850 such sets (19,950 pieces). Give it all to workshop X, five sets' worth of one kind at a time (1,140 assignments). Deliver, accept and release it, and prepare X's statement.
  3. Send `GET /statements/61` with **X's token**.
- Right answer: 200 with the statement, about as fast as the coordinator gets it (0.06 s). README.md says that a workshop can read its own, and the order is within the limits.
- It did: 504 after 30 s, and then 200 after 13 s on the next try. Before the statement, X's `GET /workshops/:id/earnings` took 4 s, against the coordinator's 0.05 s.
- Smaller cases: X's statement took 6 s with 228 assignments, and 4 s with 7,000 pieces in 400.
- It passes by itself. In these runs it was down to 0.02 s within about a minute. The build from before corrections (1410d83) does the same.

**2. A workshop with a very large backlog can't be paid at all.** This is far beyond a family workshop's output.
- Input: give one workshop 12 orders of 20,000 stools, each with 20,000 extras, and accept all 480,000. Send `POST /workshops/:id/statements`.
- Right answer: a statement, or some way to pay in parts. Rule 4 has every accepted piece paid, and no limit is stated on a statement or on unpaid pieces.
- It did: 503 after 30 s, and the same on a retry. The earnings stayed owed, and no route prepares a smaller statement. One of 200,000 pieces worked, in 13 s.

### For the owner to decide
README.md or NOTES.md names each of these. Each was tried, and could hurt someone.
1. **A wrong rate can't be mended once it's on a statement, even an unpaid one** (the open question in NOTES.md). Two tables were put on a statement at 9,000,000, and the rate was corrected to 900,000. That got 200, with no sign that it reached no piece. The statement still said 18,000,000, and its payment could be recorded. No route cancels one. Should an unpaid statement be cancelable, or the reply say how many pieces kept the old rate?
2. **A correction that's undone leaves no mark on the assignment.** A rate of 150,000 was corrected to 1, five chairs went on a statement for Rp 5, and the rate was put back. The assignment then shows 150,000 and no `first_rate`, as the ticket asks, and the workshop is owed nothing more. Only the statement's line shows it. Should corrections be listed?
3. **Pay can wait on a request about another's late work, if one coordinator sends both.** Rule 5 says never, but an account's writes take turns. X's statement took 0.5 s behind the same coordinator's withdrawal of 19,999 of Y's pieces, and 0.02 s with `ADMIN_TOKEN`. Is that an exception to rule 5?
4. **The outlook asks for pieces that are already being made, if their work names no batches.** With all 12 chairs given out so, it had 12 `undecided` and also 12 in `to_give_out`. Giving those out gets 409 `over_ordered`, whose message suggests `is_extra`, and then both lots would be paid for.
5. **A reworked piece can come back under another timber batch,** on the workshop's word, if its work names none. The delivery got 201, with nothing to tell the inspector that the timber had changed. If it's accepted, it counts as matching the new batch.
6. **Shutting out a coordinator leaves the tokens that they made.** One made a token for account 1, and had their own replaced. The token for account 1 could still correct rates. NOTES.md says to replace those too, but no route shows which they are.

### Tried, and found right
- Corrections with odd bodies, ids, roles and repeated keys. Odd names, reasons, dates and paging. Strangers, and a workshop asking for another's work and pay. README.md's example.
- 68,000 requests from 16 callers on two copies, with a copy killed four times and writes retried by key. There was no 5xx or deadlock. Each accepted piece was paid once, every statement read as it was prepared, and every set matched.
- The counts in `/shortages` and the outlook, against a separate full search on 150 pairs of small orders.
- An upgrade from 1410d83 with 14,000 pieces, some released, on a statement or written off. Database connections cut while the server ran.
- An order of 40,000 pieces through every step, large releases after several kinds of history, and the shortages of 400 orders with 20 kinds in 25 pairs of batches (0.6 s).

# Matching Teak Sets

A furniture cooperative takes export orders for sets, such as a table with six chairs, and has family workshops make the pieces. A set can only ship if all of its pieces have passed inspection, and come from one batch of timber and one batch of finish. Each workshop is paid for its own accepted pieces, whether or not the rest of the set is ready.

This HTTP service keeps track of that work, in Postgres. It divides orders among workshops, records deliveries and inspections, releases the sets that match, and prepares each workshop's pay statement. It also shows the cooperative's coordinator which few missing pieces would free the most sets, and how an order will come out.

NOTES.md lists the rules that must always hold, and TABLES.md describes the database. In the code, a "lot" is a pair of batches, one of timber and one of finish.

## Running it
`stet build` writes the program to tmp/main. It needs Postgres 14 or later at `DATABASE_URL`, and makes its own tables. `ADMIN_TOKEN` is the first coordinator's token, and has to have 16 bytes or more. The program listens on `HOST` and `PORT`, which are 127.0.0.1 and 8080 unless you set them, and `HOSTS` lists any names that it answers to.

Several copies can share a database. To upgrade, stop them all first, since an older build may not fit the new tables.

`GET /healthz` needs no token, and only says that the service is running. It answers 200 even while the database is down, when the other routes answer 503.

## From an order to pay
This example takes one set through, on a development database. Run it from the project's folder. Its ids are those of an empty database, so it only works as shown the first time.

    stet build
    export ADMIN_TOKEN=$(openssl rand -hex 16)
    kit/bin/with-database tmp/main &
    until curl -sf 127.0.0.1:8080/healthz; do sleep 1; done
    api() { route=$1; shift; curl -s "127.0.0.1:8080$route" -H "Authorization: Bearer $ADMIN_TOKEN" "$@"; echo; }

The coordinator adds a workshop and two batches, takes an order for one set, and gives out its table and its chairs. The workshop is account 2, and the pieces are numbered 1 to 7.

    api /accounts --json '{"name": "Pak Slamet", "role": "workshop"}'
    api /batches --json '{"kind": "timber", "code": "Blora-7"}'
    api /batches --json '{"kind": "finish", "code": "Honey-2"}'
    api /orders --json '{"buyer": "Teak Huis", "due_on": "2027-06-01", "sets": 1,
      "parts": [{"kind": "table", "per_set": 1}, {"kind": "chair", "per_set": 6}]}'
    api /orders/1/assignments --json '{"kind": "table", "workshop_ids": [2], "rate": 900000, "due_on": "2027-05-01"}'
    api /orders/1/assignments --json '{"kind": "chair", "workshop_ids": [2], "rate": 150000, "due_on": "2027-05-01"}'

All seven pieces are delivered, and one chair is sent back for rework. The shortages show that this chair would free a set. Once it's accepted, the set is released.

    api /deliveries --json '{"piece_ids": [1, 2, 3, 4, 5, 6, 7], "timber_batch_id": 1, "finish_batch_id": 2}'
    api /deliveries/1/inspection --json '{"accepted": [1, 2, 3, 4, 5, 6], "rework": [{"piece_id": 7, "reason": "loose joint"}]}'
    api /shortages
    api /deliveries --json '{"piece_ids": [7], "timber_batch_id": 1, "finish_batch_id": 2}'
    api /deliveries/2/inspection --json '{"accepted": [7]}'
    api /orders/1/releases --json '{}'

The workshop's statement comes to Rp 1,800,000, which pays once for the reworked chair. The coordinator records the bank transfer, and the last line stops the service.

    api /workshops/2/statements --json '{}'
    api /statements/1/payment --json '{"reference": "BRI 1"}'
    kill $!

## Routes
A caller sends a bearer token, and is a `workshop`, an `inspector` or a `coordinator`. A coordinator may use every route, and the table says who else may. A workshop only reaches its own work and pay. A `?` marks a field that may be left out.

| Route | Input | Also for |
|-|-|-|
| `POST /accounts` | `name`, `role` | |
| `POST /accounts/:id/token` | None | |
| `GET /accounts` | | inspector |
| `POST /batches` | `kind` (`timber` or `finish`), `code` | |
| `GET /batches` | | workshop, inspector |
| `POST /orders` | `buyer`, `due_on`, `sets`, `parts` | |
| `PATCH /orders/:id` | `sets` | |
| `GET /orders`, `/orders/:id`, `/orders/:id/sets` | | inspector |
| `POST /orders/:id/assignments` | `kind`, `workshop_ids`, `rate`, `due_on`, `quantity?` (all that's left), `is_extra?`, `timber_batch_id?` and `finish_batch_id?` (both or neither) | |
| `GET /assignments` | `order_id?`, `workshop_id?` | workshop |
| `POST /assignments/:id/withdrawal` | `piece_ids?` (all that are at the workshop) | |
| `GET /pieces` | `order_id?`, `assignment_id?`, `workshop_id?`, `statement_id?`, `status?` | workshop, inspector |
| `POST /deliveries` | `piece_ids`, `timber_batch_id`, `finish_batch_id` | workshop, inspector |
| `GET /deliveries`, `/deliveries/:id` | `is_inspected?` | workshop, inspector |
| `POST /deliveries/:id/inspection` | `accepted?`, `rework?` | inspector |
| `POST /write-offs` | `piece_ids`, `reason` | |
| `GET /shortages` | `pieces?` (20), `order_id?` | |
| `GET /orders/:id/outlook` | | |
| `POST /orders/:id/releases` | `at_most?` (every complete set) | |
| `GET /workshops/:id/earnings` |  | workshop |
| `PATCH /assignments/:id` | `rate` | |
| `POST /workshops/:id/statements` | None | |
| `GET /statements`, `/statements/:id` | `workshop_id?`, `is_paid?` | workshop |
| `POST /statements/:id/payment` | `reference` | |
| `POST /statements/:id/reversal` | `reference`, `reason` | |
| `POST /statements/:id/cancellation` | None | |

A `GET` takes its inputs in the query string. A list returns `items`, up to `limit` of them. If it has a `next`, pass that as `after` to get the following page.

A `POST` or a `PATCH` takes its inputs in a JSON body. It gets 400 and changes nothing if it has any query parameter, or a field that it doesn't take. One that takes no input accepts `{}` or no body.

A write that's repeated with the same `idempotency-key` header within a day is done once, apart from making a token. The repeat gets the first reply, or 409 `already_done` if that was over 1 MiB.

### Accounts and batches
The coordinator adds an account for each workshop and inspector, and makes it a token. A new token ends the last one that was made for that account. No route ends `ADMIN_TOKEN`, which signs in as account 1 until you change the setting and restart every copy.

The coordinator also registers each batch of timber or finish. Other requests name a batch by its id.

### Taking an order and giving it out
An order is for a number of sets of one design. Its `parts` say how many pieces of each `kind` a set has. It can be resized, but not below the sets that were released. Lowering it to that number calls off the rest.

The coordinator gives out one kind of piece at a time, to one or more workshops, at a rate in whole rupiah for each piece. Each workshop's share is an assignment. Giving out more than was ordered needs `is_extra`.

Each piece gets its number when it's assigned. Its status is `assigned`, `delivered`, `rework`, `accepted` or `withdrawn`. A piece that's at its workshop, new or in rework, can be withdrawn. It isn't paid for, and the order can give it out again.

An assignment may name the batches that its pieces have to be made in, and then it shows them. One that names none can be delivered in any.

### Delivering and inspecting
A delivery is from one workshop, in one pair of batches. It's refused whole, with 409 `wrong_batches`, if any of its pieces was given out in others. A piece shows only the batches of its latest delivery.

A delivery is inspected once. The inspector accepts each piece, or sends it back for rework with a reason. Rework comes back by the same route as a first delivery.

An accepted piece is in stock until it goes into a set. If it's spoiled before then, the coordinator can write it off. It stays `accepted` and is paid for, but has a `write_off_reason` and is no longer stock. It no longer counts as given out, so its replacement only needs `is_extra` where earlier extras already fill the order.

### Seeing what's missing
`/shortages` answers "which sets could this many more pieces free?". `sets` lists them, nearest first, each with its batches and what it's `missing`. One with no batches has to be made whole, in any one pair. `outstanding` says which workshops have such pieces in hand, and `ready` counts the sets that can go already.

An order's outlook answers "what's still to give out?". `pieces` has what's `in_stock` and `coming` of each kind in each pair of batches. A piece is coming if it's waiting for inspection, or is at its workshop with its batches named. `undecided` counts those that are at a workshop with none named, even in rework.

The outlook's `sets_expected` is how many more sets could go if all that's coming were accepted, and `to_give_out` is the fewest new pieces that would complete the rest. Its lines with no batches are for sets that have to be made whole.

### Releasing sets
A release makes up the complete sets in an order's stock, up to the number that the order still wants. It returns each set's number, batches and pieces. Different sets of an order may have different batches.

### Paying a workshop
A workshop's earnings are its accepted pieces that no statement has yet. A new statement takes all of them, with a line for each assignment. The service moves no money, so a payment is the record of one that was made, for a whole statement.

An assignment's rate can be corrected. While it differs from the one that the work was given out at, the assignment shows that one as `first_rate`. The workshop's earnings and its next statement have the corrected rate, even for pieces that were accepted before. A piece that's on a statement, paid or not, keeps the rate that it shows.

A payment that was recorded by mistake can be reversed, by its exact `reference` and with a `reason`. Unless the statement is now paid with that reference, the reversal gets 409 `no_such_payment`. A reversal leaves the statement unpaid, with its pieces, so it can be paid again. `GET /statements/:id` lists its `reversed_payments`, oldest first.

A statement that isn't paid can be canceled, which is how a wrong rate on it is put right. Its pieces return to the workshop's earnings, at their assignments' present rates. It keeps its total and lines, shows `canceled_at`, and is listed under neither value of `is_paid`. Paying it or canceling it again gets 409 `canceled`. Canceling one that's paid gets 409 `already_paid`, until its payment is reversed.

## Limits
- An order has up to 20,000 pieces, or 40,000 with extras. A set has up to 20 kinds, and 100 of each. A delivery or a write-off has up to 1,000 pieces, and the shortages are for up to 2,000. A rate is at most Rp 1,000,000,000, and a reason has up to 300 characters.
- A statement of about 480,000 pieces can time out, and it can't be split. Prepare a workshop's statements long before it has earned that many.
- Calling off an order doesn't tell its workshops. Their assignments stand, and are paid for, until you withdraw them.
- A released piece can't be swapped for another, even if it's spoiled before it ships. No route undoes a release.
- The outlook can ask for pieces that are already out as `undecided` work, since it doesn't count those. If you give them out again as extras, both are paid for.

## What's proved, checked and tested

### Proved
Four calculations are proved, whenever they give an answer. Their functions are `assemble`, `divide`, `best` with `ready`, and `plan`.
- **Making up sets.** Each set has the listed number of each kind of piece, all from the order's stock, and all of one timber batch and one finish batch. No piece is used twice. There are never more sets than are wanted, and there are only fewer when no pair of batches has the pieces for another.
- **Dividing work.** The workshops' shares add up to the pieces being divided. They differ by at most one set's worth, and the larger ones come first. At most one workshop gets part of a set's worth.
- **Shortages.** They never come to more pieces than were asked about. Once all of those are accepted in the batches shown, each listed set is complete, and its order wants it. No other choice of as many pieces, in any batches, frees more sets. An order's `ready` is the complete sets in its stock, up to the number that it still wants.
- **The outlook.** It supposes that every piece that's coming is accepted, and it leaves out `undecided` work. On those terms, `sets_expected` is the complete sets that the order would have, up to the number that it still wants. The new pieces that are worked out would complete all the rest, and no fewer would, in any batches.

Nothing about pay or access is proved. Reading each calculation's input from the database, and saving or sending its answer, is only tested. That includes finding what's in stock or coming, and listing the new pieces as `to_give_out`. Some of the proofs suppose that the input lists no piece, order, kind or pair of batches twice, which the tables' keys and the queries see to.

### Checked by the database
The database refuses a write that would break one of these rules, whichever route sent it. The tests try them with writes that no route sends, and TABLES.md has them in full.
- A released set has exactly its listed pieces, accepted and of its own batches. A piece is in at most one set, and stays there. An order never has more sets than it's for.
- A piece is only accepted on the verdict of an account that isn't a workshop's, and it then stays accepted. It's never deleted, or moved to another assignment.
- A piece whose assignment names its batches never has any others.
- A piece that's written off is in no set, and stays written off.
- A piece is on at most one statement, its maker's, and only once it's accepted. It goes on at its assignment's rate, and keeps that rate and that statement unless the statement is canceled.
- A statement's total never changes, and is the sum of its pieces' rates. One that's canceled has no pieces, and its saved lines add up to its total.
- No statement is both paid and canceled. No record of a payment is lost, and nor is the rate that work was given out at.

### Only tested
**The whole service is compared with a plain model,** over generated days of work on two orders. Those days have rework, withdrawals, write-offs, extras, resizes, corrections, reversals, cancellations and crashes. The comparison checks these things:
- A release sends every complete set, and a piece that's written off counts neither as stock nor as given out.
- Every accepted piece is either in its workshop's earnings or on one statement that isn't canceled. It's paid at its rate, whatever other workshops do, and even if it's written off.
- A statement's lines stay as they were prepared, even if it's canceled.
- The shortages and the outlook are right in full, including `outstanding` and the order of an outlook's lines. Following an outlook completes the order.

**The shortages are also compared with a plain search,** on up to 20 kinds and 2,000 pieces. They ask for no more pieces than they need, and list the nearest set first.

**Who may see and do what is tested on every route.** No reply gives away a workshop's rate or the amount of its pay to another workshop or to an inspector, or its verdicts and write-offs to another workshop. Each write is refused once its token has been replaced, or if it has an input that it doesn't take. An inspection, a withdrawal, a write-off, a correction, a reversal and a cancellation each change only the rows that they should.

**Races and retries are tested** for writes that share an order, a piece or a statement, and for an outlook that's read during a write. Another workshop's late work never makes a statement or a release start again.

**The largest inputs go through the built program,** in the scripts in test/, which need `psql`. They cover the largest order, correction and cancellation, the longest names, and the shortages of thousands of orders. They also check that pay doesn't wait for late work, that earlier pay doesn't slow a new order, and that a workshop reads its own work and pay within a second.

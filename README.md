# Matching Teak Sets

An HTTP service on Postgres for a furniture cooperative. It divides export orders among workshops, records deliveries and inspections, releases the sets whose pieces share a timber batch and a finish batch, and prepares each workshop's pay statement. It also shows the coordinator which few missing pieces would free the most sets, and how an order will come out.

## Running it
`stet build` writes the program to tmp/main. It needs Postgres 14 or later at `DATABASE_URL`, and makes its own tables. `ADMIN_TOKEN` is the first coordinator's token, of 16 bytes or more. It signs in as account 1 until you change the setting and restart every copy, and no route ends it. It listens on `HOST` and `PORT` (127.0.0.1:8080), and `HOSTS` lists any names that it answers to. Several copies can share a database. To upgrade, stop them all first, since an older build may not fit the new tables.

To try it on a development database:

    export ADMIN_TOKEN=$(openssl rand -hex 16)
    kit/bin/with-database tmp/main &

Once it's listening, this takes one set from order to pay. The ids are those of an empty database.

    api() { path=$1; shift; curl -s "127.0.0.1:8080$path" -H "Authorization: Bearer $ADMIN_TOKEN" "$@"; echo; }
    api /accounts --json '{"name": "Pak Slamet", "role": "workshop"}'
    api /batches --json '{"kind": "timber", "code": "Blora-7"}'
    api /batches --json '{"kind": "finish", "code": "Honey-2"}'
    api /orders --json '{"buyer": "Teak Huis", "due_on": "2027-06-01", "sets": 1,
      "parts": [{"kind": "table", "per_set": 1}, {"kind": "chair", "per_set": 6}]}'
    api /orders/1/assignments --json '{"kind": "table", "workshop_ids": [2], "rate": 900000, "due_on": "2027-05-01"}'
    api /orders/1/assignments --json '{"kind": "chair", "workshop_ids": [2], "rate": 150000, "due_on": "2027-05-01"}'
    api /deliveries --json '{"piece_ids": [1, 2, 3, 4, 5, 6, 7], "timber_batch_id": 1, "finish_batch_id": 2}'
    api /deliveries/1/inspection --json '{"accepted": [1, 2, 3, 4, 5, 6], "rework": [{"piece_id": 7, "reason": "loose joint"}]}'
    api /shortages                        # one chair would free a set, and it's in rework
    api /workshops/2/statements -X POST   # Rp 1,650,000, for the table and five chairs
    api /deliveries --json '{"piece_ids": [7], "timber_batch_id": 1, "finish_batch_id": 2}'
    api /deliveries/2/inspection --json '{"accepted": [7]}'
    api /orders/1/releases --json '{}'    # set 1, with all seven pieces

## Routes
A caller sends a bearer token, and is a `workshop`, an `inspector` or a `coordinator`. A coordinator may use every route, and the table says who else may. A workshop only reaches its own work and pay. A `?` marks a field that may be left out.

A `GET` takes its inputs in the query string. A `POST` or a `PATCH` takes them in a JSON body, and gets 400 and changes nothing if it has any query parameter, or a field that it doesn't take. One that takes no input accepts `{}` or no body.

| Route | Input | Also for |
|-|-|-|
| `POST /accounts` | `name`, `role` | |
| `POST /accounts/:id/token` | None. It returns a new token, and ends the last one that it made for that account. It never ends `ADMIN_TOKEN` | |
| `GET /accounts` | | inspector |
| `POST /batches` | `kind` (`timber` or `finish`), `code` | |
| `GET /batches` | | workshop, inspector |
| `POST /orders` | `buyer`, `due_on`, `sets`, `parts` | |
| `PATCH /orders/:id` | `sets` | |
| `GET /orders`, `/orders/:id`, `/orders/:id/sets` | | inspector |
| `POST /orders/:id/assignments` | `kind`, `workshop_ids`, `rate`, `due_on`, `quantity?` (all that's left), `is_extra?`, `timber_batch_id?` and `finish_batch_id?` (both or neither) | |
| `GET /assignments` | `order_id?`, `workshop_id?` | workshop |
| `PATCH /assignments/:id` | `rate` | |
| `POST /assignments/:id/withdrawal` | `piece_ids?` (all that are at the workshop) | |
| `GET /pieces` | `order_id?`, `assignment_id?`, `workshop_id?`, `statement_id?`, `status?` | workshop, inspector |
| `POST /deliveries` | `piece_ids`, `timber_batch_id`, `finish_batch_id` | workshop, inspector |
| `GET /deliveries`, `/deliveries/:id` | `is_inspected?` | workshop, inspector |
| `POST /deliveries/:id/inspection` | `accepted?`, `rework?` | inspector |
| `POST /write-offs` | `piece_ids`, `reason` | |
| `POST /orders/:id/releases` | `at_most?` (every complete set) | |
| `GET /shortages` | `pieces?` (20), `order_id?` | |
| `GET /orders/:id/outlook` | | |
| `GET /workshops/:id/earnings` | None. It shows what no statement has yet | workshop |
| `POST /workshops/:id/statements` | None | |
| `GET /statements`, `/statements/:id` | `workshop_id?`, `is_paid?` | workshop |
| `POST /statements/:id/payment` | `reference` | |
| `POST /statements/:id/reversal` | `reference`, `reason` | |
| `POST /statements/:id/cancellation` | None | |

`GET /healthz` needs no token, and only says that the service is running. It answers 200 even while the database is down, when the other routes answer 503.

Each piece gets its number when it's assigned. Its status is `assigned`, `delivered`, `rework`, `accepted` or `withdrawn`. Rework comes back by the same route as a first delivery.

An assignment that names its batches shows them, and a delivery of its pieces in any others is refused whole, with 409 `wrong_batches`. One that names none can be delivered in any. A piece shows only the batches of its latest delivery.

An assignment's rate can be corrected. While it differs from the one that the work was given out at, the assignment shows that one as `first_rate`. The workshop's earnings and its next statement have the corrected rate, even for pieces that were accepted before. A piece that's on a statement, paid or not, keeps the rate that it shows.

A payment that was recorded by mistake can be reversed, by its exact `reference` and with a `reason` of up to 300 characters. Unless the statement is now paid with that reference, it gets 409 `no_such_payment`. The statement is then unpaid, keeps its pieces and can be paid again. `GET /statements/:id` lists its `reversed_payments`, oldest first.

A statement that isn't paid can be canceled, which is how a wrong rate on it is put right. Its pieces return to the workshop's earnings, at their assignments' present rates. It keeps its total and lines, shows `canceled_at`, and is listed under neither value of `is_paid`. Paying it or canceling it again gets 409 `canceled`. Canceling one that's paid gets 409 `already_paid`, until its payment is reversed.

A piece that's spoiled after it was accepted can be written off, until it's in a set. It stays `accepted` and is paid for, but has a `write_off_reason` and is no longer stock. It no longer counts as given out, so its replacement only needs `is_extra` where earlier extras already fill the order.

`/shortages` answers "which sets could this many more pieces free?". `sets` lists them, nearest first, each with its batches and what it's `missing`. One with no batches has to be made whole, in any one pair. `outstanding` says which workshops have such pieces in hand, and `ready` counts the sets that can go already.

An order's outlook answers "what's still to give out?". `pieces` has what's `in_stock` and `coming` of each kind in each pair of batches, and `undecided` counts what's at a workshop with no batches named. `sets_expected` is how many more sets could go if all that's coming were accepted, and `to_give_out` is the fewest new pieces that would complete the rest. Its lines with no batches are for sets that have to be made whole, each in any one pair.

A list returns `items`, up to `limit` of them. If it has a `next`, pass that as `after`. A write that's repeated with the same `idempotency-key` header within a day is done once, apart from making a token. The repeat gets the first reply, or 409 `already_done` if that was over 1 MiB. Writes to the same order, delivery, statement or pieces take turns.

## What's proved, checked and tested
**Proved,** about four calculations, whenever they give an answer:
- **Making up sets.** Each set has the listed number of each kind of piece, all from the order's stock, and all of one timber batch and one finish batch. No piece is used twice. There are never more sets than are wanted, and there are only fewer when no pair of batches has the pieces for another.
- **Dividing work.** The workshops' shares add up to the pieces being divided. They differ by at most one set's worth, and the larger ones come first. At most one workshop gets part of a set's worth.
- **Shortages.** They never come to more pieces than were asked about. Once all of those are accepted in the batches shown, each listed set is complete, and its order wants it. No other choice of as many pieces, in any batches, frees more sets. An order's `ready` is the complete sets in its stock, up to the number that it still wants.
- **The outlook.** It supposes that every piece that's coming is accepted, and it leaves out `undecided` work. On those terms, `sets_expected` is the complete sets that the order would have, up to the number that it still wants. The new pieces that are worked out would complete all the rest, and no fewer would, in any batches. So fewer may do once the undecided work arrives.

**Where the proofs stop.** Nothing about pay or access is proved. Reading each calculation's input from the database, and saving or sending its answer, is only tested. That includes finding what's in stock or coming, and listing the new pieces as `to_give_out`. Some of the proofs suppose that the input lists no piece, order, kind or pair of batches twice, which the tables' keys and the queries see to. The proved functions are `assemble`, `divide`, `best`, `ready` and `plan`.

**Checked by the database** at every write, and tested with writes that no route sends:
- A released set has exactly its listed pieces, accepted and of its own batches. A piece is in at most one set, and stays there. An order never has more sets than it's for.
- A piece whose assignment names its batches never has any others, and an assignment's batches aren't changed.
- A piece that's written off is an accepted one that's in no set, and it stays so.
- A piece is on at most one statement, its maker's, and only once it's accepted. It only leaves that statement if it's canceled.
- A statement's total never changes. It's the sum of its pieces' rates, or if it's canceled, of the lines that it saved, and then it has no pieces. No statement is both paid and canceled, and a cancellation is final.
- A payment only leaves its statement if a reversal records its reference and time, and that record is never changed or deleted.
- A piece goes on a statement at the rate that its assignment then has, and keeps that rate while it's there. No correction loses the rate that the work was given out at.
- A piece is only accepted if a delivery has that verdict for it, recorded in the name of an account that isn't a workshop's. An acceptance isn't taken back, and no piece is deleted, or moved to another order, maker or assignment.

**Only tested:**
- Against a plain model, over generated days with two orders, shared kinds, named batches, rework, withdrawals, write-offs, corrected rates, reversals, cancellations, resizes, extras and crashes: that a release sends every complete set, that a piece that's written off isn't counted as stock or as given out, that every accepted piece is paid for at its rate whatever other workshops do and even if it's written off, that a statement's lines stay as they were prepared even if it's canceled, that every accepted piece is in its workshop's earnings or on one statement that isn't, what `/shortages` shows, including `outstanding`, and all of an outlook, including its ties and the order of its lines. Following an outlook then has to complete the order.
- Against a plain search, on up to 20 kinds and 2,000 pieces: that the shortages ask for no more pieces than they need, nearest set first.
- Who may see and do what, on every route, and that no reply gives away a workshop's rate or the amount of its pay to another or to an inspector, or its verdicts and write-offs to another workshop.
- That only a coordinator can correct a rate, and that a correction changes no piece, no statement and no other assignment.
- That only a coordinator can reverse a payment or cancel a statement, and that neither changes another statement, or a piece's status, batches or set.
- That the spellings which an order counts as one kind are one when work is given out.
- That each write is refused once its token has been replaced, or if it has an input that it doesn't take.
- Races and retries, including a write-off with a release, a correction with a statement, a cancellation with a payment or a statement, a reversal with a payment and an outlook with a write, and that another workshop's late work never makes a statement or a release start again.
- The largest order and the cancellation of its statement, the largest correction, that neither a correction nor a cancellation waits for late work, the shortages of thousands of orders, the shortages and outlook of one with the most stock and the longest names, that a new order's writes cost no more for what was paid before, and that a workshop reads its own work and pay for the largest order within a second. Those scripts need `psql`.

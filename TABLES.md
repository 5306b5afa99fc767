# Today's tables
These are the tables and rules that the steps in src/database.stet come to. Each rule has the name that the database gives when it refuses a write, so search the steps for that name to see its SQL. Plain keys, simple checks, indexes and the library's own tables are left out. A test compares the columns and the rules' names here with a real database.

## account
A workshop, an inspector or a coordinator. Account 1 is the one that `ADMIN_TOKEN` signs in as.

Columns: id, name, role, token_hash

## batch
A batch of timber or of finish. No two of one kind have the same `code_key`, which is the code without regard to case or the spaces around it.

Columns: id, kind, code, code_key

## export_order
Columns: id, buyer, due_on, sets, released
- `released_within_order`: No more sets are released than the order is for.
- `released_counts_sets`: `released` is the number of the order's sets.

## order_part
How many pieces of one kind each of an order's sets has. An order lists each kind once.

Columns: order_id, position, kind, per_set

## assignment
Pieces of one of an order's parts that were given to one workshop. `named_batches` is generated from the two batch ids, so that a foreign key can compare them even when they're null.

Columns: id, order_id, workshop_id, kind, quantity, rate, first_rate, due_on, timber_batch_id, finish_batch_id, named_batches
- `names_both_or_neither`: It names a timber batch and a finish batch, or neither.
- `named_batches_are_final`: Those never change.
- `first_rate_is_final`: The rate that it was given out at is never lost. That's `first_rate`, or else `rate`.
- `first_rate_differs`: It only has a `first_rate` while that differs from `rate`.
- `assignment_terms`: This is the key that its pieces refer to.

## piece
One piece of furniture, from when it's assigned. Its own batch ids are those of its latest delivery, and the named ones are its assignment's. `accepted_id` is generated, and is its id once it's accepted.

Columns: id, assignment_id, order_id, workshop_id, kind, named_timber_batch_id, named_finish_batch_id, named_batches, status, timber_batch_id, finish_batch_id, accepted_id, write_off_reason, set_number, statement_id, rate
- `piece_is_kept`: It's never deleted.
- `piece_keeps_its_assignment`: It never moves to another assignment.
- `matches_its_assignment`: It has its assignment's order, workshop, kind and named batches.
- `piece_moves_in_order`: From `assigned` or `rework` it becomes `delivered` or `withdrawn`, and from `delivered` it becomes `accepted` or `rework`. Its batches only change as it leaves `assigned` or `rework`.
- `delivered_has_batches`: It has both batches, unless it's `assigned` or `withdrawn`.
- `delivered_as_named`: If its assignment names batches, it has no others.
- `accepted_has_verdict`: It's only accepted if a delivery's line says so.
- `only_stock_is_written_off`: One that's written off is accepted, and in no set.
- `write_off_is_final`: A write-off's reason never changes.
- `only_accepted_in_set`: It's only in a set if it's accepted.
- `matches_its_set`: That set is of its own order and batches.
- `piece_stays_in_its_set`: It never leaves that set.
- `only_accepted_is_paid`: It's only on a statement if it's accepted.
- `pays_its_maker`: That statement is its own workshop's.
- `piece_stays_until_canceled`: It only leaves that statement if that's canceled.
- `rated_on_statement`: It has a `rate` while it's on a statement, and at no other time.
- `piece_gets_agreed_rate`: The rate that it's given is the one that its assignment then has.
- `piece_keeps_its_rate_on_statement`: That rate doesn't change while it's there.

## delivery
Columns: id, workshop_id, timber_batch_id, finish_batch_id, delivered_at, inspected_at, inspector_id
- `judged_by_staff`: If any of its lines has a verdict, it has an inspector whose account isn't a workshop's.

## delivery_line
What became of one piece in one delivery. `accepted_id` is generated, and is the piece's id if the verdict is `accepted`.

Columns: delivery_id, piece_id, verdict, reason, accepted_id
- `piece_accepted_once`: A piece has at most one line that's accepted or waiting for a verdict.

## teak_set
A set that was released. Each order numbers its sets from 1.

Columns: order_id, number, timber_batch_id, finish_batch_id, released_at
- `set_has_its_pieces`: It has exactly the pieces that its order's parts list.

## statement
A workshop's pay. Its lines aren't saved unless it's canceled, since they come from its pieces.

Columns: id, workshop_id, total, prepared_at, paid_at, payment_reference, canceled_at
- `total_is_final`: Its total never changes.
- `statement_adds_up_unless_canceled`: That's the sum of its pieces' rates, unless it's canceled, and then it has no pieces.
- `canceled_lines_add_up`: If it's canceled, its saved lines add up to its total. Otherwise it has none.
- `paid_or_canceled`: It's never both paid and canceled.
- `cancellation_is_final`: Once it's canceled, it never changes.
- `payment_is_kept`: Once it's paid, it can only change by becoming unpaid, and a reversal has to record that payment's reference and time.

## reversed_payment
Columns: id, statement_id, reference, paid_at, reason, reversed_at
- `reversal_is_final`: It never changes.
- `reversal_is_kept`: It's never deleted.

## canceled_line
A line of a canceled statement, as it was prepared. It has one for each assignment.

Columns: statement_id, assignment_id, order_id, kind, pieces, rate, amount

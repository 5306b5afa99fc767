// The tables, and the rules that the database keeps whichever route or copy of the server writes.
//
// This is their history, and later steps undo some of what earlier ones did. TABLES.md says what's
// in force today.
import server/db
import server/db_rules
import server/idempotency_sql

pub type Migrations {}

// At startup the server runs any of these that it hasn't run before. To change a table, add a step
// at the end, and bring TABLES.md up to date. Never edit a step that has run.
pub Migrations is db.Schema {
  steps = [
    // Another app has another id, so neither starts on the other's database. Only change it if you
    // copy this project to begin a new app.
    db.app_id("b3c85fe5b7536bc3"),
    idempotency_sql.create_table,
    db.step(
      "create_account",
      """
        create table account (
          id bigserial primary key,
          name text not null,
          role text not null,
          token_hash bytea unique);
        insert into account (name, role) values ('admin', 'coordinator')
        """,
    ),
    db.step(
      "create_batch",
      """
        create table batch (
          id bigserial primary key,
          kind text not null check (kind in ('timber', 'finish')),
          code text not null,
          code_key text not null,
          unique (kind, code_key))
        """,
    ),
    db.step(
      "create_order",
      """
        create table export_order (
          id bigserial primary key,
          buyer text not null,
          due_on date not null,
          sets bigint not null,
          released bigint not null default 0,
          constraint released_within_order check (released between 0 and sets));
        create table order_part (
          order_id bigint not null references export_order,
          position bigint not null,
          kind text not null,
          per_set bigint not null check (per_set > 0),
          primary key (order_id, kind))
        """,
    ),
    db.step(
      "create_assignment",
      """
        create table assignment (
          id bigserial primary key,
          order_id bigint not null,
          workshop_id bigint not null references account,
          kind text not null,
          quantity bigint not null check (quantity > 0),
          rate bigint not null check (rate > 0),
          due_on date not null,
          foreign key (order_id, kind) references order_part,
          unique (id, order_id, workshop_id, kind));
        create index assignment_by_order on assignment (order_id, id);
        create index assignment_by_workshop on assignment (workshop_id, id);
        create table piece (
          id bigserial primary key,
          assignment_id bigint not null,
          order_id bigint not null,
          workshop_id bigint not null,
          kind text not null,
          status text not null default 'assigned'
            check (status in ('assigned', 'delivered', 'rework', 'accepted', 'withdrawn')),
          foreign key (assignment_id, order_id, workshop_id, kind)
            references assignment (id, order_id, workshop_id, kind));
        create index piece_by_assignment on piece (assignment_id, id);
        create index piece_by_order on piece (order_id, id);
        create index piece_by_workshop on piece (workshop_id, id)
        """,
    ),
    db_rules.on_update("rate_is_final", "assignment", "new.rate = old.rate"),
    db.step(
      "create_delivery",
      """
        create table delivery (
          id bigserial primary key,
          workshop_id bigint not null references account,
          timber_batch_id bigint not null references batch,
          finish_batch_id bigint not null references batch,
          delivered_at timestamptz not null default now());
        create index delivery_by_workshop on delivery (workshop_id, id);
        create table delivery_line (
          delivery_id bigint not null references delivery,
          piece_id bigint not null references piece,
          primary key (delivery_id, piece_id));
        alter table piece
          add timber_batch_id bigint references batch,
          add finish_batch_id bigint references batch,
          add constraint delivered_has_batches check (
            status in ('assigned', 'withdrawn')
            or (timber_batch_id is not null and finish_batch_id is not null))
        """,
    ),
    db_rules.on_update(
      "piece_moves_in_order",
      "piece",
      """
        (new.status = old.status
          and new.timber_batch_id is not distinct from old.timber_batch_id
          and new.finish_batch_id is not distinct from old.finish_batch_id)
        or (old.status in ('assigned', 'rework') and new.status in ('delivered', 'withdrawn'))
        or (old.status = 'delivered' and new.status in ('accepted', 'rework')
          and new.timber_batch_id = old.timber_batch_id and new.finish_batch_id = old.finish_batch_id)
        """,
    ),
    db.step(
      "add_inspection",
      """
        alter table delivery add inspected_at timestamptz, add inspector_id bigint references account;
        create index delivery_to_inspect on delivery (id) where inspected_at is null;
        alter table delivery_line
          add verdict text check (verdict in ('accepted', 'rework')),
          add reason text;
        create unique index piece_accepted_once on delivery_line (piece_id)
          where verdict is distinct from 'rework'
        """,
    ),
    // A piece has room for one set, and its foreign key only lets that be a set of its own batches.
    db.step(
      "create_teak_set",
      """
        create table teak_set (
          order_id bigint not null references export_order,
          number bigint not null,
          timber_batch_id bigint not null,
          finish_batch_id bigint not null,
          released_at timestamptz not null default now(),
          primary key (order_id, number),
          unique (order_id, number, timber_batch_id, finish_batch_id));
        alter table piece
          add set_number bigint,
          add constraint only_accepted_in_set check (set_number is null or status = 'accepted'),
          add constraint matches_its_set
            foreign key (order_id, set_number, timber_batch_id, finish_batch_id)
            references teak_set (order_id, number, timber_batch_id, finish_batch_id);
        create index piece_by_set on piece (order_id, set_number, kind) where set_number is not null;
        create index piece_in_stock on piece (order_id, id)
          where status = 'accepted' and set_number is null
        """,
    ),
    db_rules.always(
      "set_has_its_pieces",
      "teak_set",
      """
        not exists (
          select 1 from order_part
          where order_part.order_id = teak_set.order_id and order_part.per_set <> (
            select count(*) from piece
            where piece.order_id = teak_set.order_id and piece.set_number = teak_set.number
              and piece.kind = order_part.kind))
        """,
    ),
    db_rules.always(
      "released_counts_sets",
      "export_order",
      """
        released = (select count(*) from teak_set where order_id = export_order.id)
        """,
    ),
    db_rules.on_update(
      "piece_stays_in_its_set",
      "piece",
      """
        old.set_number is null or new.set_number = old.set_number
        """,
    ),
    // A piece has room for one statement, and its foreign key only lets that be its maker's.
    db.step(
      "create_statement",
      """
        create table statement (
          id bigserial primary key,
          workshop_id bigint not null references account,
          total bigint not null check (total > 0),
          prepared_at timestamptz not null default now(),
          paid_at timestamptz,
          payment_reference text,
          unique (workshop_id, id));
        alter table piece
          add statement_id bigint,
          add constraint only_accepted_is_paid check (statement_id is null or status = 'accepted'),
          add constraint pays_its_maker
            foreign key (workshop_id, statement_id) references statement (workshop_id, id);
        create index piece_by_statement on piece (statement_id, id) where statement_id is not null;
        create index piece_earned on piece (workshop_id)
          where status = 'accepted' and statement_id is null
        """,
    ),
    db_rules.always(
      "statement_adds_up",
      "statement",
      """
        total = (
          select sum(assignment.rate)
          from piece join assignment on assignment.id = piece.assignment_id
          where piece.statement_id = statement.id)
        """,
    ),
    db_rules.on_update(
      "piece_stays_on_its_statement",
      "piece",
      "old.statement_id is null or new.statement_id = old.statement_id",
    ),
    db_rules.on_update(
      "statement_is_paid_once",
      "statement",
      "old.paid_at is null and new.total = old.total",
    ),
    // Sets and pay go by a piece's status, which a workshop's own routes can write. So an accepted
    // piece has to have a verdict that says so. It's a foreign key and not a rule, since a rule
    // would run again for each piece that a release or a statement updates.
    db.step(
      "accepted_has_verdict",
      """
        alter table delivery_line add accepted_id bigint
          generated always as (case when verdict = 'accepted' then piece_id end) stored unique;
        alter table piece
          add accepted_id bigint generated always as (case when status = 'accepted' then id end) stored,
          add constraint accepted_has_verdict
            foreign key (accepted_id) references delivery_line (accepted_id)
        """,
    ),
    db_rules.always(
      "judged_by_staff",
      "delivery",
      """
        exists (select 1 from account where id = delivery.inspector_id and role <> 'workshop')
        or not exists (
          select 1 from delivery_line where delivery_id = delivery.id and verdict is not null)
        """,
    ),
    // Otherwise a piece could be deleted, to swap it out of its set or off its statement.
    db_rules.on_delete("piece_is_kept", "piece", "false"),
    // Its assignment settles its order, maker and kind, and the rate that it's paid at.
    db_rules.on_update(
      "piece_keeps_its_assignment",
      "piece",
      "new.assignment_id = old.assignment_id",
    ),
    // A rule is checked after a write to any table that it reads, and through a join that can mean
    // adding up every statement. So this gave each piece a rate, and the rule reads only the
    // pieces. Since `rate_pieces_on_statements`, a piece only has one while it's on a statement. An
    // older build couldn't add a piece.
    db.step(
      "add_piece_rate",
      """
        alter table piece
          add rate bigint,
          drop constraint piece_assignment_id_order_id_workshop_id_kind_fkey;
        update piece set rate = assignment.rate from assignment where assignment.id = assignment_id;
        alter table assignment
          drop constraint assignment_id_order_id_workshop_id_kind_key,
          add constraint assignment_terms unique (id, order_id, workshop_id, kind, rate);
        alter table piece
          alter rate set not null,
          add constraint matches_its_assignment
            foreign key (assignment_id, order_id, workshop_id, kind, rate)
            references assignment (id, order_id, workshop_id, kind, rate)
        """,
    ).block_rollback(),
    db_rules.always(
      "statement_adds_up_its_pieces",
      "statement",
      "total = (select sum(rate) from piece where statement_id = statement.id)",
    ),
    db_rules.drop("statement_adds_up"),
    // A piece is written off if it has a reason. An older build would take it for stock.
    db.step(
      "add_write_off",
      """
        alter table piece
          add write_off_reason text,
          add constraint only_stock_is_written_off
            check (write_off_reason is null or (status = 'accepted' and set_number is null))
        """,
    ).block_rollback(),
    db_rules.on_update(
      "write_off_is_final",
      "piece",
      "old.write_off_reason is null or new.write_off_reason = old.write_off_reason",
    ),
    // A piece has a copy of the batches that its assignment names. A foreign key skips a row with a
    // null, so it compares them as an array, in which one null equals another. The check passes a
    // piece that names none or was never delivered. An older build wouldn't heed them.
    db.step(
      "add_named_batches",
      """
        alter table piece
          add named_timber_batch_id bigint,
          add named_finish_batch_id bigint,
          add named_batches bigint[]
            generated always as (array[named_timber_batch_id, named_finish_batch_id]) stored,
          add constraint delivered_as_named
            check (timber_batch_id = named_timber_batch_id and finish_batch_id = named_finish_batch_id),
          drop constraint matches_its_assignment;
        alter table assignment
          add timber_batch_id bigint references batch,
          add finish_batch_id bigint references batch,
          add named_batches bigint[] generated always as (array[timber_batch_id, finish_batch_id]) stored,
          add constraint names_both_or_neither
            check ((timber_batch_id is null) = (finish_batch_id is null)),
          drop constraint assignment_terms,
          add constraint assignment_terms unique (id, order_id, workshop_id, kind, rate, named_batches);
        alter table piece
          add constraint matches_its_assignment
            foreign key (assignment_id, order_id, workshop_id, kind, rate, named_batches)
            references assignment (id, order_id, workshop_id, kind, rate, named_batches)
        """,
    ).block_rollback(),
    db_rules.on_update(
      "named_batches_are_final",
      "assignment",
      "new.named_batches = old.named_batches",
    ),
    // A piece now has no rate until it goes on a statement, and then keeps the one that its
    // assignment has at that moment. An older build couldn't add a piece.
    db.step(
      "rate_pieces_on_statements",
      """
        alter table piece alter rate drop not null, drop constraint matches_its_assignment;
        update piece set rate = null where statement_id is null;
        set constraints all immediate;
        alter table assignment
          drop constraint assignment_terms,
          add constraint assignment_terms unique (id, order_id, workshop_id, kind, named_batches);
        alter table piece
          add constraint rated_on_statement check ((rate is null) = (statement_id is null)),
          add constraint matches_its_assignment
            foreign key (assignment_id, order_id, workshop_id, kind, named_batches)
            references assignment (id, order_id, workshop_id, kind, named_batches)
        """,
    ).block_rollback(),
    // It's a trigger and not a rule, since a rule that read the assignment would have all writes to
    // its pieces take turns, and so a release or a statement could wait on late work.
    db.step(
      "piece_gets_agreed_rate",
      """
        create function piece_gets_agreed_rate() returns trigger language plpgsql as $$
          begin
            if new.rate = (select rate from assignment where id = new.assignment_id) then
              return null;
            end if;
            raise check_violation using constraint = 'piece_gets_agreed_rate';
          end $$;
        create trigger piece_gets_agreed_rate after insert or update of rate on piece
          for each row when (new.rate is not null) execute function piece_gets_agreed_rate()
        """,
    ),
    db_rules.on_update("piece_keeps_its_rate", "piece", "old.rate is null or new.rate = old.rate"),
    // An assignment has the rate that it was given out at in first_rate, while its rate differs.
    db.step(
      "add_first_rate",
      """
        alter table assignment
          add first_rate bigint,
          add constraint first_rate_differs check (first_rate <> rate)
        """,
    ),
    db_rules.on_update(
      "first_rate_is_final",
      "assignment",
      "coalesce(new.first_rate, new.rate) = coalesce(old.first_rate, old.rate)",
    ),
    db_rules.drop("rate_is_final"),
    // A payment can only be taken off its statement by moving it here, where it stays.
    db.step(
      "create_reversed_payment",
      """
        create table reversed_payment (
          id bigserial primary key,
          statement_id bigint not null references statement,
          reference text not null,
          paid_at timestamptz not null,
          reason text not null,
          reversed_at timestamptz not null);
        create index reversed_payment_by_statement on reversed_payment (statement_id, id)
        """,
    ),
    db_rules.on_update("reversal_is_final", "reversed_payment", "false"),
    db_rules.on_delete("reversal_is_kept", "reversed_payment", "false"),
    db_rules.on_update(
      "payment_is_kept",
      "statement",
      """
        old.paid_at is null or (new.paid_at is null and exists (
          select 1 from reversed_payment
          where statement_id = old.id and reference = old.payment_reference and paid_at = old.paid_at))
        """,
    ),
    db_rules.on_update("total_is_final", "statement", "new.total = old.total"),
    db_rules.drop("statement_is_paid_once"),
    // A statement's lines come from its pieces, so they're saved when it's canceled and has to give
    // those up. An older build would show it as unpaid.
    db.step(
      "add_cancellation",
      """
        alter table statement
          add canceled_at timestamptz,
          add constraint paid_or_canceled check (paid_at is null or canceled_at is null);
        create table canceled_line (
          statement_id bigint not null references statement,
          assignment_id bigint not null,
          order_id bigint not null,
          kind text not null,
          pieces bigint not null,
          rate bigint not null,
          amount bigint not null,
          primary key (statement_id, assignment_id))
        """,
    ).block_rollback(),
    db_rules.on_update("cancellation_is_final", "statement", "old.canceled_at is null"),
    db_rules.always(
      "statement_adds_up_unless_canceled",
      "statement",
      """
        (select sum(rate) from piece where statement_id = statement.id)
          is not distinct from case when canceled_at is null then total end
        """,
    ),
    db_rules.always(
      "canceled_lines_add_up",
      "statement",
      """
        (select sum(amount) from canceled_line where statement_id = statement.id)
          is not distinct from case when canceled_at is not null then total end
        """,
    ),
    db_rules.drop("statement_adds_up_its_pieces"),
    db_rules.on_update(
      "piece_stays_until_canceled",
      "piece",
      """
        old.statement_id is null or new.statement_id = old.statement_id
        or (new.statement_id is null
          and exists (select 1 from statement where id = old.statement_id and canceled_at is not null))
        """,
    ),
    db_rules.drop("piece_stays_on_its_statement"),
    db_rules.on_update(
      "piece_keeps_its_rate_on_statement",
      "piece",
      "old.rate is null or new.rate is null or new.rate = old.rate",
    ),
    db_rules.drop("piece_keeps_its_rate"),
  ]
}

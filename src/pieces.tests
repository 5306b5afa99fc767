// Writes to pieces that come at the same time.
import keys { KeyChecks }
import tasks
import server/scenarios { wait }
import server/test_db
import ./helpers {
  Coop, Work, coordinator, give_out, hand_in, ids_in, judge, prepare_statement, test_keys,
  with_server, with_server_after, withdraw_pieces, withdraw_rest,
}

with scenarios, Keys, KeyChecks = test_keys()

// Each write to a piece takes a number. One that's rolled back leaves no row for its number.
const number_the_writes: Sql = """
  create table written (number bigserial);
  create function note_write() returns trigger language plpgsql
    as 'begin insert into written default values; return new; end';
  create trigger note_write before insert or update on piece
    for each row execute function note_write()
  """

fn has_undone_a_write() -> Bool {
  test_db.rows("select count(*) from written")
    != test_db.rows("select last_value from written_number_seq")
}

type OnFinishedWork = pay | release
type OnLateWork = deliver | accept | send_back | withdraw | replace

test "what happens to late work never makes a statement or a release start again, nor the reverse" {
  set_time_limit(10m)
  (finished, late) = (each(OnFinishedWork.all), each(OnLateWork.all))
  with_server_after([number_the_writes], () => {
    coop = Coop(3)
    coop.inspect(coop.honey, coop.chairs[..6])
    coop.inspect(coop.honey, coop.tables[..1])
    (waiting, unmade) = (coop.tables[1..2], coop.tables[2..])
    delivery = hand_in(coop.ann.client, waiting, coop.honey).int_at("id")
    extra = Work { kind: "table", workshop_ids: [coop.ann.id], quantity: 1, is_extra: true }

    replies = simulate(
      only: [],
      () => tasks.all(
        () => match finished {
          :pay => prepare_statement(coop.bo)
          :release => coop.release()
        },
        () => match late {
          :deliver => hand_in(coop.ann.client, unmade, coop.honey)
          :accept => judge(coop.inspector, delivery, waiting)
          :send_back => judge(coop.inspector, delivery, [], waiting)
          :withdraw => withdraw_rest(1)
          :replace => give_out(coop.order, extra)
        },
      ),
    )

    expect replies.0.status() == 201
      and replies.1.status() == if late is :withdraw { 200 } else { 201 }
    expect not has_undone_a_write()
  })
}

test "of a delivery and a withdrawal that name the same piece, just one stands, and all of it" {
  set_time_limit(5m)
  with_server(() => {
    coop = Coop(1)
    (to_deliver, to_withdraw) = (coop.chairs[..4], coop.chairs[3..])

    // A delivery does more before it locks its pieces, so it seldom comes first without a head
    // start.
    head_start = 4ms * each(0..6)
    (delivery, withdrawal) = simulate(
      only: [],
      () => tasks.all(
        () => hand_in(coop.bo.client, to_deliver, coop.honey),
        () => {
          wait(head_start)
          withdraw_pieces(2, to_withdraw)
        },
      ),
    )

    delivered = ids_in(coop.bo.client.get("/pieces?status=delivered"))
    withdrawn = ids_in(coop.bo.client.get("/pieces?status=withdrawn"))
    if delivery.status() == 201 {
      expect withdrawal.status() == 409 and delivered == to_deliver and withdrawn.is_empty()
    } else {
      expect delivery.status() == 409 and delivered.is_empty() and withdrawn == to_withdraw
    }
  })
}

test "pieces that are paid for and released at once end up on the statement and in the set" {
  with_server_after([number_the_writes], () => {
    coop = Coop(1)
    coop.inspect(coop.honey, coop.tables)
    coop.inspect(coop.honey, coop.chairs)
    (statement, released) = simulate(only: [], () => {
      tasks.all(() => prepare_statement(coop.bo), () => coop.release())
    })

    paid = coop.bo.client.get("/pieces?statement_id={statement.int_at("id")}")
    expect ids_in(paid) == coop.chairs
    expect coordinator().get("/orders/1/sets").json_at("items") == released.json_at("sets")
    expect not has_undone_a_write()
  })
}

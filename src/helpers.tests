// What the scenes share. A scene runs the real server beside an empty database, on a simulated
// network and clock.
import json { Json }
import keys { FakeKeys }
import sql
import server/db { Schema }
import server/scenarios { Reply, TestClient, as_user }
import server/test_db
import ./database
import ./lots { Lot }
import ./main as server

const admin_token: Str = "the admin's token for tests"

// The test database accepts any client, so its password is empty.
pub fn test_keys() -> FakeKeys {
  FakeKeys.with_keys([("DATABASE_URL", "".bytes), ("ADMIN_TOKEN", admin_token.bytes)])
}

pub fn with_server(scene: fn()) { test_db.run(server.main, database.Migrations.steps, scene) }

// Runs these statements once the tables are there.
pub fn with_server_after(inserts: [Sql], scene: fn()) {
  test_db.run(server.main, database.Migrations.steps, inserts: inserts, scene)
}

pub fn with_token(name: Str, token: Str) -> TestClient {
  as_user(name).with_header("authorization", "Bearer {token}")
}

pub fn coordinator() -> TestClient { with_token("admin", admin_token) }

pub data Account { id: Int, client: TestClient }

pub fn sign_up(name: Str, role: Str) -> Account {
  body = json.object().put("name", name).put("role", role).finish()
  id = coordinator().post("/accounts", body).int_at("id")
  token = coordinator().post("/accounts/{id}/token", "").text_at("token")
  Account { id, client: with_token(name, token) }
}

pub fn register(kind: Str, code: Str) -> Reply {
  coordinator().post("/batches", json.object().put("kind", kind).put("code", code).finish())
}

const table_and_chairs: Str = `[{"kind":"table","per_set":1},{"kind":"chair","per_set":6}]`

pub fn place_order(sets: Int, parts: Str = table_and_chairs, due_on: Str = "2027-06-01") -> Reply {
  body = `{"buyer":"Teak Huis",` + "\"due_on\":\"{due_on}\",\"sets\":{sets},\"parts\":{parts}}"
  coordinator().post("/orders", body)
}

pub data Work is Json {
  kind: Text,
  workshop_ids: List<Int>,
  quantity: Int? = none,
  rate: Int = 100_000,
  due_on: Text = "2027-05-01",
  is_extra: Bool = false,
  timber_batch_id: Int? = none,
  finish_batch_id: Int? = none,
}

pub fn Work.in_batches(self, pair: Pair) -> Work {
  Work { ..copy self, timber_batch_id: pair.timber, finish_batch_id: pair.finish }
}

pub fn give_out(order_id: Int, work: Work) -> Reply {
  coordinator().post("/orders/{order_id}/assignments", json.encode(work))
}

// Returns the ids of the items in a list's first page.
pub fn ids_in(page: Reply) -> List<Int> {
  List.filled_by(page.int_at("items.size"), at => page.int_at("items.{at}.id"))
}

pub fn is_refused(reply: Reply, code: Str) -> Bool {
  reply.status() == 409 and reply.text_at("code") == code
}

// The plain model can't share the server's Lot, so the tests have a type of their own.
pub data Pair { timber: Int, finish: Int }

pub fn Pair.lot(self) -> Lot { Lot { timber_batch_id: @timber, finish_batch_id: @finish } }

pub fn hand_in(client: TestClient, piece_ids: [Int], batches: Pair) -> Reply {
  body = json.object().put("piece_ids", piece_ids).put("timber_batch_id", batches.timber)
  client.post("/deliveries", body.put("finish_batch_id", batches.finish).finish())
}

// A cooperative with two workshops, an inspector, and an order for sets of a table and six chairs.
pub data Coop {
  ann: Account,
  bo: Account,
  inspector: TestClient,
  order: Int,
  honey: Pair,
  dark: Pair,              // the same timber as honey, with a finish that has a higher id
  pale: Pair,              // the same finish as honey, on timber that has a higher id
  tables: List<Int> = [],  // These two are the pieces that `new` gave out.
  chairs: List<Int> = [],
}

// None of its order has been given out.
pub fn Coop.without_work(sets: Int) -> Coop {
  honey = Pair {
    timber: register("timber", "T1").int_at("id"),
    finish: register("finish", "F1").int_at("id"),
  }

  Coop {
    ann: sign_up("ann", "workshop"),
    bo: sign_up("bo", "workshop"),
    inspector: sign_up("ika", "inspector").client,
    order: place_order(sets).int_at("id"),
    honey,
    dark: Pair { ..honey, finish: register("finish", "F2").int_at("id") },
    pale: Pair { ..honey, timber: register("timber", "T2").int_at("id") },
  }
}

pub const table_rate = 900_000
pub const chair_rate = 150_000

// Where most scenes begin. Assignment 1 has all of the tables, and is Ann's. Assignment 2 has all
// of the chairs, and is Bo's, or else Ann's too.
pub fn Coop.new(sets: Int, has_one_maker: Bool = false) -> Coop {
  var coop = Coop.without_work(sets)
  coop.tables = coop.give(coop.ann, sets, "table")
  coop.chairs = coop.give(if has_one_maker { coop.ann } else { coop.bo }, 6 * sets, "chair")
  coop
}

// Gives a workshop some tables or chairs at their usual rate, and returns their ids.
pub fn Coop.give(
  self,
  workshop: Account,
  quantity: Int,
  kind: Str,
  named: Pair? = none,
  is_extra: Bool = false,
) -> List<Int> {
  rate = if kind == "table" { table_rate } else { chair_rate }
  work = Work { kind, workshop_ids: [workshop.id], quantity, rate, is_extra }
  given = give_out(@order, if named is some(pair) { work.in_batches(pair) } else { work })
  ids_in(workshop.client.get("/pieces?assignment_id={given.int_at("assignments.0.id")}"))
}

data SentBack is Json { piece_id: Int, reason: Text }

pub fn judge(client: TestClient, delivery_id: Int, accepted: [Int], rework: [Int] = []) -> Reply {
  sent_back = rework.map(piece_id => SentBack { piece_id, reason: "loose joint on {piece_id}" })
  body = json.object().put("accepted", accepted).put("rework", sent_back).finish()
  client.post("/deliveries/{delivery_id}/inspection", body)
}

// Delivers some of one workshop's pieces, and has the inspector judge them.
pub fn Coop.inspect(self, batches: Pair, accepted: [Int], rework: [Int] = []) {
  id = hand_in(@inspector, accepted + rework, batches).int_at("id")
  expect judge(@inspector, id, accepted, rework).status() == 201
}

pub fn Coop.release(self, body: Str = `{}`) -> Reply {
  coordinator().post("/orders/{@order}/releases", body)
}

pub fn withdraw_pieces(assignment_id: Int, piece_ids: [Int]) -> Reply {
  body = json.object().put("piece_ids", piece_ids).finish()
  coordinator().post("/assignments/{assignment_id}/withdrawal", body)
}

// Withdraws all of an assignment's pieces that are still at its workshop.
pub fn withdraw_rest(assignment_id: Int) -> Reply {
  coordinator().post("/assignments/{assignment_id}/withdrawal", `{}`)
}

pub fn write_off_pieces(piece_ids: [Int], reason: Str = "cracked") -> Reply {
  body = json.object().put("piece_ids", piece_ids).put("reason", reason).finish()
  coordinator().post("/write-offs", body)
}

// The workshop asks for these itself.
pub fn earnings(workshop: Account) -> Reply {
  workshop.client.get("/workshops/{workshop.id}/earnings")
}

pub fn prepare_statement(workshop: Account) -> Reply {
  coordinator().post("/workshops/{workshop.id}/statements", "")
}

pub fn correct(assignment_id: Int, rate: Int) -> Reply {
  coordinator().patch("/assignments/{assignment_id}", json.object().put("rate", rate).finish())
}

pub fn pay(statement_id: Int, reference: Str) -> Reply {
  body = json.object().put("reference", reference).finish()
  coordinator().post("/statements/{statement_id}/payment", body)
}

pub fn record_reversal(
  statement_id: Int,
  reference: Str,
  reason: Str = "wrong statement",
) -> Reply {
  body = json.object().put("reference", reference).put("reason", reason).finish()
  coordinator().post("/statements/{statement_id}/reversal", body)
}

pub fn cancel_statement(statement_id: Int) -> Reply {
  coordinator().post("/statements/{statement_id}/cancellation", "")
}

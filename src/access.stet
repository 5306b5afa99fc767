// Who is calling, and which rows they may reach. A statement takes each table from one of these
// functions, so a handler can't forget whose rows they are.
//
// A function's name says what may be done with its rows: `readable_…` ones can only be read, and
// `writable_…` ones can also be added to and changed. Its parameter says who may ask for them.
// There are no `writable_pieces`. To add some take `addable_pieces`, and to change some
// `lock_pieces`.

import error
import json { Json }
import keys
import sql { Everyone, Row, Rows, Writable }
import server/auth
import server/db { Tx }
import server/http { SignedIn }
import server/row
import server/row_ids { Id }
import server/tables
import server/verbs
import ./inputs

// ## Callers
// A handler's first parameter is a User, an Inspector or a Coordinator.

// In order of rank, since the library knows a role by its number.
pub type Role = workshop | inspector | coordinator
pub Role is Json
pub Role is Row

const inspector_rank = 1
const coordinator_rank = 2
expect inspector_rank == Int(Role.inspector) and coordinator_rank == Int(Role.coordinator)

// Who sent a request, and with which token. ADMIN_TOKEN is a setting, and has no hash.
pub type Bearer { account_id: Int, token_hash: [u8; 32]? }

// The first migration adds this account, which is a coordinator's.
const admin = Bearer { account_id: 1, token_hash: none }

data TokenOwner is Row { id: Int, role: Role }

pub fn sign_in(request: http.SignInRequest, admin_token: keys.Key) -> auth.SignIn<Bearer> {
  proof = auth.verify_key("ADMIN_TOKEN", request.bearer(), admin_token) catch e {
    return auth.key_unavailable(e)
  }

  if proof is not none {
    return auth.by_proof_lookup_with_id(proof, _ => :found(admin, coordinator_rank), Bearer.name)
  }

  auth.by_hash_with_id(request.bearer(), find_bearer, Bearer.name)
}

fn Bearer.name(self) -> Text { "{@account_id}" }

fn find_bearer(take hash: [u8; 32]) -> auth.LookupResult<Bearer> {
  owner = Accounts.whole().find_by_token<TokenOwner>("token_hash", hash) else return :unknown
  :found(Bearer { account_id: owner.id, token_hash: hash }, Int(owner.role))
}

pub check User { pub readonly account_id: Int, role: Int }

// An inspector or a coordinator.
pub check Inspector { pub readonly user: User }

pub check Coordinator { pub readonly user: User }

// A coordinator may do all that an inspector may.
pub fn Coordinator.as_inspector(self) -> Inspector { Inspector { user: @user } }

pub data Sent { request: http.Request }

// A write with a large body is also admitted ahead of that, in a snapshot, which can't take a lock.
fn is_writing(sent: Sent, edit tx: Tx) -> Bool {
  sent.request.may_write()
    and row.required(tx.one<Text>("select current_setting('transaction_read_only')")) == "off"
}

// A token can be replaced after `sign_in` has seen it. So a write looks again, and holds the
// account until it commits. That lock isn't a shared one, or a stream of writes could keep a
// replacement waiting for good.
fn check_token(bearer: Bearer, sent: Sent, edit tx: Tx) {
  if bearer.token_hash is some(hash) and is_writing(sent, edit tx) {
    _ = tx.one<Int>("select id from {Accounts.rows()} where token_hash = {hash} for no key update")
      else fail error.new(401, "That token has been replaced.", code: "token_replaced")
  }
}

// What every route does before its handler. It's the only step that they all take after a caller's
// 401 or 403, so it's also where inputs.stet is given each request.
fn admit_request(by: SignedIn<Bearer>, sent: Sent, edit tx: Tx) -> User {
  check_token(by.id, sent, edit tx)
  inputs.refuse_query_on_write(sent.request)
  User { account_id: by.id.account_id, role: by.role }
}

pub User is verbs.Caller<Bearer> {
  checks = ["token"]
  fn admit(take by: SignedIn<Bearer>, given: Sent, edit tx: Tx) -> User {
    admit_request(by, given, edit tx)
  }
}

pub Inspector is verbs.Caller<Bearer> {
  checks = ["token"]
  role = inspector_rank
  fn admit(take by: SignedIn<Bearer>, given: Sent, edit tx: Tx) -> Inspector {
    Inspector { user: admit_request(by, given, edit tx) }
  }
}

pub Coordinator is verbs.Caller<Bearer> {
  checks = ["token"]
  role = coordinator_rank
  fn admit(take by: SignedIn<Bearer>, given: Sent, edit tx: Tx) -> Coordinator {
    Coordinator { user: admit_request(by, given, edit tx) }
  }
}

// None for an inspector or a coordinator.
fn own_workshop(user: User) -> Int? {
  if user.role == Int(Role.workshop) { user.account_id } else { none }
}

// ## Accounts

pub type Accounts {}

Accounts is tables.Shared {
  name = "account"
  fixed = ["role"]
}

pub fn writable_accounts(_: Coordinator) -> Writable<Accounts, Everyone> { Accounts.rows() }

// Everyone's name and role, so that an inspector can tell whose a piece is.
pub fn readable_accounts(_: Inspector) -> Rows<Accounts> { Accounts.rows().read_only() }

// ## Batches

pub type Batches {}
Batches is tables.Shared { name = "batch" }

pub Batches is row_ids.Table {
  Key = Int
  fn column() -> row_ids.Column { Batches.whole().ids_in("id") }
}

pub fn writable_batches(_: Coordinator) -> Writable<Batches, Everyone> { Batches.rows() }

pub fn readable_batches(_: User) -> Rows<Batches> { Batches.rows().read_only() }

// ## Orders
// A workshop doesn't see these, and so doesn't learn who the buyers are.

pub type Orders {}
Orders is tables.Shared { name = "export_order" }

pub Orders is row_ids.Table {
  Key = Int
  fn column() -> row_ids.Column { Orders.whole().ids_in("id") }
}

pub fn readable_orders(_: Inspector) -> Rows<Orders> { Orders.rows().read_only() }
pub fn writable_orders(_: Coordinator) -> Writable<Orders, Everyone> { Orders.rows() }

pub type OrderParts {}

OrderParts is tables.Shared {
  name = "order_part"
  fixed = ["order_id", "kind", "per_set"]
}

pub fn readable_order_parts(_: Inspector) -> Rows<OrderParts> { OrderParts.rows().read_only() }
pub fn writable_order_parts(_: Coordinator) -> Writable<OrderParts, Everyone> { OrderParts.rows() }

// ## Work
// A workshop reaches only its own rows.

// For what shows a workshop's rates or pay, which are no business of an inspector's.
fn refuse_inspector(user: User) {
  if user.role == Int(Role.inspector) { fail error.forbidden() }
}

pub type Assignments {}
Assignments is tables.Shared { name = "assignment" }

pub Assignments is row_ids.Table {
  Key = Int
  fn column() -> row_ids.Column { Assignments.whole().ids_in("id") }
}

pub fn writable_assignments(_: Coordinator) -> Writable<Assignments, Everyone> {
  Assignments.rows()
}

pub fn readable_assignments(user: User) -> Rows<Assignments> {
  refuse_inspector(user)
  id = own_workshop(user) else return Assignments.rows().read_only()
  Assignments.rows().where("workshop_id = {id}").read_only()
}

pub type Pieces {}

Pieces is tables.Shared {
  name = "piece"
  fixed = [
    "assignment_id", "order_id", "workshop_id", "kind", "named_timber_batch_id",
    "named_finish_batch_id",
  ]
}

// It can be added to, but has no rows to change.
pub fn addable_pieces(_: Coordinator) -> Writable<Pieces, Everyone> { Pieces.rows().where("false") }

fn reachable_pieces(user: User) -> Writable<Pieces, Everyone> {
  id = own_workshop(user) else return Pieces.rows()
  Pieces.rows().where("workshop_id = {id}")
}

pub fn readable_pieces(user: User) -> Rows<Pieces> { reachable_pieces(user).read_only() }

// The only way to change a piece. It returns those that fit `which` now, and nobody else can change
// them until the commit. They're locked in order, so that two writes can't each wait for the other.
pub fn lock_pieces(
  edit tx: Tx,
  user: User,
  which: sql.Where<Pieces>,
) -> Writable<Pieces, Everyone> {
  wanted = reachable_pieces(user).where(which)
  ids = tx.all<Int>("select id from {wanted} order by id for no key update")
  Pieces.rows().where("id = any({ids})")
}

pub type Deliveries {}

Deliveries is tables.Shared {
  name = "delivery"
  fixed = ["workshop_id"]
}

pub Deliveries is row_ids.Table {
  Key = Int
  fn column() -> row_ids.Column { Deliveries.whole().ids_in("id") }
}

pub fn writable_deliveries(user: User) -> Writable<Deliveries, Everyone> {
  id = own_workshop(user) else return Deliveries.rows()
  Deliveries.rows().restrict_to("workshop_id = {id}")
}

pub fn readable_deliveries(user: User) -> Rows<Deliveries> { writable_deliveries(user).read_only() }

pub type DeliveryLines {}

DeliveryLines is tables.OfParent {
  Parent = Deliveries
  name = "delivery_line"
  parent_column = "delivery_id"
}

pub fn writable_delivery_lines(user: User) -> Writable<DeliveryLines, sql.Children> {
  DeliveryLines.under(writable_deliveries(user).as_parents()).writable()
}

pub fn readable_delivery_lines(user: User) -> Rows<DeliveryLines> {
  writable_delivery_lines(user).read_only()
}

// ## Sets

pub type Sets {}
Sets is tables.Shared { name = "teak_set" }

pub fn readable_sets(_: Inspector) -> Rows<Sets> { Sets.rows().read_only() }
pub fn writable_sets(_: Coordinator) -> Writable<Sets, Everyone> { Sets.rows() }

// ## Pay

pub fn readable_payees(user: User) -> Rows<Accounts> {
  refuse_inspector(user)
  id = own_workshop(user) else return Accounts.rows().where("role = 'workshop'").read_only()
  Accounts.rows().where("id = {id}").read_only()
}

pub type Statements {}

Statements is tables.Shared {
  name = "statement"
  fixed = ["workshop_id", "total"]
}

pub Statements is row_ids.Table {
  Key = Int
  fn column() -> row_ids.Column { Statements.whole().ids_in("id") }
}

pub fn writable_statements(_: Coordinator) -> Writable<Statements, Everyone> { Statements.rows() }

fn reachable_statements(user: User) -> Writable<Statements, Everyone> {
  refuse_inspector(user)
  id = own_workshop(user) else return Statements.rows()
  Statements.rows().where("workshop_id = {id}")
}

pub fn readable_statements(user: User) -> Rows<Statements> {
  reachable_statements(user).read_only()
}

pub type ReversedPayments {}

ReversedPayments is tables.OfParent {
  Parent = Statements
  name = "reversed_payment"
  parent_column = "statement_id"
}

pub fn writable_reversed_payments(_: Coordinator) -> Writable<ReversedPayments, sql.Children> {
  ReversedPayments.under(Statements.rows().as_parents()).writable()
}

pub fn readable_reversed_payments(user: User) -> Rows<ReversedPayments> {
  ReversedPayments.under(reachable_statements(user).as_parents()).readable()
}

pub type CanceledLines {}

CanceledLines is tables.OfParent {
  Parent = Statements
  name = "canceled_line"
  parent_column = "statement_id"
}

pub fn writable_canceled_lines(_: Coordinator) -> Writable<CanceledLines, sql.Children> {
  CanceledLines.under(Statements.rows().as_parents()).writable()
}

pub fn readable_canceled_lines(user: User) -> Rows<CanceledLines> {
  CanceledLines.under(reachable_statements(user).as_parents()).readable()
}

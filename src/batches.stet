// Batches of timber and of finish. The coordinator registers each once, and deliveries name it by
// its id, so that two spellings of one batch can't keep matching pieces apart.
import error
import json { Json }
import sql { Row }
import unicode
import server/db { Page, Tx }
import server/http { Created }
import server/row_ids { Id }
import server/verbs { Verbs }
import ./access { Batches, Bearer, Coordinator, User }
import ./inputs { Name, Paging }
import ./lots { Lot }

pub fn add_routes(edit router: http.Router<Bearer>) {
  router.read("GET /batches", list_batches)
  router.change("POST /batches", add_batch)
}

pub type BatchKind = timber | finish
pub BatchKind is Json
pub BatchKind is Row

data Batch is Json, Row { id: Id<Batches>, kind: BatchKind, code: Text }

fn list_batches(user: User, paging: Paging) -> Page<Batch> {
  db.page<Batch>(access.readable_batches(user), "id", paging.page())
}

data NewBatch is Json { kind: BatchKind, code: Name }

fn add_batch(coordinator: Coordinator, edit tx: Tx, new: NewBatch) -> Created<Batch> {
  batch = tx.execute_one<Batch>("""
    insert into {access.writable_batches(coordinator)} (kind, code, code_key)
    values ({new.kind}, {new.code}, {unicode.name_key(new.code)})
    on conflict (kind, code_key) do nothing returning *
    """)
    else fail error.conflict("That batch is already registered.", code: "code_taken")
  Created(batch)
}

// Refuses a request unless its two ids are those of a timber batch and a finish batch.
pub fn check_lot(edit tx: Tx, user: User, lot: Lot) {
  check_kind(edit tx, user, "timber_batch_id", lot.timber_batch_id, :timber)
  check_kind(edit tx, user, "finish_batch_id", lot.finish_batch_id, :finish)
}

fn check_kind(edit tx: Tx, user: User, field: Str, id: Int, kind: BatchKind) {
  found =
    tx.one<Batch>("select * from {access.readable_batches(user)} where id = {id} and kind = {kind}")
  _ = error.check_field(field, found, "isn't a batch of that kind")
}

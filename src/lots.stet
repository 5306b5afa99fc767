// A lot is a pair of batches, one of timber and one of finish. Two pieces match if they're of the
// same lot. A row or a reply has it as two ids among its other fields.
import format { Flat }
import json { Json }
import sql { Row }

pub data Lot is Json, Row { timber_batch_id: Int, finish_batch_id: Int }

// How a row or a reply holds a `Lot?`, which neither can spread among its fields. It has both ids
// or neither.
pub data OptionalLot is Json, Row { timber_batch_id: Int?, finish_batch_id: Int? }

pub fn OptionalLot.get(self) -> Lot? {
  Lot { timber_batch_id: try @timber_batch_id, finish_batch_id: try @finish_batch_id }
}

// Returns a lot, or none, as a reply's field.
pub fn shown(lot: Lot?) -> Flat<OptionalLot> {
  Flat(OptionalLot { timber_batch_id: lot?.timber_batch_id, finish_batch_id: lot?.finish_batch_id })
}

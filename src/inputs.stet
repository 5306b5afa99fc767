// What requests of several routes have in common.
import error
import json { Json }
import unicode
import server/http
import server/owned

pub type Name = Text
  where it.char_count() <= 100 and not unicode.trim(it).is_empty(),
    "must have 1 to 100 characters, and not be blank"

pub type Reason = Text
  where it.char_count() <= 300 and not unicode.trim(it).is_empty(),
    "must have 1 to 300 characters, and not be blank"

// Reads a list's `after` and `limit` from the query string.
pub type Paging = owned.Wanted<1_000>

pub type Ids = List<Int>
  where 1 <= it.size <= 1_000 and Set.of(it).size == it.size, "must list 1 to 1000 ids, each once"

data NoFields is Json {}

// The library only refuses what's unknown in a body that the handler reads. So a write that takes
// no input reads its body too, and calls this.
pub fn check_empty(body: http.Body) {
  if body.bytes.is_empty() { return }
  _ = json.decode_strict<NoFields>(body.bytes) catch _ {
    fail error.bad_request("This takes no input, so send \{} or no body.")
  }
}

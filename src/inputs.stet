// What requests of several routes have in common.
import error
import json { Json }
import unicode
import server/http
import server/owned

pub type Name = Text
  where it.char_count() <= 100 and not unicode.trim(it).is_empty(),
    "must have 1 to 100 characters, and not be blank"

pub type Reason = Text
  where it.char_count() <= 300 and not unicode.trim(it).is_empty(),
    "must have 1 to 300 characters, and not be blank"

// Reads a list's `after` and `limit` from the query string.
pub type Paging = owned.Wanted<1_000>

pub type Ids = List<Int>
  where 1 <= it.size <= 1_000 and Set.of(it).size == it.size, "must list 1 to 1000 ids, each once"

// ## Stray input
// A write gets 400 for any input that it doesn't take, or it could go ahead without a limit that it
// was meant to have. The library refuses an unknown field in a body that the handler reads, and
// these two refuse the rest.

// Every route calls this as it admits a request, so a handler needn't.
pub fn refuse_query_on_write(request: http.Request) {
  (_, query) = request.target().cut('?')
  if request.may_write() and query is some(text) and not text.is_empty() {
    fail error.bad_request("A write takes no query parameters. Its inputs go in the body.")
  }
}

data NoFields is Json {}

// A write that takes no input has to read its body too, and call this first.
pub fn check_empty(body: http.Body) {
  if body.bytes.is_empty() { return }
  _ = json.decode_strict<NoFields>(body.bytes) catch _ {
    fail error.bad_request("This takes no input, so send \{} or no body.")
  }
}

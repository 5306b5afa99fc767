// What requests of several routes have in common.
import unicode
import server/owned

pub type Name = Text
  where it.char_count() <= 100 and not unicode.trim(it).is_empty(),
    "must have 1 to 100 characters, and not be blank"

pub type Reason = Text
  where it.char_count() <= 300 and not unicode.trim(it).is_empty(),
    "must have 1 to 300 characters, and not be blank"

// Reads a list's `after` and `limit` from the query string.
pub type Paging = owned.Wanted<1_000>

pub type Ids = List<Int>
  where 1 <= it.size <= 1_000 and Set.of(it).size == it.size, "must list 1 to 1000 ids, each once"

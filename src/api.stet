// The inputs and replies that several routes share.
import error
import json { Json }
import sql { Row }
import server/http
import server/owned

pub type Name = Text where 1 <= it.char_count() <= 200
pub type Remark = Text where 1 <= it.char_count() <= 2_000

// The name of a kind of event, or of a rule.
pub type Code = Text
  where 1 <= it.size <= 60 and it.bytes.all(byte => byte is 'a'..='z' | '0'..='9' | '_'),
    "must be 1 to 60 lower-case letters, digits and underscores"

// Reads a list's `after` and `limit` from the query string.
pub type Paging = owned.Wanted<100>

// For a change that may recalculate every chain of a case, or of a whole office.
pub const many_chains = http.Options { time_limit: 10m, cpu: 2s }

// For a change to one event. Each chain that it recalculates is a lot of work if it's at the
// quotas.
pub const one_event = http.Options { cpu: 2s }

pub data Added is Json, Row { id: Int }

// Returns the 400 for a field that's well formed, but doesn't fit what's stored.
pub fn bad_field(name: Str, take reason: error.Sentence) -> error.Error {
  error.with_field(error.bad_request(reason), name)
}

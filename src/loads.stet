// The request that departures, returns, put-aways and take-outs share.
import json { Json }
import server/http { Created, Reply, Response }
import ./state { Tag }
import ./timeline { Instant }

pub type Fixtures = List<Tag> where 1 <= it.size <= 1_000, "must have 1 to 1000 fixtures"

// The fixtures that left, came back, or went into or out of storage together.
pub data Load is Json { at: Moment, fixtures: Fixtures }

// The reply to its posting, which has the time as it was saved.
pub fn Load.created(self, at: Instant) -> Response {
  Created(Load { ..self, at: timeline.moment(at) }).respond()
}

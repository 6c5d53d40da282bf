// The period that a question is about, and the times in a reply.
import time { Timestamp }
import ./network { Second }

// Includes `from`, and not `to`.
pub data Period { from: Second, to: Second } where from < to

pub fn timestamp(second: Second) -> Timestamp { Timestamp.of(Moment.from_seconds(second)) }

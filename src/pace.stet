// How fast each connection may type.
import rate_limit { Bucket, BucketLimit, Decision }
import ./mail { ClientId }

// Nobody types this fast. A client that does is slowed down, so that it can't drown the party. A
// line costs a token for each `bytes_per_token`, so that even if every guest spends a whole burst
// at once, it fits in an outbox.
const limit = BucketLimit { n: 5, per: 1s, burst: 20 }
pub const bytes_per_token = 64

pub shared port Pace = Allowances { try_take, release }

default Pace = Allowances {}

// A new connection takes over the allowance of the last one to end, so that dialling again doesn't
// earn another burst. There are never more allowances than there have been connections at once.
type Allowances { in_use: Map<ClientId, Bucket> = Map(), spare: List<Bucket> = [] }

pub fn Allowances.try_take(edit self, client: ClientId, now: MonotonicTime) -> Decision {
  @in_use
    .get_or_insert_by(client, () => @spare.pop() else Bucket.full(limit, now))
    .try_take(limit, now)
}

pub fn Allowances.release(edit self, client: ClientId) {
  if @in_use.swap_remove(client) is some(allowance) { @spare.push(allowance) }
}

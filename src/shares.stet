// Divides the disk among the sources, and decides which of them has to give some back.

// What a source asks of the disk, in bytes, beside what it's entitled to.
pub data Demand { wanted: Size, share: Size }

// Returns each source's share. `fixed` has an item for each source, which is its fixed share if it
// has one. The others split `pool` equally.
pub fn divide(pool: Size, fixed: [Size?]) -> List<Size> {
  claim result.size == fixed.size
  claim every at, share in fixed {
    result[at] == (share else pool / fixed.count(f => f is none))
  }

  // No byte is promised twice.
  claim result.sum() <= pool + fixed.sum(share => share else 0)

  sharers = fixed.count(share => share is none)
  equal_share = if sharers == 0 { 0 } else { pool / sharers }
  var shares = List<Size>()
  for at, share in fixed {
    invariant shares.sum()
      == fixed[..at].sum(f => f else 0) + equal_share * fixed[..at].count(f => f is none)

    shares.push(share else equal_share)
  }

  shares
}

// Returns the position of the source that has to lose its oldest records, or none if all that's
// wanted fits. Space that a source leaves unused is lent to the others until then.
pub fn source_to_trim(demands: [Demand], limit: Size) -> Size? {
  require demands.sum(demand => demand.share) <= limit
  claim (result is none) == (demands.sum(demand => demand.wanted) <= limit)
  claim if result is some(at) {
    at < demands.size and every other in demands {
      other.wanted - other.share <= demands[at].wanted - demands[at].share
    }
  }

  // A source within its share never loses anything.
  claim if result is some(at) { demands[at].wanted > demands[at].share }

  if demands.sum(demand => demand.wanted) <= limit { return none }
  demands.find_max_by(demand => demand.wanted - demand.share)
}

// Returns how much the source at this position may want before it's the one to trim: what the
// others leave, or else enough to put it as far over its share as any.
pub fn room_for(demands: [Demand], at: Size, limit: Size) -> Int {
  claim result >= demands[at].share

  left = limit - demands.sum(demand => demand.wanted) + demands[at].wanted
  greatest_excess = demands.map(demand => max(demand.wanted - demand.share, 0)).max() else 0
  max(left, demands[at].share + greatest_excess)
}

// Returns the most bytes that one trim may take from a source that's over its share. It's somewhat
// more than the excess, so that a whole file can usually go, which takes no copying.
pub fn Demand.most_to_trim(self) -> Size {
  require @wanted > @share
  claim result >= @wanted - @share
  claim (@wanted - result) * 8 >= @share * 7

  @wanted - @share + @share / 8
}

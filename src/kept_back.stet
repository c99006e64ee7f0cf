// The record of when trains are kept back, and for whom.
import ./night_clock { Seconds }
import ./possession { MoverId }

// A time for which a train's next section was free, but taking it would have shut in `for_train`.
pub data KeptBack { for_train: MoverId, from: Seconds, until: Seconds }

// Each mover's times kept back in the wait that it's in now, in order.
pub type KeptBackLog { by_mover: List<List<KeptBack>> }

pub fn KeptBackLog.new(mover_count: Size) -> KeptBackLog {
  KeptBackLog { by_mover: List.filled(mover_count, []) }
}

// Unbroken seconds that name the same train become one entry.
pub fn KeptBackLog.add(edit self, mover: MoverId, next: KeptBack) {
  edit entries = @by_mover[mover]
  if edit entries.last() is some(last)
      and last.for_train == next.for_train
      and last.until == next.from {
    last.until = next.until
  } else {
    entries.push(next)
  }
}

// Returns the entries of a wait that's over, so that the mover's next wait begins with none.
pub fn KeptBackLog.take_entries(edit self, mover: MoverId) -> List<KeptBack> {
  replace(edit @by_mover[mover], [])
}

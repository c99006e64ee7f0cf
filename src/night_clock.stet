// The simulated clock, which jumps from one mover's alarm to the next.
import ./possession { MoverId }

// A length of time, or a time that's counted from the start of the possession.
pub type Seconds = Int where 0 <= it

// `alarms` has a place for each mover.
pub type NightClock { pub readonly now: Seconds, pub readonly alarms: List<Seconds?> }
  // The clock never passes an alarm.
  claim every alarm in @alarms {
    if alarm is some(time) { time >= @now }
  }

pub fn NightClock.new(mover_count: Size) -> NightClock {
  NightClock { now: 0, alarms: List.filled(mover_count, none) }
}

pub fn NightClock.set_alarm(edit self, mover: MoverId, time: Seconds) {
  require time >= @now

  @alarms[mover] = time
}

pub fn NightClock.cancel_alarm(edit self, mover: MoverId) { @alarms[mover] = none }

pub fn NightClock.next_alarm(self) -> Seconds? { @alarms.filter_map(alarm => alarm).min() }

pub fn NightClock.advance_to(edit self, time: Seconds) {
  proved require @next_alarm() == time

  @now = time
}

pub fn NightClock.is_ringing_for(self, mover: MoverId) -> Bool { @alarms[mover] == @now }

// Puts a student's calls in the order in which their first requests reached the program.
import json { Json }

// The date can be set back, so this goes by the nanoseconds since the machine started. Those begin
// again when it restarts, and `restarts` counts the times that they've been seen to.
pub data Arrival { restarts: Int = 0, uptime: Int = 0 }

pub Arrival is Ordered
pub Arrival is Json { is_saved = true }

// Places a request that came at the uptime `came`. `latest` is the greatest of the student's
// arrivals so far, and was read before the uptime `now`.
pub fn place(latest: Arrival, came: Int, now: Int) -> Arrival {
  // Only a call that came while this one was waiting can be after it.
  claim result >= latest or came < latest.uptime <= now

  has_restarted = latest.uptime > now
  Arrival { restarts: latest.restarts + if has_restarted { 1 } else { 0 }, uptime: came }
}

// Two requests are in the order in which they came, whichever of them is placed first.
pub proof fn keeps_order(latest: Arrival, came: Int, now: Int, other_came: Int, other_now: Int) {
  require came <= now <= other_now, other_came <= other_now

  spec one = place(latest, came, now)
  spec other = place(max(latest, one), other_came, other_now)
  claim (one < other) == (came < other_came) and (other < one) == (other_came < came)
}

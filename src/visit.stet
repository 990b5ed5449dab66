// What a student's file keeps of each call that has begun.
import ./arrival { Arrival }

// `attempt` is a position in the student's attempts. `arrival` is the call's own.
pub data Visit { id: Text, attempt: Size, is_closed: Bool = false, arrival: Arrival? = none }

// A call with no arrival came before all those that have one.
pub fn Visit.came_after(self, other: Arrival) -> Bool { @arrival is some(own) and own > other }

// A student's file has an arrival of zero for a visit that has none.
pub data SavedVisit {
  id: Text,
  attempt: Size,
  is_closed: Bool = false,
  arrival: Arrival = Arrival {},
}

pub Visit is StandIn {
  As = SavedVisit

  fn stand_in(self) -> SavedVisit {
    SavedVisit {
      id: @id,
      attempt: @attempt,
      is_closed: @is_closed,
      arrival: @arrival else Arrival {},
    }
  }

  fn from_stand_in(take saved: SavedVisit) -> Visit? {
    SavedVisit { id, attempt, is_closed, arrival } = take saved
    Visit { id, attempt, is_closed, arrival: if arrival == Arrival {} { none } else { arrival } }
  }
}

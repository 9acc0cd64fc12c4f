// Lemmas about the ways back to control.
part of routes

spec fn depth_of(setups: [Setup], point: Leg?) -> Int {
  decreases (point?.setup else -1) + 1
  claim result >= 0

  if point is some(last) { depth_of(setups, station_of(setups, last.setup)) + 1 } else { 0 }
}

// Once a way has reached a point, the rest of it is that point's way.
pub proof fn follows_on(setups: [Setup], point: Leg?, other: Leg?) {
  require leads_to(setups, point, other)
  decreases (point?.setup else -1) + 1
  claim every setup: Size {
    if setup <= (other?.setup else -1) {
      leg_from(setups, point, setup) == leg_from(setups, other, setup)
    }
  }

  if point is some(last) and point != other {
    follows_on(setups, station_of(setups, last.setup), other)
  }
}

// So the ways differ at just the setups that are on one of them, and later than the meeting point.
pub proof fn differ_before_meeting(setups: [Setup], from: Leg?, to: Leg?, meeting: Leg?) {
  require meet_at(setups, from, to, meeting)
  claim every setup: Size {
    (one, other) = (leg_from(setups, from, setup), leg_from(setups, to, setup))
    (one != other) == (setup > (meeting?.setup else -1) and (one is not none or other is not none))
  }

  follows_on(setups, from, meeting)
  follows_on(setups, to, meeting)
}

proof fn gets_shallower(setups: [Setup], point: Leg?, other: Leg?) {
  require leads_to(setups, point, other)
  decreases (point?.setup else -1) + 1
  claim point == other or depth_of(setups, other) < depth_of(setups, point)

  if point is some(last) and point != other {
    gets_shallower(setups, station_of(setups, last.setup), other)
  }
}

// Going back from `point` to `end` passes no leg of the other's way. If it did, `end` would be on
// that way too, so it would be shallower than `other`, and the only point there at its depth.
proof fn is_not_overshot(setups: [Setup], point: Leg?, end: Leg?, other: Leg?, other_end: Leg?) {
  require leads_to(setups, point, end), leads_to(setups, other, other_end)
  require depth_of(setups, end) >= depth_of(setups, other)
    or (depth_of(setups, end) == depth_of(setups, other_end) and end != other_end)
  claim every setup: Size {
    if setup > (end?.setup else -1) and leg_from(setups, point, setup) is some(leg) {
      leg_from(setups, other, setup) != leg
    }
  } by {
    shared = leg_from(setups, point, setup)
    if leg_from(setups, other, setup) == shared {
      follows_on(setups, point, shared)
      follows_on(setups, other, shared)
      gets_shallower(setups, other, end)
      follows_on(setups, other, end)
      follows_on(setups, other, other_end)
      if (end?.setup else -1) <= (other_end?.setup else -1) {
        gets_shallower(setups, other_end, end)
      } else {
        gets_shallower(setups, end, other_end)
      }
    }
  }
}

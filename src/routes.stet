// Finds the legs that join two points, by following each of them back toward control. A route can
// be as long as the book, so nothing here takes its legs one by one.
part proofs/routes

import ./survey { Setup, Source }

// From a setup's station to the point that's its shot at `at`. A `Leg?` stands for any point: it's
// the leg that ends there, or none for a control point.
pub data Leg { setup: Size, at: Size }

pub fn leg_to(source: Source?) -> Leg? {
  claim match source {
    some(:shot(setup, at)) => result is some(leg) and leg.setup == setup and leg.at == at
    some(:control(_)) | none => result is none
  }

  if source is some(:shot(setup, at)) { Leg { setup, at } } else { none }
}

// The point that a setup stands on. A survey's setups never stand on a later one's point.
pub spec fn station_of(setups: [Setup], setup: Size) -> Leg? {
  claim if result is some(leg) { leg.setup < setup }

  leg = try leg_to(setups.get(setup)?.placement.station.source)
  if leg.setup < setup { leg } else { none }
}

// The leg that `setup` observed on the way back from a point, if there is one.
pub spec fn leg_from(setups: [Setup], point: Leg?, setup: Int) -> Leg? {
  decreases (point?.setup else -1) + 1
  claim if result is some(leg) { leg.setup == setup and setup <= (point?.setup else -1) }

  last = try point
  if last.setup == setup { last } else { leg_from(setups, station_of(setups, last.setup), setup) }
}

// Whether the way back from `point` takes in `other`. Every way ends at control.
pub spec fn leads_to(setups: [Setup], point: Leg?, other: Leg?) -> Bool {
  if other is some(leg) { leg_from(setups, point, leg.setup) == leg } else { true }
}

// The leg that `setup` observed, if it's on the ways back from both points.
spec fn shared_leg(setups: [Setup], from: Leg?, to: Leg?, setup: Size) -> Leg? {
  leg = leg_from(setups, from, setup)
  if leg == leg_from(setups, to, setup) { leg } else { none }
}

// Whether the two ways share every leg behind `meeting`, and no other.
pub spec fn meet_at(setups: [Setup], from: Leg?, to: Leg?, meeting: Leg?) -> Bool {
  every setup: Size {
    shared_leg(setups, from, to, setup) == leg_from(setups, meeting, setup)
  }
}

// The two ways back meet at `meeting`, which is none if they both reach control.
pub data Route { length: F64, meeting: Leg? }

// What a setup's legs have in common. `depth` counts the legs from one of its points to control.
// `shortcut` is a point on that way, at or behind the station, and `beyond_station` is how far.
data Way { depth: Size, shortcut: Leg?, beyond_station: F64 }

pub type Routes { pub readonly setups: [Setup], ways: List<Way> }
  claim every setup, way in @ways {
    setup < @setups.size
      and leg_to(@setups[setup].placement.station.source) == station_of(@setups, setup)
      and way.depth == depth_of(@setups, station_of(@setups, setup)) + 1
      and leads_to(@setups, station_of(@setups, setup), way.shortcut)
  }

fn Routes.depth(self, point: Leg?) -> Size { point.map(leg => @ways[leg.setup].depth) else 0 }

fn Routes.shortcut(self, point: Leg?) -> Leg? { @ways[(try point).setup].shortcut }

fn Routes.station(self, setup: Size) -> Leg? { leg_to(@setups[setup].placement.station.source) }

fn Routes.leg_length(self, leg: Leg) -> F64 {
  @setups[leg.setup].shots.observations[leg.at].plan_length()
}

fn Routes.shortcut_length(self, leg: Leg) -> F64 {
  @leg_length(leg) + @ways[leg.setup].beyond_station
}

// Two equal shortcuts in a row join with the new leg into one. So they span 1, 3, 7, 15… legs, and
// a logarithmic number of them reaches any point on the way. These are skew-binary jump pointers.
fn Routes.way_from(self, station: Leg?) -> Way {
  claim result.depth == depth_of(@setups, station) + 1
  claim leads_to(@setups, station, result.shortcut)

  depth = @depth(station) + 1
  if station is some(first) and @shortcut(first) is some(second) {
    end = @shortcut(second)
    proof follows_on(@setups, first, second)
    if @depth(first) - @depth(second) == @depth(second) - @depth(end) {
      beyond_station = @shortcut_length(first) + @shortcut_length(second)
      return Way { depth, shortcut: end, beyond_station }
    }
  }

  Way { depth, shortcut: station, beyond_station: 0.0 }
}

// The setups have to be a survey's, so that each stands on an earlier one's point or on control.
pub fn Routes.of(setups: [Setup]) -> Routes {
  claim identical(result.setups, setups)

  var routes = Routes { setups, ways: [] }
  for setup in 0..setups.size { routes.ways.push(routes.way_from(routes.station(setup))) }
  routes
}

// Whether the shortcut from `point` stops at or before the place where it meets the other's way.
fn Routes.can_cut_short(self, point: Leg, other: Leg?) -> Bool {
  (end, other_end) = (@shortcut(point), @shortcut(other))
  @depth(end) >= @depth(other) or (@depth(end) == @depth(other_end) and end != other_end)
}

pub fn Routes.between(self, from: Leg?, to: Leg?) -> Route {
  claim meet_at(@setups, from, to, result.meeting)

  var deeper = from, other = to, length = 0.0
  while deeper != other {
    invariant every setup: Size {
      shared_leg(@setups, deeper, other, setup) == shared_leg(@setups, from, to, setup)
    }

    if @depth(deeper) < @depth(other) { swap(edit deeper, edit other) }
    leg = deeper else panic("the deeper of two different points isn't control")
    if @can_cut_short(leg, other) {
      proof is_not_overshot(@setups, leg, @shortcut(leg), other, @shortcut(other))
      proof follows_on(@setups, leg, @shortcut(leg))
      length += @shortcut_length(leg)
      deeper = @shortcut(leg)
    } else {
      proof if leads_to(@setups, other, leg) { gets_shallower(@setups, other, leg) }
      length += @leg_length(leg)
      deeper = @station(leg.setup)
    }
  }

  Route { length, meeting: deeper }
}

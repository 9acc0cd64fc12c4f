// Finds the legs that join two points, by following each of them back toward control. A route can
// be as long as the book, so nothing here takes its legs one by one.
import ./survey { Setup, Source }

// From a setup's station to the point that's its shot at `at`. A `Leg?` stands for any point: it's
// the leg that ends there, or none for a control point.
pub data Leg { setup: Size, at: Size }

pub fn leg_to(source: Source?) -> Leg? {
  if source is some(:shot(setup, at)) { Leg { setup, at } } else { none }
}

// The two ways back meet at `meeting`, which is none if they both reach control.
pub data Route { length: F64, meeting: Leg? }

// What a setup's legs have in common. `depth` counts the legs from one of its points to control.
// `shortcut` is a point on that way, at or behind the station, and `beyond_station` is how far.
data Way { depth: Size, shortcut: Leg?, beyond_station: F64 }

pub type Routes { setups: [Setup], ways: List<Way> }

fn Routes.depth(self, point: Leg?) -> Size { point.map(leg => @ways[leg.setup].depth) else 0 }

fn Routes.shortcut(self, point: Leg?) -> Leg? { @ways[(try point).setup].shortcut }

fn Routes.station(self, setup: Size) -> Leg? { leg_to(@setups[setup].placement.station.source) }

fn Routes.leg_length(self, leg: Leg) -> F64 {
  @setups[leg.setup].shots.observations[leg.at].plan_length()
}

fn Routes.shortcut_length(self, leg: Leg) -> F64 {
  @leg_length(leg) + @ways[leg.setup].beyond_station
}

// Two equal shortcuts in a row join with the new leg into one. So they span 1, 3, 7, 15… legs, and
// a logarithmic number of them reaches any point on the way. These are skew-binary jump pointers.
fn Routes.way_from(self, station: Leg?) -> Way {
  depth = @depth(station) + 1
  if station is some(first) and @shortcut(first) is some(second) {
    end = @shortcut(second)
    if @depth(first) - @depth(second) == @depth(second) - @depth(end) {
      beyond_station = @shortcut_length(first) + @shortcut_length(second)
      return Way { depth, shortcut: end, beyond_station }
    }
  }

  Way { depth, shortcut: station, beyond_station: 0.0 }
}

// The setups have to be a survey's, so that each stands on an earlier one's point or on control.
pub fn Routes.of(setups: [Setup]) -> Routes {
  var routes = Routes { setups, ways: [] }
  for setup in 0..setups.size { routes.ways.push(routes.way_from(routes.station(setup))) }
  routes
}

// Whether the shortcut from `point` stops at or before the place where it meets the other's way.
fn Routes.can_cut_short(self, point: Leg, other: Leg?) -> Bool {
  (end, other_end) = (@shortcut(point), @shortcut(other))
  @depth(end) >= @depth(other) or (@depth(end) == @depth(other_end) and end != other_end)
}

pub fn Routes.between(self, from: Leg?, to: Leg?) -> Route {
  var deeper = from, other = to, length = 0.0
  while deeper != other {
    if @depth(deeper) < @depth(other) { swap(edit deeper, edit other) }
    leg = deeper else panic("the deeper of two different points isn't control")
    if @can_cut_short(leg, other) {
      length += @shortcut_length(leg)
      deeper = @shortcut(leg)
    } else {
      length += @leg_length(leg)
      deeper = @station(leg.setup)
    }
  }

  Route { length, meeting: deeper }
}

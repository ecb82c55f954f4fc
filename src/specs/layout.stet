// A plain model of the tours, for proofs. It has no pages: each stop just has a tour and a
// position.
import ../index { Stop }
import ../tours { Tour }

pub spec data Spot { tour: Tour?, position: Int }
pub spec data Count { stops: Int }

// A tour that has been used up has no size. None is the empty tour, as it is in the code.
pub spec data Layout {
  spots: SpecMap<Stop, Spot> = SpecMap<Stop, Spot>(),
  sizes: SpecMap<Tour, Count> = SpecMap<Tour, Count>(),
}

// A stop that isn't on any tour has none.
pub spec fn Layout.spot(self, stop: Stop) -> Spot {
  opaque
  @spots.get(stop) else Spot { tour: none, position: 0 }
}

pub spec fn Layout.size(self, tour: Tour?) -> Int {
  opaque

  claim if tour is none { result == 0 }

  if tour is some(named) { @sizes.get(named)?.stops else 0 } else { 0 }
}

pub spec fn Layout.tour_of(self, stop: Stop) -> Tour? { @spot(stop).tour }

pub spec fn Layout.position(self, stop: Stop) -> Int { @spot(stop).position }

pub spec fn Layout.has(self, stop: Stop) -> Bool { @tour_of(stop) is not none }

pub spec fn Layout.share_a_tour(self, first: Stop, second: Stop) -> Bool {
  @tour_of(first) is not none and @tour_of(first) == @tour_of(second)
}

pub spec fn Layout.precedes(self, first: Stop, second: Stop) -> Bool {
  @position(first) < @position(second)
}

// Each stop has a position of its own, within its tour.
pub spec fn Layout.is_well_formed(self) -> Bool {
  opaque
  every tour: Tour? { @size(tour) >= 0 }
    and every stop: Stop {
      if @has(stop) { 0 <= @position(stop) < @size(@tour_of(stop)) }
    }
    and every first: Stop {
      every second: Stop {
        if @has(first) and @spot(first) == @spot(second) { first == second }
      }
    }
}

// A new tour can have the name of one that it used up, or any name that's free.
spec fn Layout.can_name(self, tour: Tour?, size: Int, used: Tour?, also_used: Tour?) -> Bool {
  (tour is none) == (size == 0) and (@size(tour) == 0 or tour == used or tour == also_used)
}

spec fn Layout.with_size(self, tour: Tour?, size: Int) -> Layout {
  named = tour else return self
  Layout { ..self, sizes: @sizes.with_entry(named, Count { stops: size }) }
}

spec fn moved(
  spots: SpecMap<Stop, Spot>,
  stops: [Stop],
  move: fn(Spot) -> Spot,
) -> SpecMap<Stop, Spot> {
  claim every stop: Stop {
    result.get(stop)
      == if stops.has(stop) and spots.get(stop) is some(spot) { some(move(spot)) } else { none }
  }

  last = stops.last() else return SpecMap<Stop, Spot>()
  others = moved(spots, stops[..stops.size - 1], move)
  spot = spots.get(last) else return others
  others.with_entry(last, move(spot))
}

// Each change below has the result that the real one gave. The `explains_` functions say whether
// that's a result that it may give.

pub spec fn Layout.explains_single(self, tour: Tour) -> Bool { @size(tour) == 0 }

pub spec fn Layout.after_single(self, stop: Stop, tour: Tour) -> Layout {
  opaque

  claim if @is_well_formed() and @explains_single(tour) { result.is_well_formed() }
  claim every other: Stop {
    result.spot(other) == if other == stop { Spot { tour, position: 0 } } else { @spot(other) }
  }

  claim every other: Tour? {
    result.size(other) == if other == tour { 1 } else { @size(other) }
  }

  Layout { ..@with_size(tour, 1), spots: @spots.with_entry(stop, Spot { tour, position: 0 }) }
}

pub spec fn Layout.can_join(self, left: Tour?, right: Tour?) -> Bool {
  (left is none or @size(left) > 0) and (right is none or (@size(right) > 0 and right != left))
}

pub spec fn Layout.explains_join(self, left: Tour?, right: Tour?, joined: Tour?) -> Bool {
  @can_name(joined, @size(left) + @size(right), left, right)
}

spec fn Layout.spot_after_join(self, left: Tour?, right: Tour?, joined: Tour?, spot: Spot) -> Spot {
  if spot.tour is none or (spot.tour != left and spot.tour != right) { return spot }
  Spot { tour: joined, position: spot.position + if spot.tour == left { 0 } else { @size(left) } }
}

pub spec fn Layout.after_join(self, left: Tour?, right: Tour?, joined: Tour?) -> Layout {
  opaque

  claim every stop: Stop {
    result.spot(stop) == @spot_after_join(left, right, joined, @spot(stop))
  }

  claim every tour: Tour {
    result.size(tour)
      == if tour == joined {
        @size(left) + @size(right)
      } else if tour == left or tour == right {
        0
      } else {
        @size(tour)
      }
  }

  claim if @is_well_formed() and @can_join(left, right) and @explains_join(left, right, joined) {
    result.is_well_formed()
  }

  sized = @with_size(left, 0).with_size(right, 0).with_size(joined, @size(left) + @size(right))
  spots = moved(@spots, @spots.keys(), spot => @spot_after_join(left, right, joined, spot))
  Layout { ..sized, spots }
}

// Where the right-hand part of a split begins.
spec fn Layout.right_start(self, stop: Stop, keeps_stop: Bool) -> Int {
  @position(stop) + if keeps_stop { 0 } else { 1 }
}

spec fn Layout.right_size(self, stop: Stop, keeps_stop: Bool) -> Int {
  @size(@tour_of(stop)) - @right_start(stop, keeps_stop)
}

pub spec fn Layout.explains_split(
  self,
  stop: Stop,
  keeps_stop: Bool,
  left: Tour?,
  right: Tour?,
) -> Bool {
  tour = @tour_of(stop)
  @can_name(left, @position(stop), tour, none)
    and @can_name(right, @right_size(stop, keeps_stop), tour, none)
    and (left is none or left != right)
}

spec fn Layout.spot_after_split(
  self,
  stop: Stop,
  keeps_stop: Bool,
  left: Tour?,
  right: Tour?,
  spot: Spot,
) -> Spot {
  start = @right_start(stop, keeps_stop)
  if spot.tour is none or spot.tour != @tour_of(stop) { return spot }
  if spot.position < @position(stop) { return Spot { tour: left, position: spot.position } }
  Spot { tour: if spot.position < start { none } else { right }, position: spot.position - start }
}

pub spec fn Layout.after_split(
  self,
  stop: Stop,
  keeps_stop: Bool,
  left: Tour?,
  right: Tour?,
) -> Layout {
  opaque

  claim every other: Stop {
    result.spot(other) == @spot_after_split(stop, keeps_stop, left, right, @spot(other))
  }

  claim every tour: Tour {
    result.size(tour)
      == if tour == right {
        @right_size(stop, keeps_stop)
      } else if tour == left {
        @position(stop)
      } else if tour == @tour_of(stop) {
        0
      } else {
        @size(tour)
      }
  }

  claim if @is_well_formed() and @has(stop) and @explains_split(stop, keeps_stop, left, right) {
    result.is_well_formed()
  }

  emptied = @with_size(@tour_of(stop), 0)
  sized = emptied.with_size(left, @position(stop)).with_size(right, @right_size(stop, keeps_stop))
  spots =
    moved(@spots, @spots.keys(), spot => @spot_after_split(stop, keeps_stop, left, right, spot))
  Layout { ..sized, spots }
}

pub proof fn Layout.bounds(self, stop: Stop) {
  about @is_well_formed(), @spot(stop)
  claim if @is_well_formed() and @has(stop) { 0 <= @position(stop) < @size(@tour_of(stop)) }
}

pub proof fn Layout.tells_apart(self, first: Stop, second: Stop) {
  require @is_well_formed()
  claim if @has(first) and @spot(first) == @spot(second) { first == second }
}

pub spec fn Layout.can_join_three(self, first: Tour?, second: Tour?, third: Tour?) -> Bool {
  @is_well_formed()
    and @can_join(first, second)
    and @can_join(first, third)
    and @can_join(second, third)
}

pub spec fn Layout.has_joined_three(
  self,
  after: Layout,
  first: Tour?,
  second: Tour?,
  third: Tour?,
  joined: Tour?,
) -> Bool {
  size = @size(first) + @size(second) + @size(third)
  after.size(joined) == size
    and (@size(joined) == 0 or joined == first or joined == second or joined == third)
    and every tour: Tour {
      tour == joined
        or after.size(tour)
          == if tour == first or tour == second or tour == third { 0 } else { @size(tour) }
    }
    and every stop: Stop {
      Spot { tour, position } = @spot(stop)
      after.spot(stop)
        == if tour is none {
          @spot(stop)
        } else if tour == first {
          Spot { tour: joined, position }
        } else if tour == second {
          Spot { tour: joined, position: @size(first) + position }
        } else if tour == third {
          Spot { tour: joined, position: @size(first) + @size(second) + position }
        } else {
          @spot(stop)
        }
    }
}

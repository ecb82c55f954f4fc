// A plain model of the tours, for proofs. It has no pages: each stop just has a tour and a
// position.
import ./index { Stop }
import ./tours { Tour }

pub spec data Spot { tour: Tour?, position: Int }
pub spec data Count { stops: Int }

// A tour that has been used up has no size. None is the empty tour, as it is in the code.
pub spec data Layout {
  spots: SpecMap<Stop, Spot> = SpecMap<Stop, Spot>(),
  sizes: SpecMap<Tour, Count> = SpecMap<Tour, Count>(),
}

pub spec fn Layout.tour_of(self, stop: Stop) -> Tour? {
  if @spots.get(stop) is some(spot) { spot.tour } else { none }
}

pub spec fn Layout.position(self, stop: Stop) -> Int { @spots.get(stop)?.position else 0 }

pub spec fn Layout.size(self, tour: Tour?) -> Int {
  if tour is some(named) { @sizes.get(named)?.stops else 0 } else { 0 }
}

pub spec fn Layout.share_a_tour(self, first: Stop, second: Stop) -> Bool {
  @tour_of(first) is not none and @tour_of(first) == @tour_of(second)
}

pub spec fn Layout.precedes(self, first: Stop, second: Stop) -> Bool {
  @position(first) < @position(second)
}

// Each stop has a position of its own, within its tour.
pub spec fn Layout.is_well_formed(self) -> Bool {
  opaque
  every _, count in @sizes { count.stops >= 0 }
    and every _, spot in @spots { 0 <= spot.position < @size(spot.tour) }
    and every first, spot in @spots {
      every second, other in @spots { first == second or spot != other }
    }
}

// A new tour can have the name of one that it used up, or any name that's free.
spec fn Layout.can_name(self, tour: Tour?, size: Int, used: Tour?, also_used: Tour?) -> Bool {
  (tour is none) == (size == 0) and (@size(tour) == 0 or tour == used or tour == also_used)
}

spec fn Layout.with_size(self, tour: Tour?, size: Int) -> Layout {
  named = tour else return self
  Layout { ..self, sizes: @sizes.with_entry(named, Count { stops: size }) }
}

spec fn moved(
  spots: SpecMap<Stop, Spot>,
  stops: [Stop],
  move: fn(Spot) -> Spot,
) -> SpecMap<Stop, Spot> {
  claim every stop: Stop {
    result.get(stop)
      == if stops.has(stop) and spots.get(stop) is some(spot) { some(move(spot)) } else { none }
  }

  last = stops.last() else return SpecMap<Stop, Spot>()
  others = moved(spots, stops[..stops.size - 1], move)
  spot = spots.get(last) else return others
  others.with_entry(last, move(spot))
}

// Each change below has the result that the real one gave. The `explains_` functions say whether
// that's a result that it may give.

pub spec fn Layout.explains_single(self, tour: Tour) -> Bool { @size(tour) == 0 }

pub spec fn Layout.after_single(self, stop: Stop, tour: Tour) -> Layout {
  claim if @is_well_formed() and @explains_single(tour) { result.is_well_formed() }

  Layout { ..@with_size(tour, 1), spots: @spots.with_entry(stop, Spot { tour, position: 0 }) }
}

pub spec fn Layout.can_join(self, left: Tour?, right: Tour?) -> Bool {
  (left is none or @size(left) > 0) and (right is none or (@size(right) > 0 and right != left))
}

pub spec fn Layout.explains_join(self, left: Tour?, right: Tour?, joined: Tour?) -> Bool {
  @can_name(joined, @size(left) + @size(right), left, right)
}

pub spec fn Layout.after_join(self, left: Tour?, right: Tour?, joined: Tour?) -> Layout {
  claim if @is_well_formed() and @can_join(left, right) and @explains_join(left, right, joined) {
    result.is_well_formed()
  }

  sized = @with_size(left, 0).with_size(right, 0).with_size(joined, @size(left) + @size(right))
  spots = moved(@spots, @spots.keys(), spot => {
    if spot.tour == left {
      Spot { tour: joined, position: spot.position }
    } else if spot.tour == right {
      Spot { tour: joined, position: @size(left) + spot.position }
    } else {
      spot
    }
  })

  Layout { ..sized, spots }
}

// Where the right-hand part of a split begins.
spec fn Layout.right_start(self, stop: Stop, keeps_stop: Bool) -> Int {
  @position(stop) + if keeps_stop { 0 } else { 1 }
}

pub spec fn Layout.explains_split(
  self,
  stop: Stop,
  keeps_stop: Bool,
  left: Tour?,
  right: Tour?,
) -> Bool {
  tour = @tour_of(stop)
  @can_name(left, @position(stop), tour, none)
    and @can_name(right, @size(tour) - @right_start(stop, keeps_stop), tour, none)
    and (left is none or left != right)
}

pub spec fn Layout.after_split(
  self,
  stop: Stop,
  keeps_stop: Bool,
  left: Tour?,
  right: Tour?,
) -> Layout {
  claim if @is_well_formed()
      and @spots.has(stop)
      and @explains_split(stop, keeps_stop, left, right) {
    result.is_well_formed()
  }

  (tour, start) = (@tour_of(stop), @right_start(stop, keeps_stop))
  sized = @with_size(tour, 0).with_size(left, @position(stop)).with_size(right, @size(tour) - start)
  spots = moved(@spots, @spots.keys(), spot => {
    if spot.tour != tour {
      spot
    } else if spot.position < start {
      Spot { tour: left, position: spot.position }
    } else {
      Spot { tour: right, position: spot.position - start }
    }
  })

  Layout { ..sized, spots: if keeps_stop { spots } else { spots.without(stop) } }
}

// Why the regions and their totals give the right answers, and the right areas for each report.
part of mine

proof fn exit_totals_are_exact(mine: Contents, place: Place, tour: Tour, total: Tally) {
  require is_in_order(mine), mine.has_place(place)
  claim if mine.region(place) == tour and mine.explains_answer(:total(tour, total)) {
    (total.exits > 0) == has_way_out(mine, place)
  }

  prove every exit: Place {
    mine.are_joined(place, exit) == (mine.region(place) == mine.region(exit))
  } by {
    soundness.regions_are_exact(mine, place, exit)
  }

  unfold has_way_out(mine, place)
}

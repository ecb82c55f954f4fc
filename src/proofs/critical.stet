// Why `confirm`'s tests are enough. Nothing but a critical tunnel leads out of the zones behind it,
// so closing it traps them. Any other place can follow its way back, and go round the closure.
part of critical

spec fn is_confirmed(found: Bottlenecks, survey: Survey, contents: Contents) -> Bool {
  survey.describes(contents)
    and every place, site in survey.places {
      if found.reaches_exit(survey, place) {
        every leg in site.legs { found.keeps_to_zone(survey, place, leg) }
      }
    }
    and every place, visit in found.visits { found.is_explained(survey, place, visit) }
}

// Ways out in any mine

pub proof fn exit_has_way_out(contents: Contents, place: Place) {
  claim if meaning.kind_of(contents, place) == :exit { has_way_out(contents, place) }

  reachability.joined_to_itself(contents.open_tunnels(), place)
}

pub proof fn leg_shares_way_out(contents: Contents, from: Place, leg: Leg) {
  require is_leg(contents, from, leg), leg.is_open
  claim has_way_out(contents, from) == has_way_out(contents, leg.to)

  reachability.joined_to_itself(contents.open_tunnels(), from)
  reachability.links_are_two_way(contents.open_tunnels(), from)
  mine.joined_places_share_ways_out(contents, from, leg.to)
}

proof fn side_has_no_way_out(contents: Contents, side: fn(Place) -> Bool, place: Place) {
  require every _, link in contents.open_tunnels() { side(link.from) == side(link.to) }
  require every exit: Place {
    if meaning.kind_of(contents, exit) == :exit { not side(exit) }
  }

  claim if side(place) { not has_way_out(contents, place) }

  prove every exit: Place {
    if contents.are_joined(place, exit) { side(place) == side(exit) }
  } by {
    reachability.nothing_crosses(contents.open_tunnels(), side, place, exit)
  }
}

// Who's trapped

proof fn leg_keeps_to_zone(
  found: Bottlenecks,
  survey: Survey,
  contents: Contents,
  from: Place,
  leg: Leg,
) {
  require is_confirmed(found, survey, contents), is_leg(contents, from, leg), leg.is_open
  claim found.reaches_exit(survey, from) == found.reaches_exit(survey, leg.to)
  claim every other: Tunnel {
    other == leg.tunnel or found.names(other, from) == found.names(other, leg.to)
  }

  prove survey.places[from].legs.has(leg)
  prove survey.places[leg.to].legs.has(Leg { ..leg, to: from })
}

proof fn unvisited_is_cut_off(
  found: Bottlenecks,
  survey: Survey,
  contents: Contents,
  place: Place,
) {
  require is_confirmed(found, survey, contents)
  claim found.reaches_exit(survey, place) or not has_way_out(contents, place)

  prove every tunnel, link in contents.open_tunnels() {
    found.reaches_exit(survey, link.from) == found.reaches_exit(survey, link.to)
  } by {
    leg_keeps_to_zone(found, survey, contents, link.from, Leg {
      tunnel,
      to: link.to,
      is_open: true,
    })
  }

  side_has_no_way_out(contents, other => not found.reaches_exit(survey, other), place)
}

proof fn named_tunnel_traps(
  found: Bottlenecks,
  survey: Survey,
  contents: Contents,
  blocked: Tunnel,
  place: Place,
) {
  require is_confirmed(found, survey, contents)
  claim if found.names(blocked, place) { not has_way_out(with_closed(contents, blocked), place) }

  prove every tunnel, link in with_closed(contents, blocked).open_tunnels() {
    found.names(blocked, link.from) == found.names(blocked, link.to)
  } by {
    leg_keeps_to_zone(found, survey, contents, link.from, Leg {
      tunnel,
      to: link.to,
      is_open: true,
    })
  }

  side_has_no_way_out(with_closed(contents, blocked), other => found.names(blocked, other), place)
}

// Who gets out

// `usable` is the mine, perhaps with a tunnel closed, but none on the way back from this place.
proof fn way_back_leads_out(
  found: Bottlenecks,
  survey: Survey,
  contents: Contents,
  usable: Contents,
  place: Place,
) {
  require is_confirmed(found, survey, contents), found.reaches_exit(survey, place)
  require identical(usable.tallies, contents.tallies)
  require every other, visit in found.visits {
    if visit.order <= found.order_of(place) { is_leg(usable, other, visit.back) }
  }

  claim has_way_out(usable, place)
  decreases found.order_of(place)

  if found.visits.get(place) is some(visit) {
    way_back_leads_out(found, survey, contents, usable, visit.back.to)
    leg_shares_way_out(usable, place, visit.back)
  } else {
    exit_has_way_out(usable, place)
  }
}

// With the way back from `inner` closed, a place that's as deep gets out if it leads lower.
proof fn way_round_leads_out(
  found: Bottlenecks,
  survey: Survey,
  contents: Contents,
  inner: Place,
  place: Place,
) {
  require is_confirmed(found, survey, contents), found.visits.has(inner), found.visits.has(place)
  require found.visits[place].lowest < found.order_of(inner) <= found.order_of(place)

  spec usable = with_closed(contents, found.visits[inner].back.tunnel)
  claim has_way_out(usable, place)

  decreases found.visits.size - found.order_of(place)

  visit = found.visits[place]
  leg = survey.places[place].legs.first_where(it => found.is_way_round(visit, it)) else never
  leg_keeps_to_zone(found, survey, contents, place, leg)
  if found.order_of(leg.to) <= visit.lowest {
    way_back_leads_out(found, survey, contents, usable, leg.to)
  } else {
    way_round_leads_out(found, survey, contents, inner, leg.to)
  }

  leg_shares_way_out(usable, place, leg)
}

proof fn other_tunnel_does_not_trap(
  found: Bottlenecks,
  survey: Survey,
  contents: Contents,
  blocked: Tunnel,
  place: Place,
) {
  require is_confirmed(found, survey, contents), found.reaches_exit(survey, place)
  require not found.names(blocked, place)
  claim has_way_out(with_closed(contents, blocked), place)
  decreases found.order_of(place)

  match found.visits.get(place) {
    none => exit_has_way_out(with_closed(contents, blocked), place)
    some(visit) if visit.back.tunnel == blocked =>
      way_round_leads_out(found, survey, contents, place, place)
    some(visit) => {
      leg_keeps_to_zone(found, survey, contents, place, visit.back)
      other_tunnel_does_not_trap(found, survey, contents, blocked, visit.back.to)
      leg_shares_way_out(with_closed(contents, blocked), place, visit.back)
    }
  }
}

proof fn place_is_exact(
  found: Bottlenecks,
  survey: Survey,
  contents: Contents,
  tunnel: Tunnel,
  place: Place,
) {
  require is_confirmed(found, survey, contents)
  claim found.reaches_exit(survey, place) == has_way_out(contents, place)
  claim found.names(tunnel, place) == is_critical(contents, tunnel, place)

  unvisited_is_cut_off(found, survey, contents, place)
  named_tunnel_traps(found, survey, contents, tunnel, place)
  if found.reaches_exit(survey, place) {
    way_back_leads_out(found, survey, contents, contents, place)
    if not found.names(tunnel, place) {
      other_tunnel_does_not_trap(found, survey, contents, tunnel, place)
    }
  }
}

proof fn confirmed_is_exact(found: Bottlenecks, survey: Survey, contents: Contents) {
  claim if is_confirmed(found, survey, contents) { found.is_exact(contents) }

  if is_confirmed(found, survey, contents) {
    prove every place: Place {
      found.reaches_exit(survey, place) == has_way_out(contents, place)
    } by {
      place_is_exact(found, survey, contents, Tunnel(0), place)
    }

    prove every place: Place {
      every tunnel: Tunnel {
        found.names(tunnel, place) == is_critical(contents, tunnel, place)
      }
    } by {
      place_is_exact(found, survey, contents, tunnel, place)  // Now for every tunnel.
    }
  }
}

fn spares_of(edit pager: Pager, place: Place) -> List<End> {
  var ends = List<End>(), next = place.first_spare(edit pager)
  while next is some(end) {
    ends.push(end)
    next = end.next_spare(edit pager)
  }

  ends
}

test "a tunnel knows its places, and each end knows its tunnel" {
  var pager = Pager.new()
  (portal, stope) = (add_place(edit pager, "portal"), add_place(edit pager, "stope"))
  tunnel = add_tunnel(edit pager, "decline", portal, stope)
  (top, bottom) = tunnel.ends()
  expect find_tunnel(edit pager, "decline") == tunnel and tunnel.name(edit pager) == "decline"
  expect find_place(edit pager, "stope") == stope and find_place(edit pager, "decline") is none
  expect tunnel.state(edit pager) == :closed
  expect top.place(edit pager) == portal and bottom.place(edit pager) == stope
  expect top.tunnel(edit pager) == tunnel and bottom.tunnel(edit pager) == tunnel
  expect place_at(stope.stop()).name(edit pager) == "stope"
}

test "a place's spares agree with a plain list" (toggles: List<u8>) {
  var pager = Pager.new(), model = List<End>()
  (hub, other) = (add_place(edit pager, "hub"), add_place(edit pager, "other"))
  ends = List.filled_by(5, i => add_tunnel(edit pager, "t{i}", hub, other).ends().0)
  for toggle in toggles {
    end = ends[toggle % 5]
    if model.find(end) is some(at) {
      end.remove_from_spares(edit pager)
      model.remove(at)
    } else {
      end.add_to_spares(edit pager)
      model.insert(0, end)
    }

    expect spares_of(edit pager, hub) == model and spares_of(edit pager, other).is_empty()
  }
}

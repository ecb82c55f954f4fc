// Gives each place the lowest number that it can reach.
fn lowest_reachable(links: [Link], size: Int) -> List<Size> {
  var lowest = List.filled_by(size, place => Size(place))
  for _ in 0..size {
    for link in links {
      least = min(lowest[link.from], lowest[link.to])
      (lowest[link.from], lowest[link.to]) = (least, least)
    }
  }

  lowest
}

// The proof only says that no wrong division is confirmed. This shows that the right ones are.
test "in every mine of four places, just the right divisions are confirmed" {
  pairs = [(0, 1), (2, 0), (0, 3), (1, 2), (3, 1), (2, 3)]
  for chosen in 0..64 {
    var links = List<Link>()
    for bit, (from, to) in pairs {
      if (chosen >> bit) % 2 == 1 { links.push(Link { from, to }) }
    }

    lowest = lowest_reachable(links, 4)
    for digits in 0..256 {
      leaders = List.filled_by(4, place => Size((digits >> (2 * place)) % 4))
      var is_right = true
      for place, leader in leaders {
        if lowest[leader] != lowest[place] or leaders[lowest[place]] != leader { is_right = false }
      }

      expect confirm(links, leaders) == is_right
    }
  }
}

test "no places, parallel tunnels, and numbers that are out of range" {
  expect confirm([], [])
  expect confirm([Link { from: 0, to: 1 }, Link { from: 1, to: 0 }], [1, 1])
  expect not confirm([Link { from: 0, to: 2 }], [0, 1]) and not confirm([], [5])
}

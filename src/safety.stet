// The questions about ways out, by name.
import ./critical
import ./index { Index }
import ./survey { Survey }

// `through` is the first critical tunnel on the way out.
pub data AreaAtRisk { name: Text, through: Text }

pub data CriticalTunnel { name: Text, areas: Int }

// The work areas are in order of name. The tunnels are by most areas, and then by name.
pub data Risks {
  areas: Int,
  cut_off: List<Text>,
  one_way_out: List<AreaAtRisk>,
  tunnels: List<CriticalTunnel>,
}

pub fn risks(edit index: Index) -> Risks {
  survey = Survey.of(edit index)
  bottlenecks = critical.find(survey)
  var areas = 0, cut_off = List<Text>(), one_way_out = List<AreaAtRisk>()
  for place, site in survey.places {
    if site.kind != :area { continue }
    areas += 1
    if not bottlenecks.first.has(place) {
      cut_off.push(site.name)
    } else if bottlenecks.first_for(place) is some(leg) {
      one_way_out.push(AreaAtRisk { name: site.name, through: survey.tunnels[leg.tunnel].name })
    }
  }

  var tunnels = bottlenecks.count_areas(survey).map((tunnel, count) => {
    CriticalTunnel { name: survey.tunnels[tunnel].name, areas: count }
  })

  cut_off.sort()
  one_way_out.sort_by(area => area.name[..])
  tunnels.sort_by(tunnel => (-tunnel.areas, tunnel.name[..]))
  Risks { areas, cut_off, one_way_out, tunnels }
}

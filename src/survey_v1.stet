// Reads a survey that an earlier server saved. No other code uses the shape that it had then.
part of survey

pub Survey is store.Row {
  version = 2

  fn upgrade(take old: SurveyV1) -> Survey {
    Survey {
      withdrawn: old.in_one_list(),
      site: old.site,
      bearing_degrees: old.bearing_degrees,
      strips: old.strips,
      batteries: old.batteries,
      flights: old.flights,
      unreachable: old.unreachable,
      is_complete: old.is_complete,
      replans: old.replans,
      reported_wind: old.reported_wind,
      last_number: old.last_number,
    }
  }
}

type SurveyV1 {
  site: Site,
  bearing_degrees: Int,
  strips: List<Segment>,
  batteries: Batteries,
  flights: List<Flight> = [],
  unreachable: List<Unreachable> = [],
  is_complete: Bool = false,
  replans: Size = 0,
  reported_wind: Wind? = none,
  last_number: Size = 0,
  withdrawn: List<Flight> = [],  // These could get their numbers back, in an unfinished replan.
  departed: List<Frozen<Flight>> = [],  // These could land.
  recalled: Flight? = none,  // So could this one, which left before them.
}
  // These are tested as it's read, and are what shows that it meets a Survey's claims.
  claim every flight in @flights {
    0 <= flight.battery < @batteries.size
      and flight.is_sound(@site, @strips)
      and (flight.strips_flown is not none
        or route.fits_battery(@site.drone, @batteries[flight.battery], flight.route))
  }

  claim every flight in @flights {
    flight.is_flown
      or (flight.wind_at(@site) == (@reported_wind else @site.wind) and flight.strips_flown is none)
  }

  claim every battery in 0..@batteries.size { @flights.count(it => it.battery == battery) <= 1 }

  // allow(slow-guard): there's one flight for each battery at most.
  claim every flight in @flights { @flights.count(it => it.number == flight.number) == 1 }

  // allow(slow-guard): there are about a dozen for each battery at most.
  claim are_numbered(@flights + @withdrawn + with_recalled(@recalled, @departed), @last_number)

  // allow(slow-guard): only the store reads one, and a sweep has 2,000 strips at most.
  claim every strip in 0..@strips.size {
    assigned = @flights.sum(flight => flight.own_part().count(it => it.strip == strip))
    listed = @unreachable.count(it => it.strip == strip)
    if @is_complete { assigned + listed == 1 } else { assigned <= 1 and listed == 0 }
  }

pub SurveyV1 is store.Row

spec fn with_recalled(recalled: Flight?, departed: [Frozen<Flight>]) -> [Flight] {
  flights = departed.map(it => it.value)
  if recalled is some(flight) { [flight] + flights } else { flights }
}

// Each flight keeps just the rights that it had.
fn SurveyV1.in_one_list(self) -> List<Withdrawn> {
  able = if @recalled is some(flight) { [Frozen.of(flight)] + @departed } else { @departed }
  able.map(flight => Withdrawn { flight, replan: 0 })
    + @withdrawn.map(it => Withdrawn { flight: Frozen.of(it), replan: @replans, can_land: false })
}

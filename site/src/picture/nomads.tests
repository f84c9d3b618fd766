import ../rules/helpers { route_in, solved }

test "the band is drawn on each season's tile, and is never off the trail in between" {
  stops = route_in(solved(:dewdrop)).trail.stops
  for season in 0..24 {
    expect globe.nearest_tile(position(stops, F64(season) + 0.7)) == stops[season + 1]
    for tenth in 0..10 {
      under = globe.nearest_tile(position(stops, F64(season) + F64(tenth) / 10.0))
      expect stops[season..season + 2].has(under)
    }
  }
}

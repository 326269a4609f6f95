// Limits on how long a route can take, to prove that no count of ticks overflows.
part of timing

// The first `searched` stops need no stepping. Without that, a full disk's limit would overflow.
pub proof fn route_limit(timing: Timing, track: Track, route: [Stop], searched: Int) {
  require searched >= 0
  require every position, stop in route { position >= searched or stop.address.track == track }
  claim 0
    <= timing.read_ticks(track, route)
    <= min(route.size, searched) * max_track_hop_ticks
      + max(route.size - searched, 0) * max_hop_ticks

  if route.size > 0 {
    route_limit(timing, track, route[..route.size - 1], searched)
  }
}

proof fn hops_add_up(timing: Timing, track: Track, route: [Stop], hops: [Int]) {
  require timing.are_hops(track, route, hops)
  claim hops.sum() * timing.sector_ticks == timing.read_ticks(track, route)

  if route.size > 0 {
    hops_add_up(timing, track, route[..route.size - 1], hops[..route.size - 1])
  }
}

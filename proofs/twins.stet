// Why a track of one value ends its segments where a channel does.
part of proved

proof fn twins_reach_alike(track: Track, channel: Channel, next: Reading) {
  require is_twin(track, channel)

  claim track.size() == 1
  claim track.can_reach(next.time, [next.value]) == channel.can_reach(next)

  own = track.channel(0)
  prove identical(own.tolerance, channel.tolerance / F64(1).sqrt())
  dividing_by_one(channel.tolerance)
  prove identical(own.readings, channel.readings)
  prove identical(own.points, channel.points)
}

proof fn dividing_by_one(tolerance: F64) {
  require tolerance.is_finite(), tolerance >= 0.0

  claim identical(tolerance / F64(1).sqrt(), tolerance)

  prove identical(tolerance / 1.0, tolerance)
}

// Why the share that `scaled` returns is sure, whatever the uptake.
part of holdback

// On a plot of each own offer against theirs, no day is below the line that rises from `late` on
// their axis, by `rise` over `run`.
spec fn is_above_line(own: [Share], theirs: [Share], late: Int, rise: Int, run: Int) -> Bool {
  every day in 0..theirs.size { rise * (theirs[day] - late) <= run * nth(own, day) }
}

// What the two rollouts reach is a weighted average of those days, so it's above the line too.
proof fn average_is_above_line(
  uptake: [Share],
  own: [Share],
  theirs: [Share],
  late: Int,
  rise: Int,
  run: Int,
) {
  require late >= 0, rise >= 0, run >= 0, is_above_line(own, theirs, late, rise, run)

  claim rise * (weighted(uptake, theirs) - late * uptake.sum()) <= run * weighted(uptake, own)

  if uptake.last() is some(last) {
    day = uptake.size - 1
    average_is_above_line(uptake[..day], own, theirs, late, rise, run)
    mul_monotonic(rise * (nth(theirs, day) - late), run * nth(own, day), last)
  }
}

proof fn line_gives_sure_share(
  uptake: [Share],
  own: [Share],
  theirs: [Share],
  late: Int,
  sure: Int,
  reached: Int,
) {
  require uptake.sum() <= whole, 0 <= late < reached, sure >= 0
  require is_above_line(own, theirs, late, sure, reached - late)
  require reached * whole <= weighted(uptake, theirs)

  claim sure * whole <= weighted(uptake, own)

  average_is_above_line(uptake, own, theirs, late, sure, reached - late)
}

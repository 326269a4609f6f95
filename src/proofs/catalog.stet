// How one disk fares on different machines.
part of catalog

pub proof fn fits_on_any_machine(machine: Machine, other: Machine) {
  require machine.has_same_disk(other)
  claim other.setup.sectors_needed(other.files) == machine.setup.sectors_needed(machine.files)
  claim other.fits() == machine.fits()
  decreases machine.files.size

  if machine.files.size > 0 {
    spec last = machine.files.size - 1
    fits_on_any_machine(
      Machine { ..machine, files: machine.files[..last] },
      Machine { ..other, files: other.files[..last] },
    )
  }
}

// A hop stays within the limits on ticks, even if its sectors pass at another drive's speed.
pub proof fn hop_limit(setup: Setup, delay: DelayMicros, last: Address, next: Address) {
  claim setup.hop(delay, last, next) * timing.max_sector_ticks
    <= if last.track == next.track { timing.max_track_hop_ticks } else { timing.max_hop_ticks }

  gap_is_right_in_real_time(setup, delay, last, next)
}

// A slower drive with shorter times never lets more sectors pass.
pub proof fn hop_is_no_longer(
  setup: Setup,
  delay: DelayMicros,
  harder: Setup,
  longer: DelayMicros,
  last: Address,
  next: Address,
) {
  require setup.geometry == harder.geometry, setup.geometry.has(next)
  require setup.rpm <= harder.rpm, setup.step <= harder.step, delay <= longer
  claim setup.hop(delay, last, next) <= harder.hop(longer, last, next)

  gap_is_right_in_real_time(setup, delay, last, next)
  gap_is_right_in_real_time(harder, longer, last, next)
  spec steps = (last.track - next.track).abs()
  prove delay + steps * setup.step <= longer + steps * harder.step
  prove setup.rpm * setup.geometry.sectors <= harder.rpm * harder.geometry.sectors
  product_grows(
    delay + steps * setup.step,
    setup.rpm * setup.geometry.sectors,
    longer + steps * harder.step,
    harder.rpm * harder.geometry.sectors,
  )

  // The hops differ by whole revolutions, and this one can't be a whole revolution longer.
  prove setup.hop(delay, last, next) < harder.hop(longer, last, next) + setup.geometry.sectors
}

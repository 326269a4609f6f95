// What follows from a layout's being sound.
part of layout

// The totals of the sizes can't overflow.
pub proof fn sizes_are_limited(setup: Setup, files: [File], plan: Layout) {
  require plan.can_load(setup, files)
  claim plan.chains.sum(chain => chain.size) == setup.sectors_needed(files)
  claim files.sum(file => file.size) <= setup.sectors_needed(files) * 1024
}

pub proof fn is_sound_on_any_machine(plan: Layout, machine: Machine, other: Machine) {
  require plan.is_sound(machine.setup, machine.files), machine.has_same_disk(other)
  claim plan.is_sound(other.setup, other.files)

  // The room that files take doesn't depend on any speed or time.
  fits_on_any_machine(machine, other)
}

// What follows from a layout's being sound.
part of layout

// The totals of the sizes can't overflow.
pub proof fn sizes_are_limited(machine: Machine, plan: Layout) {
  require plan.can_load(machine)
  claim plan.chains.sum(chain => chain.size) == machine.setup.sectors_needed(machine.files)
  claim machine.files.sum(file => file.size) <= machine.setup.sectors_needed(machine.files) * 1024
}

pub proof fn is_sound_on_any_machine(plan: Layout, machine: Machine, other: Machine) {
  require plan.is_sound(machine), machine.has_same_disk(other)
  claim plan.is_sound(other)

  // The room that files take doesn't depend on any speed or time.
  fits_on_any_machine(machine, other)
}

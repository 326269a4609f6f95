// Turns files into a tuned disk image.
import ./catalog { Machine }
import ./disk { Disk }
import ./image
import ./layout { Layout }
import ./tolerance { Tolerance }
import ./tuner

// `disk` is what was read back from `bytes`.
pub data Formatted { bytes: List<u8>, disk: Disk }

// Lays the files out for the hardest machine, and fails if they don't fit. Like a real formatter,
// it verifies what it has written.
pub fn format(given: Machine, tolerance: Tolerance, contents: [List<u8>]) -> Formatted {
  proved require tolerance.suits(given)
  require given.files.map(file => file.size) == contents.map(bytes => bytes.size)

  // Files that fit are always accepted, so the verification never finds a fault.
  claim succeeds == given.fits()
  claim never panics
  claim terminates
  claim if succeeds {
    result.disk.is_in(result.bytes) and result.bytes.starts_with("FLOPCRC1")
  }

  claim if succeeds {
    result.disk.given == given and result.disk.tolerance == tolerance
  }

  claim if succeeds { result.disk.contents == contents }
  claim if succeeds { disk.read(result.bytes) == result.disk }
  claim if succeeds { result.disk.layout == tuner.tune(tolerance.hardest(given)) }

  hardest = tolerance.hardest(given)
  plan = tuner.tune(hardest)
  proof layout.is_sound_on_any_machine(plan, hardest, given)
  bytes = image.write(given, tolerance, contents, plan)
  found = disk.read(bytes) catch damage { panic("a new disk is damaged: {damage.message}") }
  if found != Disk { given, tolerance, contents, layout: plan } {
    panic("a new disk doesn't read back as it was written")
  }

  Formatted { bytes, disk: found }
}

// What's written is what the reader finds, for any sound layout, and with no verification.
pub proof fn reads_back(given: Machine, tolerance: Tolerance, contents: [List<u8>], plan: Layout) {
  require plan.is_sound(given), tolerance.suits(given), image.have_sizes(given.files, contents)
  claim disk.read(image.write(given, tolerance, contents, plan))
    == Disk { given, tolerance, contents, layout: plan }
}

// If any one byte of a newly formatted disk is changed, the reader reports damage.
pub proof fn changed_byte_is_reported(
  given: Machine,
  tolerance: Tolerance,
  contents: [List<u8>],
  offset: Size,
  byte: u8,
) {
  require given.fits(), tolerance.suits(given), image.have_sizes(given.files, contents)

  spec bytes = format(given, tolerance, contents).bytes
  claim if offset < bytes.size and byte != bytes[offset] {
    disk.read(bytes.with_item_at(offset, byte)) fails
  } by {
    image.one_change_is_caught(bytes, offset, byte)
  }
}

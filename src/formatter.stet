// Turns files into a tuned disk image.
import ./catalog { File, Setup }
import ./disk { Disk }
import ./image
import ./layout { Layout }
import ./tolerance { Tolerance }
import ./tuner

// `disk` is what was read back from `bytes`.
pub data Formatted { bytes: List<u8>, disk: Disk }

// Lays the files out for the hardest machine, and fails if they don't fit. Like a real formatter,
// it verifies what it has written.
pub fn format(
  setup: Setup,
  tolerance: Tolerance,
  files: [File],
  contents: [List<u8>],
) -> Formatted {
  proved require tolerance.suits(setup, files)
  require files.map(file => file.size) == contents.map(bytes => bytes.size)

  // Files that fit are always accepted, so the verification never finds a fault.
  claim succeeds == setup.fits(files)
  claim never panics
  claim terminates
  claim if succeeds {
    result.disk.is_in(result.bytes) and result.bytes.starts_with("FLOPCRC1")
  }

  claim if succeeds {
    result.disk.files == files and result.disk.contents == contents
  }

  claim if succeeds { disk.read(result.bytes) == result.disk }
  claim if succeeds {
    result.disk.setup == setup and result.disk.tolerance == tolerance
  }

  spec hardest = tolerance.hardest(setup, files)
  claim if succeeds { result.disk.layout == tuner.tune(hardest.0, hardest.1) }

  (hardest_setup, hardest_files) = tolerance.hardest(setup, files)
  plan = tuner.tune(hardest_setup, hardest_files)
  proof layout.is_sound_on_any_machine(plan, hardest_setup, hardest_files, setup, files)
  bytes = image.write(setup, tolerance, files, contents, plan)
  found = disk.read(bytes) catch damage { panic("a new disk is damaged: {damage.message}") }
  if found != Disk { setup, tolerance, files, contents, layout: plan } {
    panic("a new disk doesn't read back as it was written")
  }

  Formatted { bytes, disk: found }
}

// What's written is what the reader finds, for any sound layout, and with no verification.
pub proof fn reads_back(
  setup: Setup,
  tolerance: Tolerance,
  files: [File],
  contents: [List<u8>],
  plan: Layout,
) {
  require plan.is_sound(setup, files),
    tolerance.suits(setup, files),
    image.have_sizes(files, contents)
  claim disk.read(image.write(setup, tolerance, files, contents, plan))
    == Disk { setup, tolerance, files, contents, layout: plan }
}

// If any one byte of a newly formatted disk is changed, the reader reports damage.
pub proof fn changed_byte_is_reported(
  setup: Setup,
  tolerance: Tolerance,
  files: [File],
  contents: [List<u8>],
  offset: Size,
  byte: u8,
) {
  require setup.fits(files), tolerance.suits(setup, files), image.have_sizes(files, contents)

  spec bytes = format(setup, tolerance, files, contents).bytes
  claim if offset < bytes.size and byte != bytes[offset] {
    disk.read(bytes.with_item_at(offset, byte)) fails
  } by {
    image.one_change_is_caught(bytes, offset, byte)
  }
}

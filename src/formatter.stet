// Turns files into a tuned disk image.
import ./catalog { File, Setup }
import ./disk { Disk }
import ./image
import ./tuner

// `disk` is what was read back from `bytes`.
pub data Formatted { bytes: List<u8>, disk: Disk }

// Fails if the files don't fit. Like a real formatter, it verifies what it has written.
pub fn format(setup: Setup, files: [File], contents: [List<u8>]) -> Formatted {
  require files.map(file => file.size) == contents.map(bytes => bytes.size)
  claim if succeeds {
    result.disk.files == files and result.disk.contents == contents
  }

  claim if succeeds { disk.read(result.bytes) == result.disk }
  claim if succeeds {
    result.disk.setup == setup and result.disk.layout == tuner.tune(setup, files)
  }

  plan = tuner.tune(setup, files)
  bytes = image.write(setup, files, contents, plan)
  found = disk.read(bytes) catch damage { panic("a new disk is damaged: {damage.message}") }
  if found != Disk { setup, files, contents, layout: plan } {
    panic("a new disk doesn't read back as it was written")
  }

  Formatted { bytes, disk: found }
}

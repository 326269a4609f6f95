// Chooses where the directory goes, by laying the whole disk out around every track in turn.
import parallel
import ./catalog { File, Setup }
import ./geometry { Track }
import ./layout { Layout, lay_out }
import ./loading

// Returns the layout that loads each of the files once in the least time. Fails if they don't fit.
pub fn tune(setup: Setup, files: [File]) -> Layout {
  claim never panics
  claim terminates
  claim succeeds == setup.fits(files)
  claim if succeeds {
    result == lay_out(setup, files, best_directory_track(setup, files))
  }

  // No other directory track gives a smaller total.
  claim if succeeds {
    every track in 1..setup.geometry.tracks {
      loading.predict(result, setup, files).sum()
        <= loading.predict(lay_out(setup, files, track), setup, files).sum()
    }
  }

  setup.check_fit(files)
  lay_out(setup, files, best_directory_track(setup, files))
}

// Of tracks that are equally good, it's the one nearest the middle, and then the lower.
fn best_directory_track(setup: Setup, files: [File]) -> Track {
  proved require setup.fits(files)
  claim 1 <= result < setup.geometry.tracks
  claim every track in 1..setup.geometry.tracks {
    total_ticks(setup, files, result) <= total_ticks(setup, files, track)
  }

  spec middle = setup.geometry.tracks / 2
  claim every track in 1..setup.geometry.tracks {
    if total_ticks(setup, files, track) == total_ticks(setup, files, result) {
      ((result - middle).abs(), result) <= ((track - middle).abs(), track)
    }
  }

  // Track 0 has the label, so totals[0] is for track 1.
  tracks = setup.geometry.tracks
  totals = parallel.filled_by(tracks - 1, index => total_ticks(setup, files, index + 1))
  var best = 1
  for track in 2..tracks {
    is_nearer = (track - tracks / 2).abs() < (best - tracks / 2).abs()
    if totals[track - 1] < totals[best - 1] or totals[track - 1] == totals[best - 1] and is_nearer {
      best = track
    }
  }

  best
}

fn total_ticks(setup: Setup, files: [File], directory_track: Track) -> Int {
  require 1 <= directory_track < setup.geometry.tracks
  proved require setup.fits(files)
  claim never panics
  claim terminates

  loading.predict(lay_out(setup, files, directory_track), setup, files).sum()
}

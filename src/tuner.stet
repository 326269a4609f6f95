// Chooses where the directory goes, by laying the whole disk out around every track in turn.
import parallel
import ./catalog { Machine }
import ./geometry { Track }
import ./layout { Layout, lay_out }
import ./loading

// Returns the layout in which the machine loads each of its files once in the least time. Fails if
// they don't fit.
pub fn tune(machine: Machine) -> Layout {
  claim never panics
  claim terminates
  claim succeeds == machine.fits()
  claim if succeeds { result == lay_out(machine, best_directory_track(machine)) }

  // No other directory track gives a smaller total.
  claim if succeeds {
    every track in 1..machine.setup.geometry.tracks {
      loading.predict(result, machine).sum()
        <= loading.predict(lay_out(machine, track), machine).sum()
    }
  }

  machine.check_fit()
  lay_out(machine, best_directory_track(machine))
}

// Of tracks that are equally good, it's the one nearest the middle, and then the lower.
fn best_directory_track(machine: Machine) -> Track {
  proved require machine.fits()
  claim 1 <= result < machine.setup.geometry.tracks
  claim every track in 1..machine.setup.geometry.tracks {
    total_ticks(machine, result) <= total_ticks(machine, track)
  }

  spec middle = machine.setup.geometry.tracks / 2
  claim every track in 1..machine.setup.geometry.tracks {
    if total_ticks(machine, track) == total_ticks(machine, result) {
      ((result - middle).abs(), result) <= ((track - middle).abs(), track)
    }
  }

  // Track 0 has the label, so totals[0] is for track 1.
  tracks = machine.setup.geometry.tracks
  totals = parallel.filled_by(tracks - 1, index => total_ticks(machine, index + 1))
  var best = 1
  for track in 2..tracks {
    is_nearer = (track - tracks / 2).abs() < (best - tracks / 2).abs()
    if totals[track - 1] < totals[best - 1] or totals[track - 1] == totals[best - 1] and is_nearer {
      best = track
    }
  }

  best
}

fn total_ticks(machine: Machine, directory_track: Track) -> Int {
  require 1 <= directory_track < machine.setup.geometry.tracks
  proved require machine.fits()
  claim never panics
  claim terminates

  loading.predict(lay_out(machine, directory_track), machine).sum()
}

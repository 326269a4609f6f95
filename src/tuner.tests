import ./catalog { File }
import ./model
import ./samples { Shape, SmallJob, common }

fn best_in_model(machine: Machine) -> Int? {
  tracks = machine.setup.geometry.tracks
  List.filled_by(tracks - 1, index => index + 1).min_by(track => {
    (model.lay_out(machine, track).units.sum(), (track - tracks / 2).abs(), track)
  })
}

test "the directory goes on the model's best track" (job: SmallJob) {
  expect tune(job.machine()).directory_track == best_in_model(job.machine())
}

test "it's the model's best track on larger disks too" {
  shape = each(Shape.all)
  var machine = shape.machine()
  machine.files.truncate(max(machine.files.size / shape.tracks, 1) * 2)
  expect tune(machine).directory_track == best_in_model(machine)
}

test "an empty disk has its directory in the middle" {
  expect tune(Machine { setup: common, files: [] }).directory_track == 20
}

test "one long file is better off with the directory at the edge, so it never has to turn back" {
  machine = Machine {
    setup: common,
    files: [File { name: "long", size: 600 * 254, delay: 30_000 }],
  }

  chosen = tune(machine).directory_track
  expect chosen <= 2 or chosen >= 38
  expect total_ticks(machine, chosen) < total_ticks(machine, 20)
}

test "files that don't fit are refused" {
  files = [File { name: "big", size: 623 * 254 + 1, delay: 0 }]
  expect tune(Machine { setup: common, files }) fails :too_many_sectors(624, 623)
}

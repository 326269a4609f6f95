import ./model
import ./samples { Shape, SmallJob, common }

fn best_in_model(setup: Setup, files: [File]) -> Int? {
  tracks = setup.geometry.tracks
  List.filled_by(tracks - 1, index => index + 1).min_by(track => {
    (model.lay_out(setup, files, track).units.sum(), (track - tracks / 2).abs(), track)
  })
}

test "the directory goes on the model's best track" (job: SmallJob) {
  expect tune(job.setup(), job.files()).directory_track == best_in_model(job.setup(), job.files())
}

test "it's the model's best track on larger disks too" {
  shape = each(Shape.all)
  (setup, files) = (shape.setup(), shape.files())
  some_files = files.first_items(max(files.size / shape.tracks, 1) * 2)
  expect tune(setup, some_files).directory_track == best_in_model(setup, some_files)
}

test "an empty disk has its directory in the middle" {
  expect tune(common, []).directory_track == 20
}

test "one long file is better off with the directory at the edge, so it never has to turn back" {
  files = [File { name: "long", size: 600 * 254, delay: 30_000 }]
  chosen = tune(common, files).directory_track
  expect chosen <= 2 or chosen >= 38
  expect total_ticks(common, files, chosen) < total_ticks(common, files, 20)
}

test "files that don't fit are refused" {
  expect tune(common, [
    File { name: "big", size: 623 * 254 + 1, delay: 0 },
  ]) fails :too_many_sectors(624, 623)
}

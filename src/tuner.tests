import ./model
import ./samples { SmallJob, common }

test "the directory goes on the model's best track" (job: SmallJob) {
  (setup, files) = (job.setup(), job.files())
  expected = List.filled_by(job.tracks - 1, index => index + 1).min_by(track => {
    (model.lay_out(setup, files, track).units.sum(), (track - job.tracks / 2).abs(), track)
  })

  expect tune(setup, files).directory_track == expected
}

test "an empty disk has its directory in the middle" {
  expect tune(common, []).directory_track == 20
}

test "one long file is better off with the directory at the edge, so it never has to turn back" {
  files = [File { name: "long", size: 600 * 254, delay: 30_000 }]
  chosen = tune(common, files).directory_track
  expect chosen <= 2 or chosen >= 38
  expect total_ticks(common, files, chosen) < total_ticks(common, files, 20)
}

test "files that don't fit are refused" {
  expect tune(common, [
    File { name: "big", size: 623 * 254 + 1, delay: 0 },
  ]) fails :too_many_sectors(624, 623)
}

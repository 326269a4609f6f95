// These tests run the real main on a simulated computer, to see where the disk and the map go.
// test/destinations.sh has descriptors and pipes, which only a real one has.
import file_details
import server/scenarios {
  CommandResult, check_all_or_nothing, check_concurrent, main_host, read_file, read_file_bytes,
  run_command, write_file,
}
import ./commands {
  expect_formatted, font, font_report, game, game_report, heading, menu, menu_report, not_a_disk,
  not_a_map, notes, old_image, refused, small, tiny, with_tool,
}

fn with_disk_and_map(scene: fn()) {
  with_tool(() => {
    expect run_command("format keep.img {small} --map a.csv -f menu.bas 25ms")
      == CommandResult { stdout: menu_report }
    scene()
  })
}

table Concurrent | arguments: Str {
  format_digits  | "format d.img --tracks 4 -f digits 30ms"
  format_notes   | "format d.img --tracks 3 -f notes 5ms"
  format_and_map | "format d.img --tracks 5 --map a.csv --force -f digits 1ms"
  show           | "show d.img"
  time           | "time d.img --rpm 306"
}

// What may be replaced

test "a file is replaced exactly when it's empty or of the same kind, or with --force"
    with scenarios {
  (contents, kind) = each(
    ("", "empty"),
    ("FLOPTUN1", "disk"),
    ("FLOPCRC1", "disk"),
    ("FLOPCRC1?", "disk"),
    ("FLOPTUN1 and the rest is lost\n", "disk"),
    ("FLOPTUN1file,number,track,sector\n", "disk"),
    ("file,number,track,sector\n", "map"),
    ("file,number,track,sector\nFLOPCRC1\0", "map"),
    (game, "other"),
    ("\n", "other"),
    ("\0".repeat(1024), "other"),
    ("FLOPTUN", "other"),
    ("FLOPCRC", "other"),
    ("FLOPCRC2", "other"),
    ("floptun1", "other"),
    (" FLOPCRC1", "other"),
    ("file,num", "other"),
    ("file,number,track,sector", "other"),
    ("file,number,track,sector\r\n", "other"),
    ("File,number,track,sector\n", "other"),
    ("\nfile,number,track,sector\n", "other"),
    ("file,number,track,sector,notes\nboot,1,1,2,keep this\n", "other"),
  )

  (paths, written, refusal) = each(
    ("found", "disk", not_a_disk("found")),
    ("found --map a.csv", "disk", not_a_disk("found")),
    ("d.img --map found", "map", not_a_map("found")),
  )

  job = "format {paths} {tiny} -f font.bin 8ms"
  with_tool(() => {
    write_file("found", contents)
    var result = run_command(job)
    if kind != "empty" and kind != written {
      expect result == refusal and read_file("found") == contents
      expect read_file_bytes("d.img") is none and read_file("a.csv") is none
      result = run_command("{job} --force")
    }

    expect result == CommandResult { stdout: font_report }
    if written == "disk" {
      expect run_command("read found font.bin") == CommandResult { stdout: font }
    } else {
      expect read_file("found") == "{heading}font.bin,1,0,2\nfont.bin,2,0,1\n"
    }
  })
}

test "a map with no files replaces an empty file" with scenarios {
  with_tool(() => {
    write_file("a.csv", "")
    expect_formatted("{tiny} --map a.csv")
    expect read_file("a.csv") == heading
  })
}

test "a disk can be formatted again" with scenarios {
  with_tool(() => {
    expect run_command("format d.img {tiny} -f game.bas 45ms")
      == CommandResult { stdout: game_report }
    expect run_command("read d.img game.bas") == CommandResult { stdout: game }
    expect run_command("format d.img {tiny} -f font.bin 8ms")
      == CommandResult { stdout: font_report }
    expect run_command("read d.img font.bin") == CommandResult { stdout: font }
  })
}

test "a build script can run again, and its map replaces the old one" with scenarios {
  with_disk_and_map(() => {
    expected = """
      Disk       4 tracks of 8 sectors of 128 bytes, with 21 free for files
      Drive      300 rpm, and 6ms to step one track
      Ticks      of 1us: 25000 for a sector, 200000 for a revolution, 6000 for a step
      Directory  on track 2, and 5ms to search a sector

      A2 is file A's second sector, # the directory, - kept for it, * the label and . free
      Track |  0  1  2  3  4  5  6  7
          0 |  *  .  .  .  .  .  .  .
          1 |  .  . A1  .  .  . A2  .
          2 | #1  -  -  -  -  -  -  -
          3 |  .  .  .  .  .  .  .  .

      Load times in ticks and in seconds, and the seconds that consecutive sectors would take
         File      Bytes  Sectors  Delay  Gap  Offset  Predicted  Simulated  Seconds  Untuned
      A  icon.bin    132        2   60ms    3       3     235000     235000    0.235    0.510
         Total       132        2                         235000     235000    0.235    0.510

      """

    expect run_command("format keep.img {small} --map a.csv -f icon.bin 60ms")
      == CommandResult { stdout: expected }
    expect read_file("a.csv") == "{heading}icon.bin,1,1,2\nicon.bin,2,1,6\n"
  })
}

test "forgetting the disk's name doesn't destroy a file" with scenarios {
  with_tool(() => {
    result = run_command("format game.bas -f font.bin 8ms")
    expect read_file_bytes("game.bas") == game.bytes
    expect result == not_a_disk("game.bas")
  })
}

test "swapping the disk's and the map's paths doesn't destroy the disk" with scenarios {
  with_disk_and_map(() => {
    result = run_command("format keep.csv {small} --map keep.img -f icon.bin 60ms")
    expect run_command("read keep.img menu.bas") == CommandResult { stdout: menu }
    expect result == not_a_map("keep.img") and read_file_bytes("keep.csv") is none
  })
}

test "a file that can't be read, or written, is kept" with scenarios {
  with_tool(() => {
    main_host().run_function(() => file_details.chmod("notes", 0o200))
    expect run_command("format notes") == refused(2, "notes: access is denied")
    main_host().run_function(() => file_details.chmod("notes", 0o400))
    expect run_command("format notes") == not_a_disk("notes")
    expect run_command("format notes --force") == refused(2, "notes: access is denied")
    expect read_file("notes") == notes
  })
}

test is_in_dev {
  "/dev/stdout"     => true
  "//dev/./fd/3"    => true
  "/dev/fd/3/a.img" => true
  "/dev/shm/a.img"  => false
  "/dev/../a.img"   => false
  "/devices/a.img"  => false
  "dev/fd/3"        => false
}

// What's never overwritten

test "--force replaces a file that isn't a disk, but never an input" with scenarios {
  with_tool(() => {
    expect run_command("format font.bin --force {tiny} -f font.bin 8ms")
      == refused(1, "font.bin: the disk would overwrite this file")
    expect run_command("format game.bas --force {tiny} -f font.bin 8ms")
      == CommandResult { stdout: font_report }
    expect run_command("read game.bas font.bin") == CommandResult { stdout: font }
  })
}

test "a map never overwrites an input or its own disk" with scenarios {
  job = "format d.img {small} {each("", "--force")} -f notes 1ms -f empty 1ms"
  is_the_disk = refused(2, "./d.img: the map would overwrite the disk")
  with_tool(() => {
    for input in ["notes", "empty"] {
      expect run_command("{job} --map ./{input}")
        == refused(1, "{input}: the map would overwrite this file")
    }

    expect read_file("notes") == notes and read_file("empty") == ""
    expect run_command("{job} --map ./d.img") == is_the_disk
    expect read_file_bytes("d.img") is none

    write_file("d.img", old_image)
    expect run_command("{job} --map ./d.img") == is_the_disk
    expect read_file_bytes("d.img") == old_image
  })
}

test "an old map is kept if it's an input, or at the disk's path" with scenarios {
  with_disk_and_map(() => {
    old_map = read_file("a.csv")
    expect run_command("format b.img {small} {each("", "--force")} --map a.csv -f a.csv 10ms")
      == refused(1, "a.csv: the map would overwrite this file")
    expect run_command("format a.csv {small}") == not_a_disk("a.csv")
    expect read_file("a.csv") == old_map and read_file_bytes("b.img") is none
  })
}

// Failures

test "a job that's refused, or whose disk can't be saved, writes no map" with scenarios {
  (job, expected) = each(
    (
      "d.img --tracks 2 --sectors 2 -f notes 10ms -f two 10ms",
      refused(1, "the files need 2 sectors, and the disk holds 1"),
    ),
    ("d.img -f absent 1ms", refused(2, "absent: no such file or folder")),
    ("notes", not_a_disk("notes")),
    ("nowhere/d.img", refused(2, "nowhere/d.img: no such file or folder")),
  )

  with_tool(() => {
    write_file("two", "2\n")
    expect run_command("format {job} --map a.csv") == expected
    expect read_file("a.csv") is none
  })
}

test "a map that can't be written leaves the new disk, and no report" with scenarios {
  (path, reason) = each(
    ("nowhere/a.csv", "no such file or folder"),
    ("notes/a.csv", "it isn't a folder"),
    ("empty", "access is denied"),
    ("digits", "access is denied"),
  )

  with_tool(() => {
    main_host().run_function(() => file_details.chmod("empty", 0o400))
    main_host().run_function(() => file_details.chmod("digits", 0o200))
    expect run_command("format d.img {small} --map {path} -f notes 10ms")
      == refused(2, "{path}: {reason}")
    expect run_command("read d.img notes") == CommandResult { stdout: notes }
  })
}

test "whatever fails, the disk is the old one or the new one" with scenarios {
  with_tool(() => {
    expect_formatted("{small} -f notes 1ms")
    check_all_or_nothing("format d.img {small} -f digits 30ms")
  })
}

// They're saved one after the other, so a crash can leave the new disk with the old map.
test "whatever fails, the disk and the map are each the old one or the new one" with scenarios {
  set_time_limit(120s)
  ignored = each("d.img", "a.csv")
  with_tool(() => {
    job = "format d.img {small} --map a.csv --force"
    expect run_command("{job} -f notes 1ms").exit_code == 0
    check_all_or_nothing("{job} -f digits 30ms", ignored_files: [ignored])
  })
}

test "two commands at once act as if one ran after the other" (
  first: Concurrent,
  second: Concurrent,
) with scenarios {
  with_tool(() => {
    expect_formatted("{small} -f notes 1ms")
    check_concurrent(first.arguments, second.arguments)
  })
}

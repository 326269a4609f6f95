// These tests run the real main on a simulated computer. What may be replaced, and what a failure
// leaves behind, are in destination.tests.
import server/scenarios {
  CommandResult, read_file, read_file_bytes, run_command, start_command, write_file,
}
import ./commands {
  digits, expect_formatted, formatted_with, game, game_report, icon, maze, menu, not_a_disk, notes,
  old_image, refused, saved_disk, small, tiny, with_tool,
}

const tolerant = "{small} --drift 6 --slack 5 -f maze.bas 25ms -f tile.bin 46686us -f empty 8ms"

// Formatting

test "format saves a disk that has the files, and prints their load times" with scenarios {
  with_tool(() => {
    result = run_command("format d.img -f digits 30ms --file ./notes 250us -f empty 0s")
    expect result.exit_code == 0 and result.stderr == ""
    expect result.stdout.contains("Directory  on track 20,")
    expect result.stdout.contains("317500     317500")

    saved = saved_disk()
    expect saved.given.files == [
      File { name: "digits", size: 1500, delay: 30_000 },
      File { name: "notes", size: 6, delay: 250 },
      File { name: "empty", size: 0, delay: 0 },
    ]
    expect saved.contents[1] == notes.bytes
  })
}

test "each option reaches the disk" with scenarios {
  with_tool(() => {
    expect formatted_with("{small} --rpm 360 --step 3ms --directory-delay 40ms").given.setup
      == Setup {
        geometry: Geometry { tracks: 4, sectors: 8, sector_size: 128 },
        rpm: 360,
        step: 3000,
        directory_delay: 40_000,
      }
  })
}

test "a delay is kept to the microsecond, and a finer one is refused" with scenarios {
  with_tool(() => {
    saved = formatted_with("-f digits 1.001ms -f notes 1m -f empty 1us")
    expect saved.given.files.map(file => file.delay) == [1001, 60_000_000, 1]
    expect run_command("format d.img -f digits 1.0005ms").exit_code == 2
  })
}

test "a number that's out of range is refused" with scenarios {
  option = each(
    "--rpm 0",
    "--rpm 3601",
    "--step 1001ms",
    "--step=-1ms",
    "--directory-delay 61s",
    "--drift -1",
    "--drift 1.5",
    "--slack -1",
    "--slack 101",
    "--slack 9223372036854775807",
    "--tracks 1",
    "--tracks 256",
    "--sectors 0",
    "--sectors 65",
    "--sector-size 200",
    "-f digits 61s",
    "-f digits 30",
  )

  with_tool(() => {
    result = run_command("format d.img {option}")
    expect result.exit_code == 2 and result.stderr.contains("has to be")
    expect read_file_bytes("d.img") is none
  })
}

test "files that can't go on the disk are refused, and the old disk is kept" with scenarios {
  with_tool(() => {
    write_file("d.img", "old")
    write_file("a-name-that-is-too-long", "x")
    expect run_command("format d.img -f digits 1ms -f ./digits 2ms")
      == refused(1, "two files are named digits")
    expect run_command("format d.img --tracks 2 --sectors 7 -f digits 1ms -f notes 1ms")
      == refused(1, "the files need 7 sectors, and the disk holds 6")
    expect run_command("format d.img --tracks 2 --sectors 6 -f digits 1ms")
      == refused(1, "digits: it's larger than the disk")
    expect run_command("format d.img -f a-name-that-is-too-long 1ms")
      == refused(1, "a-name-that-is-too-long: a name has to be 1 to 20 printable ASCII characters")
    expect run_command("format d.img -f ./d.img 1ms")
      == refused(1, "./d.img: the disk would overwrite this file")
    expect run_command("format d.img -f notes 1ms -f d.img 1ms")
      == refused(1, "d.img: the disk would overwrite this file")
    expect run_command("format d.img -f absent 1ms") == refused(2, "absent: no such file or folder")
    expect read_file("d.img") == "old"
  })
}

test "a full directory is reported" with scenarios {
  with_tool(() => {
    names = ["a", "b", "c", "d", "e"]
    for name in names { write_file("./{name}", "") }
    listed = names.map(name => "-f {name} 1ms").join(" ")
    expect run_command("format d.img --sectors 1 --sector-size 128 {listed}")
      == refused(1, "there are 5 files, and the directory holds 4")
  })
}

test "the file that's listed first gets the better places" with scenarios {
  (files, seconds) =
    each(("-f boot 25ms -f big 5ms", "0.105"), ("-f big 5ms -f boot 25ms", "0.445"))
  with_tool(() => {
    write_file("boot", "b".repeat(254))
    write_file("big", "B".repeat(98_552))
    rows = run_command("format d.img --sectors 10 --step 20ms {files}").stdout.lines()
    expect rows.first_where(row => row.contains("boot"))?.words().get(9) == seconds
  })
}

test "a reader that goes away ends the tool with 141" with scenarios {
  with_tool(() => {
    process = start_command("format d.img {small}")
    process.close_output()
    expect process.wait_for_exit(1m) == 141
  })
}

// Showing and reading

test "show prints what format did, and read prints each file" with scenarios {
  with_tool(() => {
    formatted = run_command("format d.img {small} -f digits 30ms -f notes 1ms -f empty 1ms")
    expect formatted.exit_code == 0 and run_command("show d.img") == formatted
    expect run_command("read d.img digits") == CommandResult { stdout: digits }
    expect run_command("read d.img notes") == CommandResult { stdout: notes }
    expect run_command("read d.img empty") == CommandResult {}
    expect run_command("read d.img Digits") == refused(1, "the disk has no file named Digits")
  })
}

test "show and read refuse what isn't a disk" with scenarios {
  with_tool(() => {
    expect run_command(each("show digits", "read digits notes"))
      == refused(1, "the disk can't be read: it doesn't begin with this program's label")
    expect run_command("show absent") == refused(2, "absent: no such file or folder")
  })
}

test "a changed byte of a file or of the label is reported" with scenarios {
  (offset, value) = each((264, u8('7')), (12, u8(104)))
  command = each("read d.img a.bas", "show d.img", "time d.img")
  with_tool(() => {
    write_file("a.bas", "PRINT 1\n")
    expect_formatted("{tiny} -f a.bas 8ms")
    var bytes = read_file_bytes("d.img") else panic("format saves the disk")
    bytes[offset] = value
    write_file("d.img", bytes)
    expect run_command(command) == refused(1, "the disk can't be read: its checksum is wrong")
  })
}

test "an old image shows and reads as it did" with scenarios {
  with_tool(() => {
    write_file("d.img", old_image)
    expect run_command("show d.img") == CommandResult { stdout: game_report }
    expect run_command("read d.img game.bas") == CommandResult { stdout: game }
  })
}

test "an old image has no tolerance, whatever its label holds" with scenarios {
  with_tool(() => {
    write_file("d.img", old_image[..29] + each([u8(6), 0, 50], [u8(255); 3]) + old_image[32..])
    expect run_command("show d.img") == CommandResult { stdout: game_report }
    expect run_command("time d.img").stdout.ends_with("195000     195000    0.195     0\n")
  })
}

// Tolerances

test "a tolerance of 0 changes neither the report nor the image" with scenarios {
  with_tool(() => {
    expected = """
      Disk       4 tracks of 8 sectors of 128 bytes, with 11 free for files
      Drive      300 rpm, and 6ms to step one track
      Ticks      of 1us: 25000 for a sector, 200000 for a revolution, 6000 for a step
      Directory  on track 3, and 5ms to search a sector

      A2 is file A's second sector, # the directory, - kept for it, * the label and . free
      Track |   0   1   2   3   4   5   6   7
          0 |   *   .   .   .   .   .   .   .
          1 | A11   . A12   .  A9   . A10   .
          2 |  A4  A8  A1  A5  A2  A6  A3  A7
          3 |  #1   -   -   -   -   -   -   -

      Load times in ticks and in seconds, and the seconds that consecutive sectors would take
         File      Bytes  Sectors  Delay  Gap  Offset  Predicted  Simulated  Seconds  Untuned
      A  maze.bas   1509       12   25ms    1       2     700000     700000    0.700    2.750
         Total      1509       12                         700000     700000    0.700    2.750

      """

    expect run_command("format exact.img {small} --drift 0 --slack 0 -f maze.bas 25ms")
      == CommandResult { stdout: expected }
    expect run_command("format d.img {small} -f maze.bas 25ms")
      == CommandResult { stdout: expected }
    expect read_file_bytes("exact.img") == read_file_bytes("d.img")
  })
}

test "format and show give the tolerance, and the promised times" with scenarios {
  with_tool(() => {
    expected = """
      Disk       4 tracks of 8 sectors of 128 bytes, with 2 free for files
      Drive      300 rpm, and 6ms to step one track
      Ticks      of 1us: 25000 for a sector, 200000 for a revolution, 6000 for a step
      Directory  on track 2, and 5ms to search a sector
      Tolerance  294 to 306 rpm, and times up to 5% longer

      A2 is file A's second sector, # the directory, - kept for it, * the label and . free
      Track |   0   1   2   3   4   5   6   7
          0 |   *  B6  A9  B3  B5 A10  B9  B4
          1 |  A3  A6  A1  A4  A7  A2  A5  A8
          2 |  #1   -   -   -   -   -   -   -
          3 | A11  B8  B1 A12   .  B7  B2   .

      Load times in ticks and in seconds, and the seconds that consecutive sectors would take
         File      Bytes  Sectors     Delay  Gap  Offset  Predicted  Simulated  Seconds  Untuned  Promised
      A  maze.bas   1509       12      25ms    2       2     925000     925000    0.925    2.750     0.945
      B  tile.bin   1134        9  46.686ms    3       3    1021686    1021686    1.022    1.997     1.044
      C  empty         0        0       8ms    1       1      30000      30000    0.030    0.030     0.031
         Total      2643       21                           1976686    1976686    1.977    4.777     2.020

      """

    expect run_command("format d.img {tolerant}") == CommandResult { stdout: expected }
    expect run_command("format d.img {small} --slack 1 -f maze.bas 60s").exit_code == 2
    expect run_command("show d.img") == CommandResult { stdout: expected }
    expect run_command("read d.img maze.bas").stdout == maze
  })
}

test "either number alone is a tolerance" with scenarios {
  (option, line) = each(
    ("--drift 1", "Tolerance  299 to 301 rpm, and times up to 0% longer"),
    ("--slack 1", "Tolerance  300 to 300 rpm, and times up to 1% longer"),
  )

  with_tool(() => {
    printed = run_command("format d.img {tiny} {option}").stdout
    expect printed.lines()[4] == line and printed.contains("Untuned  Promised\n")
  })
}

test "a disk stores the machine as given, with the hardest machine's layout" with scenarios {
  with_tool(() => {
    exact = formatted_with("{small} -f maze.bas 25ms -f tile.bin 46686us -f empty 8ms")
    drive = "--rpm 306 --step 6300us --directory-delay 5250us"
    hardest =
      formatted_with("{small} {drive} -f maze.bas 26250us -f tile.bin 49021us -f empty 8400us")
    expect hardest.layout != exact.layout
    expect formatted_with(tolerant)
      == disk.Disk { ..exact, tolerance: Tolerance { drift: 6, slack: 5 }, layout: hardest.layout }
  })
}

test "a tolerance may reach the limits" with scenarios {
  options = each(
    "--drift 299",
    "--rpm 3000 --drift 600",
    "--slack 100 --step 500ms --directory-delay 30s -f digits 30s",
    "--slack 1 -f digits 59405940us",
  )

  with_tool(() => { expect_formatted("{small} {options}") })
}

test "a tolerance beyond the limits is refused by name, before any file is read" with scenarios {
  (options, named) = each(
    ("--drift 300", "--drift"),
    ("--rpm 3000 --drift 601", "--drift"),
    ("--drift 9223372036854775807", "--drift"),
    ("--slack 1 --step 1s --drift 300", "--drift"),
    ("--slack 101 --drift 300", "--drift"),
    ("--slack 100 --step 500001us", "--slack"),
    ("--slack 100 --directory-delay 30000001us", "--slack"),
    ("--slack 1 -f maze.bas 60s", "--slack"),
    ("--slack 1 -f empty 59405941us", "--slack"),
  )

  with_tool(() => {
    result = run_command("format d.img {small} -f absent 1ms {options}")
    expect result.exit_code == 2 and result.stdout == ""
    expect result.stderr.starts_with("interleave: {named}: ")
    expect read_file_bytes("d.img") is none
  })
}

// Timing a disk on another machine

test "a disk that's tuned exactly loses revolutions on a drive that's 2% fast" with scenarios {
  with_tool(() => {
    expect run_command("format exact.img {small} -f maze.bas 25ms").exit_code == 0
    saved = read_file_bytes("exact.img")
    expected = """
      Drive      306 rpm, and 6ms to step one track
      Ticks      of 1/51 us: 1250000 for a sector, 10000000 for a revolution, 306000 for a step
      Directory  on track 3, and 5ms to search a sector

         File      Delay  Predicted  Simulated  Seconds  Lost
      A  maze.bas   25ms  125025000  125025000    2.451     9
         Total            125025000  125025000    2.451     9

      """

    expect run_command("time exact.img --rpm 306") == CommandResult { stdout: expected }
    expect read_file_bytes("exact.img") == saved
  })
}

test "the slowest machine within the tolerance loses nothing" with scenarios {
  with_tool(() => {
    expected = """
      Drive      294 rpm, and 6.3ms to step one track
      Ticks      of 1/49 us: 1250000 for a sector, 10000000 for a revolution, 308700 for a step
      Directory  on track 2, and 5.25ms to search a sector

         File         Delay  Predicted  Simulated  Seconds  Lost
      A  maze.bas   26.25ms   46286250   46286250    0.945     0
      B  tile.bin  49.021ms   51152029   51152029    1.044     0
      C  empty          8ms    1507250    1507250    0.031     0
         Total                98945529   98945529    2.019     0

      """

    expect_formatted(tolerant)
    drive = "--rpm 294 --step 6300us --directory-delay 5250us"
    expect run_command("time d.img {drive} --file tile.bin 49021us -f maze.bas 26250us")
      == CommandResult { stdout: expected }
  })
}

test "a slow search loses revolutions, however quick a file's delay is" with scenarios {
  with_tool(() => {
    expected = """
      Drive      300 rpm, and 6ms to step one track
      Ticks      of 1us: 25000 for a sector, 200000 for a revolution, 6000 for a step
      Directory  on track 2, and 30ms to search a sector

         File      Delay  Predicted  Simulated  Seconds  Lost
      A  maze.bas   25ms    1125000    1125000    1.125     1
      B  tile.bin   10ms    1185000    1185000    1.185     1
      C  empty       8ms      55000      55000    0.055     0
         Total              2365000    2365000    2.365     2

      """

    expect_formatted(tolerant)
    expect run_command("time d.img --directory-delay 30ms -f tile.bin 10ms")
      == CommandResult { stdout: expected }
  })
}

// A revolution takes 200ms, so the longest delay lets one more go by than the stored one does.
test "a loss is counted from the hardest machine, and not the stored one" with scenarios {
  with_tool(() => {
    expect_formatted("{small} --slack 100 -f digits 200ms")
    expect run_command("time d.img -f digits 400ms").stdout.ends_with(" 0\n")
    expect run_command("time d.img -f digits 600ms").stdout.ends_with(" 11\n")
  })
}

test "time takes whatever is left out from the disk" with scenarios {
  with_tool(() => {
    machine = "--rpm 360 --step 3ms --directory-delay 40ms -f digits 30ms -f notes 1ms"
    expect_formatted("{small} {machine}")
    timed = run_command("time d.img")
    expect timed.exit_code == 0 and timed == run_command("time d.img {machine}")
    for option in ["--rpm 300", "--step 0s", "--directory-delay 0s", "--file notes 0s"] {
      changed = run_command("time d.img {option}")
      expect changed.exit_code == 0 and changed != timed
    }
  })
}

test "time takes a disk with no files, and a name that begins with a dash" with scenarios {
  with_tool(() => {
    expect_formatted("{tiny}")
    expect run_command("time d.img").stdout.lines().last()
      == "  Total                 0          0    0.000     0"

    write_file("-x", "")
    expect_formatted("{tiny} -f ./-x 1ms")
    expect run_command("time d.img -f -x 7ms").stdout.contains("A  -x       7ms")
  })
}

test "time refuses a wrong command line before it reads the disk" with scenarios {
  with_tool(() => {
    expect run_command("time absent -f digits 1ms -f notes 1ms --file digits 1ms")
      == refused(2, "--file: digits is given twice")
    for option in [
      "--rpm 0",
      "--rpm 3601",
      "--step 1001ms",
      "--directory-delay 61s",
      "-f digits 61s",
    ] {
      result = run_command("time absent {option}")
      expect result.exit_code == 2 and result.stdout == "" and result.stderr.contains("has to be")
    }
  })
}

test "time fails as read does, for a bad disk or a name that isn't on it" with scenarios {
  (path, name) = each(
    ("absent", "maze.bas"),
    ("notes", "maze.bas"),
    ("d.img", "MAZE.BAS"),
    ("d.img", "./maze.bas"),
    ("d.img", "a-name-that-is-too-long"),
  )

  with_tool(() => {
    expect_formatted("{small} -f maze.bas 25ms")
    result = run_command("time {path} -f {name} 25ms")
    expect result.exit_code != 0 and result == run_command("read {path} {name}")
  })
}

// The map

test "--map lists each file's sectors, and changes neither the image nor the report"
    with scenarios {
  with_tool(() => {
    write_file("src/menu.bas", menu)
    write_file("hi,\"lo\"", icon)
    job = "{small} --drift 6 --slack 5 -f src/menu.bas 25ms -f empty 10ms -f 'hi,\"lo\"' 60ms"
    expected = """
      Disk       4 tracks of 8 sectors of 128 bytes, with 18 free for files
      Drive      300 rpm, and 6ms to step one track
      Ticks      of 1us: 25000 for a sector, 200000 for a revolution, 6000 for a step
      Directory  on track 2, and 5ms to search a sector
      Tolerance  294 to 306 rpm, and times up to 5% longer

      A2 is file A's second sector, # the directory, - kept for it, * the label and . free
      Track |  0  1  2  3  4  5  6  7
          0 |  *  .  .  .  .  .  .  .
          1 | A3  . A1  .  . A2  .  .
          2 | #1  -  -  -  -  -  -  -
          3 |  .  . C1  .  .  . C2  .

      Load times in ticks and in seconds, and the seconds that consecutive sectors would take
         File      Bytes  Sectors  Delay  Gap  Offset  Predicted  Simulated  Seconds  Untuned  Promised
      A  menu.bas    294        3   25ms    2       2     250000     250000    0.250    0.700     0.256
      B  empty         0        0   10ms    1       1      30000      30000    0.030    0.030     0.031
      C  hi,"lo"     132        2   60ms    3       3     235000     235000    0.235    0.385     0.242
         Total       426        5                         515000     515000    0.515    1.115     0.529

      """

    map = """
      file,number,track,sector
      menu.bas,1,1,2
      menu.bas,2,1,5
      menu.bas,3,1,0
      "hi,""lo""\",1,3,2
      "hi,""lo""\",2,3,6

      """

    expect run_command("format a.img --map a.csv {job}") == CommandResult { stdout: expected }
    expect read_file("a.csv") == map
    expect run_command("format d.img {job}") == CommandResult { stdout: expected }
    expect read_file_bytes("a.img") == read_file_bytes("d.img")

    expect run_command("format b.img {small} -f a.csv 10ms").stdout.contains(
      "A  a.csv    106        1   10ms    1       1      85000      85000    0.085    0.235"
    )
    expect run_command("read b.img a.csv") == CommandResult { stdout: map }
  })
}

test "only format takes --map, and its help lists it" with scenarios {
  with_tool(() => {
    expect run_command("format --help").stdout.contains("--map FILE")
    for command in ["show d.img", "read d.img notes", "time d.img"] {
      expect run_command("{command} --map a.csv") == refused(2, "unknown option --map (see --help)")
    }
  })
}

// Every command on one disk

test "a nearly full disk is formatted, timed and read, and survives mistakes" with scenarios {
  with_tool(() => {
    (tune, endless) = ("CDEFGAB\n".repeat(10), "10 GOTO 10\n".repeat(55))
    write_file("boot", "BOOT\n".repeat(30))
    write_file("font", icon)
    write_file("tune", tune)
    write_file("game", endless)
    formatted = """
      Disk       3 tracks of 6 sectors of 128 bytes, with 1 free for files
      Drive      360 rpm, and 3ms to step one track
      Ticks      of 1/9 us: 250000 for a sector, 1500000 for a revolution, 27000 for a step
      Directory  on track 1, and 20ms to search a sector

      A2 is file A's second sector, # the directory, - kept for it, * the label and . free
      Track |  0  1  2  3  4  5
          0 |  *  . A1 D1 A2 E3
          1 | #1  - #2  -  -  -
          2 | E5 E2 C1 E4 E1 C2

      Load times in ticks and in seconds, and the seconds that consecutive sectors would take
         File   Bytes  Sectors  Delay  Gap  Offset  Predicted  Simulated  Seconds  Untuned
      A  boot     150        2   12ms    1       1    1358000    1358000    0.151    0.401
      B  empty      0        0    8ms    1       1     430000     430000    0.048    0.048
      C  font     132        2   40ms    2       2    1860000    1860000    0.207    0.318
      D  tune      80        1    3ms    1       1    1027000    1027000    0.114    0.142
      E  game     605        5   30ms    2       2    5020000    5020000    0.558    1.169
         Total    967       10                        9695000    9695000    1.077    2.077

      """

    shape = "--tracks 3 --sectors 6 --sector-size 128"
    drive = "--rpm 360 --step 3ms --directory-delay 20ms"
    files = "-f boot 12ms -f empty 8ms -f font 40ms -f tune 3ms -f game 30ms"
    expect run_command("format full.img {shape} {drive} {files}")
      == CommandResult { stdout: formatted }
    saved = read_file_bytes("full.img")

    timed = """
      Drive      360 rpm, and 3ms to step one track
      Ticks      of 1/9 us: 250000 for a sector, 1500000 for a revolution, 27000 for a step
      Directory  on track 1, and 30ms to search a sector

         File   Delay  Predicted  Simulated  Seconds  Lost
      A  boot    12ms    2858000    2858000    0.318     1
      B  empty    8ms     520000     520000    0.058     0
      C  font    40ms    3360000    3360000    0.373     1
      D  tune     3ms    1027000    1027000    0.114     0
      E  game    30ms    8020000    8020000    0.891     2
         Total          15785000   15785000    1.754     4

      """

    expect run_command("time full.img --directory-delay 30ms") == CommandResult { stdout: timed }
    expect run_command("read full.img empty") == CommandResult {}
    expect run_command("time absent.img -f boot 1ms -f boot 2ms")
      == refused(2, "--file: boot is given twice")

    // The disk's path is refused before the map's.
    expect run_command("format tune --map font -f boot 12ms") == not_a_disk("tune")
    expect read_file("tune") == tune and read_file("font") == icon
    expect run_command("format full.img --force --map ./full.img -f boot 12ms")
      == refused(2, "./full.img: the map would overwrite the disk")
    expect read_file_bytes("full.img") == saved

    expect run_command("read full.img game") == CommandResult { stdout: endless }
    expect run_command("show game")
      == refused(1, "the disk can't be read: it doesn't begin with this program's label")
  })
}

// Files, options and helpers for the tests that run the real main on a simulated computer.
import server/scenarios { CommandResult, read_file_bytes, run_command }
import ./disk { Disk }
import ./main

// Each of these is in the file of the same name.
pub const notes = "hello\n"
pub const digits = "0123456789".repeat(150)
pub const game = "10 PRINT \"HELLO\"\n20 GOTO 10\n"
pub const menu = listing(24)
pub const maze = listing(115)
pub const font = "ABCDEFGHIJKLMNOPQRSTUVWXYZ\n".repeat(5)
pub const icon = "0123456789\n".repeat(12)
const tile = "ABCDEFGHIJKLMNOPQRSTUVWXYZ\n".repeat(42)

fn listing(lines: Size) -> Text {
  List.filled_by(lines, line => "{line + 1}0 PRINT {line + 1}\n").join("")
}

pub fn with_tool(scene: fn()) {
  files: List<(Str, [u8])> = [
    ("empty", ""),
    ("notes", notes),
    ("digits", digits),
    ("game.bas", game),
    ("menu.bas", menu),
    ("maze.bas", maze),
    ("font.bin", font),
    ("icon.bin", icon),
    ("tile.bin", tile),
  ]

  scenarios.run(main.main, autostart: false, files: files, () => scene())
}

pub const tiny = "--tracks 2 --sectors 4 --sector-size 128"
pub const small = "--tracks 4 --sectors 8 --sector-size 128"

pub fn expect_formatted(options: Str) {
  expect run_command("format d.img {options}").exit_code == 0
}

pub fn saved_disk() -> Disk {
  disk.read(read_file_bytes("d.img") else panic("format saves the disk"))
}

pub fn formatted_with(options: Str) -> Disk {
  expect_formatted(options)
  saved_disk()
}

pub fn refused(exit_code: u8, message: Str) -> CommandResult {
  CommandResult { exit_code, stderr: "interleave: {message}\n" }
}

pub fn not_a_disk(path: Str) -> CommandResult {
  refused(1, "{path}: it isn't a disk, so it's only replaced with --force")
}

pub fn not_a_map(path: Str) -> CommandResult {
  refused(1, "{path}: it isn't a map, so it's only replaced with --force")
}

pub const heading = "file,number,track,sector\n"

// The program wrote this image of game.bas before disks had a checksum.
pub const old_image: [u8] = embed "golden/old.img"

// What's printed for game.bas at 45ms on a tiny disk.
pub const game_report = """
  Disk       2 tracks of 4 sectors of 128 bytes, with 2 free for files
  Drive      300 rpm, and 6ms to step one track
  Ticks      of 1us: 50000 for a sector, 200000 for a revolution, 6000 for a step
  Directory  on track 1, and 5ms to search a sector

  A2 is file A's second sector, # the directory, - kept for it, * the label and . free
  Track |  0  1  2  3
      0 |  *  . A1  .
      1 | #1  -  -  -

  Load times in ticks and in seconds, and the seconds that consecutive sectors would take
     File      Bytes  Sectors  Delay  Gap  Offset  Predicted  Simulated  Seconds  Untuned
  A  game.bas     28        1   45ms    1       2     195000     195000    0.195    0.345
     Total        28        1                         195000     195000    0.195    0.345

  """

// What's printed for font.bin at 8ms on a tiny disk.
pub const font_report = """
  Disk       2 tracks of 4 sectors of 128 bytes, with 1 free for files
  Drive      300 rpm, and 6ms to step one track
  Ticks      of 1us: 50000 for a sector, 200000 for a revolution, 6000 for a step
  Directory  on track 1, and 5ms to search a sector

  A2 is file A's second sector, # the directory, - kept for it, * the label and . free
  Track |  0  1  2  3
      0 |  * A2 A1  .
      1 | #1  -  -  -

  Load times in ticks and in seconds, and the seconds that consecutive sectors would take
     File      Bytes  Sectors  Delay  Gap  Offset  Predicted  Simulated  Seconds  Untuned
  A  font.bin    135        2    8ms    1       1     308000     308000    0.308    0.558
     Total       135        2                         308000     308000    0.308    0.558

  """

// What's printed for menu.bas at 25ms on a small disk.
pub const menu_report = """
  Disk       4 tracks of 8 sectors of 128 bytes, with 20 free for files
  Drive      300 rpm, and 6ms to step one track
  Ticks      of 1us: 25000 for a sector, 200000 for a revolution, 6000 for a step
  Directory  on track 2, and 5ms to search a sector

  A2 is file A's second sector, # the directory, - kept for it, * the label and . free
  Track |  0  1  2  3  4  5  6  7
      0 |  *  .  .  .  .  .  .  .
      1 |  .  . A1  . A2  . A3  .
      2 | #1  -  -  -  -  -  -  -
      3 |  .  .  .  .  .  .  .  .

  Load times in ticks and in seconds, and the seconds that consecutive sectors would take
     File      Bytes  Sectors  Delay  Gap  Offset  Predicted  Simulated  Seconds  Untuned
  A  menu.bas    294        3   25ms    1       2     200000     200000    0.200    0.700
     Total       294        3                         200000     200000    0.200    0.700

  """

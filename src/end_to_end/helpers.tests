// What the tests of the whole command share: ways to write its input, and words that it prints.
// `with_case`, which starts the simulated machine that they run on, is in src/main.tests.
import sim
import server/scenarios { CommandResult, run_command, write_file }

pub const signed_p = `{"name": "p"}`
pub const nonnegative_p = `{"name": "p", "nonnegative": true}`
pub const nonnegative_k = `{"name": "k", "nonnegative": true}`

// Returns a case file for f32 values. `more` has any other keys, and `fields` is what goes in the
// list of fields.
pub fn case_of(grid: [Int; 3], more: Str = "", fields: Str = signed_p) -> Text {
  required = "\"grid\": {grid}, \"precision\": \"f32\", \"fields\": [{fields}]"
  if more.is_empty() { "\{{required}}" } else { "\{{required}, {more}}" }
}

// The case to use when any small one will do.
pub const duct = case_of([6, 3, 1], fields: nonnegative_p)

// A harmless cell comes first, and the real outbreak begins at a seam and takes it in.
pub const wreck_case =
  case_of([14, 1, 1], `"seams": [{"name": "block 1/2", "x": 6}]`, nonnegative_k)

pub const wreck = [
  "-.............", "-.....E.......", "-...EEEE......", "EEEEEEEEEEE...", "EEEE..EEEEE..-",
]

// Writes a snapshot from a picture of its rows, which has a character for each value.
pub fn draw(name: Str, picture: Str) {
  var stored = List<u8>()
  for symbol in picture.replace(" ", "").bytes {
    value: F32 = match symbol {
      '.' => 1.0
      'N' => F32.nan()
      'I' => F32.infinity()
      'E' => 1e30
      '-' => -1.0
      else => panic("not a symbol")
    }

    stored.put_le32(value.bits())
  }

  write_file(name, stored)
}

// Draws the snapshots s1, s2 and so on, and returns their names.
pub fn draw_all(pictures: [Str]) -> Text {
  names = List.filled_by(pictures.size, index => "s{index + 1}")
  for index, picture in pictures { draw(names[index], picture) }
  names.join(" ")
}

// Writes a snapshot of one field, which is extreme in the cells at these x, y and z.
pub fn spoil(name: Str, size: [Int; 3], cells: [(Int, Int, Int)]) {
  var picture = List.filled(size[0] * size[1] * size[2], u8('.'))
  for (x, y, z) in cells { picture[(z * size[1] + y) * size[0] + x] = 'E' }
  draw(name, picture.utf8_lossy())
}

// What every cell touches in a grid of one row.
pub const walls = `boundary "y-min", boundary "y-max", boundary "z-min", boundary "z-max"`

// The result of a run that's refused before anything is reported.
pub fn refused(message: Str) -> CommandResult {
  CommandResult { exit_code: 2, stderr: "blowup: {message}\n" }
}

pub const all_skipped = "there's no cell to check, since each is solid, unused or a ghost"

// Runs the command once with `interfere` just before each of its file operations in turn, and then
// once undisturbed. `prepare` comes before every run. Returns the results in that order.
pub fn results_with_interference(
  arguments: Str,
  prepare: fn(),
  interfere: concurrent fn(),
) -> List<CommandResult> {
  var results = List<CommandResult>()
  loop {
    prepare()
    (result, interfered) = sim.pause_at_file_operation(
      results.size + 1,
      1m,
      () => run_command(arguments),
      _ => {
        interfere()
        true
      },
    )
    results.push(result)
    if interfered is none { return results }
  }
}

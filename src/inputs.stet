// Reads the case and the mask, and checks the snapshots' sizes, all before anything is reported.
import cli
import io
import printf
import ./case_file { Case, InvalidCase }
import ./domain { Domain, UnknownCode, is_in_a_box }

// A file that could be read, but doesn't hold what it should.
pub data BadFile { name: Text, problem: Text }

pub fn read_case(file: cli.File) -> Case {
  case_file.parse(io.read(file.path())) catch InvalidCase(e) {
    fail BadFile { name: file.text(), problem: e.message }
  }
}

pub fn open_sized(file: cli.File, expected_bytes: Size) -> io.File {
  claim if succeeds { result.name == file.path().display() }
  claim every contents: List<u8> {
    if succeeds and io.holds(file.path().display(), contents) { contents.size == expected_bytes }
  }

  opened = io.open(file.path())
  if opened.stat().kind is :folder { fail opened.error(:is_folder) }
  size = opened.size()
  if size != expected_bytes {
    problem = "has {size} bytes, but the case calls for {expected_bytes}"
    fail BadFile { name: file.text(), problem }
  }

  opened
}

// Returns the size of a regular file that has too few bytes. It doesn't open the file.
fn size_if_short(file: cli.File, expected_bytes: Size) -> Int? {
  claim never uses files except [io.stat]

  stat = try io.stat(file.path())
  if stat.kind is :file and stat.size < expected_bytes { stat.size } else { none }
}

spec fn has_size(file: cli.File, bytes: Size) -> Bool {
  every contents: List<u8> {
    if io.holds(file.path().display(), contents) { contents.size == bytes }
  }
}

// A file's name as the report and the warning give it.
pub fn printable_name(file: cli.File) -> Text { printf.replace_control_chars(file.text()) }

// A last snapshot that has only `size` bytes.
pub data CutOff { name: Text, size: Int }

// The snapshots to scan, and any that's left out after them.
pub data Series { whole: [cli.File], cut_off: CutOff? = none }

// Sets the last snapshot aside if it's cut off, and refuses any other wrong size.
pub fn check_sizes(snapshots: [cli.File], expected_bytes: Size) -> Series {
  // Only the last of several is left out, and only if it was seen to be a short file of that size.
  claim never uses files except [files.read]
  claim if succeeds {
    result.whole == snapshots[..snapshots.size - Int(result.cut_off is not none)]
  }

  claim if succeeds and result.cut_off is some(cut_off) {
    snapshots.size > 1 and cut_off.size < expected_bytes and any io.stat(path) returned some(stat) {
      path.display() == snapshots[snapshots.size - 1].path().display()
        and stat.kind is :file
        and stat.size == cut_off.size
    }
  }

  // Every snapshot that's kept had the right size.
  claim if succeeds {
    every file in result.whole { has_size(file, expected_bytes) }
  }

  for index, file in snapshots {
    may_be_cut_off = index > 0 and index == snapshots.size - 1
    if may_be_cut_off and size_if_short(file, expected_bytes) is some(size) {
      cut_off = CutOff { name: printable_name(file), size }
      return Series { whole: snapshots[..index], cut_off }
    }

    _ = open_sized(file, expected_bytes)
  }

  Series { whole: snapshots }
}

pub fn read_domain(case: Case, mask: cli.File?) -> Domain {
  // The cells that are skipped are just the ghosts, and those that a box or the mask declares.
  claim never uses files except [files.read]
  claim every codes: List<u8> {
    if succeeds
        and (if mask is some(file) { io.holds(file.path().display(), codes) } else { true }) {
      every cell in 0..case.grid.stored_count() {
        is_masked = mask is not none and codes.get(cell) != 0
        result.skipped.has(cell)
          == (case.grid.is_ghost(cell) or is_masked or is_in_a_box(cell, case.landmarks, case.grid))
      }
    }
  }

  var domain = Domain(case)
  file = mask else return domain
  opened = open_sized(file, case.grid.stored_count())
  codes = opened.read_exact(0, case.grid.stored_count()) else fail opened.error(:changed)
  domain.apply_mask(codes, case.grid) catch UnknownCode(e) {
    fail BadFile { name: file.text(), problem: "byte {e.offset} is {e.code}, and not 0, 1 or 2" }
  }

  domain
}

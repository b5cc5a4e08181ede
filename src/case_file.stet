// Reads the case file, which says what the bare numbers in a snapshot are. README.md has its keys.
import json { Json }
import ./grid { Axis, Grid, Length }
import ./values { Limit, Precision, Rule }

const default_limit = 1e20

// The report prints names as they are, so they can't hold a line break or a terminal's escape.
pub type Name = Text where is_printable(it), "must not be blank or hold control characters"

fn is_printable(text: Str) -> Bool {
  not text.is_blank() and text.chars.all(c => c >= ' ' and not c.is_unsafe_to_print())
}

pub data Field is Json { name: Name, limit: Limit = default_limit, nonnegative: Bool = false }

pub fn Field.rule(self) -> Rule { Rule { limit: @limit, forbids_negative: @nonnegative } }

type Fields = List<Field> where it.size > 0, "must list at least one field"

// The file as it's written, before the checks that involve more than one key.
data Written is Json { grid: [Length; 3], precision: Precision, fields: Fields }

pub type Case {
  pub readonly grid: Grid,
  pub readonly precision: Precision,
  pub readonly fields: List<Field>,
  pub readonly snapshot_bytes: Size,
}

pub data InvalidCase { message: Text }

pub fn parse(text: [u8]) -> Case {
  written = json.decode_strict<Written>(text) catch e { fail InvalidCase { message: "{e}" } }
  snapshot_bytes = written.snapshot_bytes()
    else fail InvalidCase { message: "the grid is too large for any file to hold" }

  var names = Set<Text>()
  for field in written.fields {
    if not names.add(field.name) {
      fail InvalidCase { message: "two fields are named \"{field.name}\"" }
    }
  }

  [x, y, z] = written.grid
  Case {
    grid: Grid { x: Axis { size: x }, y: Axis { size: y }, z: Axis { size: z } },
    precision: written.precision,
    fields: written.fields,
    snapshot_bytes,
  }
}

fn Written.snapshot_bytes(self) -> Size? {
  var total = @fields.size * @precision.bytes
  for length in @grid { total = try total.checked_mul(length) }
  Size.of(total)
}

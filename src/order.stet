// Notices snapshots that seem to be out of order. A shell's `*` puts step_10 before step_9, and
// t_1.5.raw before t_1.raw, and the report would then trace the damage to the wrong place.

const digits = ascii_set("0123456789")

// A step or a time in a name, such as 12, 0.25 or 5e-05. `fraction` has the digits after any point.
data Number { text: [u8], whole: [u8], fraction: [u8], has_exponent: Bool }

// The first pair of two names' numbers that's written differently. `position` says which pair.
data Change { position: Size, from: Number, to: Number }

// Returns the warning to give, if the names seem to be out of order.
pub fn warning(names: [Text]) -> Text? {
  at = try first_step_back(names)
  "{names[at - 1]} is given before {names[at]}. Snapshots are taken in the order given."
}

// Returns the index of the first name whose number is below that of the name before it.
fn first_step_back(names: [Text]) -> Size? {
  series = names.map(name => numbers_in(name))
  steps = step_positions(series)
  for index in 1..series.size {
    change = first_change(series[index - 1], series[index]) else continue
    if change.goes_back(point_separates: steps.has(change.position)) { return index }
  }

  none
}

// A time only ends in a spare 0 if all have as many places, and then either reading will do. So
// case2.10 shows that the point in each name's first number is only a separator, and that case2.9
// is earlier. It says nothing about the names' other numbers.
fn step_positions(series: [List<Number>]) -> Set<Size> {
  var positions = Set<Size>()
  for numbers in series {
    for position, number in numbers {
      if number.has_spare_zero() { positions.add(position) }
    }
  }

  positions
}

fn first_change(earlier: [Number], later: [Number]) -> Change? {
  for position, from in earlier {
    to = try later.get(position)
    if from.text != to.text { return Change { position, from, to } }
  }

  none
}

fn numbers_in(name: [u8]) -> List<Number> {
  var numbers = List<Number>(), rest = name
  while rest.find_in(digits) is some(start) {
    number = leading_number(rest[start..])
    rest = rest[start + number.text.size..]
    numbers.push(number)
  }

  numbers
}

fn leading_number(text: [u8]) -> Number {
  whole = leading_digits(text)
  fraction = leading_digits(text[whole.size..].strip_prefix(".") else "")
  end = whole.size + if fraction.is_empty() { 0 } else { 1 + fraction.size }
  exponent_bytes = exponent_size(text[end..])
  Number { text: text[..end + exponent_bytes], whole, fraction, has_exponent: exponent_bytes > 0 }
}

fn leading_digits(text: [u8]) -> [u8] { text[..text.skip(0, digits)] }

// Returns 0 unless the text starts with an exponent, such as e-05.
fn exponent_size(text: [u8]) -> Size {
  start = match text {
    ['e' | 'E', '+' | '-', ..] => 2
    ['e' | 'E', ..] => 1
    else => return 0
  }

  end = text.skip(start, digits)
  if end > start { end } else { 0 }
}

fn Number.has_spare_zero(self) -> Bool {
  not @has_exponent and @fraction.size > 1 and @fraction.ends_with("0")
}

fn Change.goes_back(self, point_separates: Bool) -> Bool {
  if @from.has_exponent or @to.has_exponent {
    return @from.text.to_float() is some(from) and @to.text.to_float() is some(to) and to < from
  }

  @to.rank(point_separates) < @from.rank(point_separates)
}

// Orders numbers without exponents exactly, however long they are. Of two whole numbers, the one
// with more digits is the larger, while fractions are in the order of their text.
fn Number.rank(self, point_separates: Bool) -> (Size, [u8], Size, [u8]) {
  whole = @whole.trim_start_chars("0")
  if not point_separates { return (whole.size, whole, 0, @fraction.trim_end_chars("0")) }

  step = @fraction.trim_start_chars("0")
  (whole.size, whole, step.size, step)
}

import random

fn counts_down(earlier: Str, later: Str) -> Bool { first_step_back([earlier, later]) == 1 }

test counts_down {
  "step_10.f32", "step_9.f32"                  => true
  "step_19.f32", "step_2.f32"                  => true
  "step_10.raw", "step_1.raw"                  => true
  "step_9.f32", "step_10.f32"                  => false
  "step_009", "step_010"                       => false
  "run1/step_9", "run2/step_1"                 => false
  "step_9", "step_9"                           => false
  "step_9", "final"                            => false
  "0.5/p", "0.25/p"                            => true
  "t_1", "t_1.0"                               => false
  "t_1.0", "t_1"                               => false
  "case2.10", "case2.9"                        => true
  "case2.9", "case2.10"                        => false
  "a/case2.10", "b/case2.9"                    => true
  "v1.2.11", "v1.2.9"                          => true
  "10east", "9east"                            => true
  "1e999", "2e999"                             => false
  "1799354733000000002", "1799354733000000001" => true
}

test "names never count down both ways, or from one to itself" (one: Text, other: Text) {
  expect not (counts_down(one, other) and counts_down(other, one))
  expect not counts_down(one, one)
}

// `time` and `step` give a number's place among these when it's read in each way.
table Sample   | written: Str | time: Int | step: Int | has_spare_zero: Bool {
  whole        | "2"          | 0         | 0         | false
  point_zero   | "2.0"        | 0         | 0         | false
  point_ten    | "2.10"       | 1         | 2         | true
  point_eleven | "2.11"       | 2         | 3         | false
  point_nine   | "2.9"        | 3         | 1         | false
  ten          | "10"         | 4         | 4         | false
}

fn plain_step_back(series: [List<Sample>]) -> Size? {
  for index in 1..series.size {
    (earlier, later) = (series[index - 1], series[index])
    for position in 0..min(earlier.size, later.size) {
      (from, to) = (earlier[position], later[position])
      if from == to { continue }
      is_step = series.any(samples => samples.get(position)?.has_spare_zero == true)
      goes_back = if is_step { to.step < from.step } else { to.time < from.time }
      if goes_back { return index }
      break
    }
  }

  none
}

test "a number is only a step if one in the same position has a spare 0" (seed: u64) {
  var rng = random.new(seed)
  for _ in 0..50 {
    // Neighbors often start with the same numbers, so that a later one decides.
    var samples = List.filled(3, Sample.point_nine), series = List<List<Sample>>()
    for _ in 0..rng.between(2, 5) {
      for edit sample in samples {
        if rng.chance(0.5) { sample = Sample.all[rng.below(Sample.all.size)] }
      }

      series.push(samples.first_items(rng.between(1, 5)))
    }

    names = series.map(numbers => numbers.map(sample => "t_{sample.written}").join("/"))
    expect first_step_back(names) == plain_step_back(series)
  }
}

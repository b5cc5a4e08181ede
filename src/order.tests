fn counts_down(earlier: Str, later: Str) -> Bool { first_step_back([earlier, later]) == 1 }

test counts_down {
  "step_10.f32", "step_9.f32"                  => true
  "step_19.f32", "step_2.f32"                  => true
  "step_10.raw", "step_1.raw"                  => true
  "step_9.f32", "step_10.f32"                  => false
  "step_009", "step_010"                       => false
  "run1/step_9", "run2/step_1"                 => false
  "step_9", "step_9"                           => false
  "step_9", "final"                            => false
  "0.5/p", "0.25/p"                            => true
  "t_1", "t_1.0"                               => false
  "t_1.0", "t_1"                               => false
  "case2.10", "case2.9"                        => true
  "case2.9", "case2.10"                        => false
  "a/case2.10", "b/case2.9"                    => true
  "v1.2.11", "v1.2.9"                          => true
  "10east", "9east"                            => true
  "1e999", "2e999"                             => false
  "1799354733000000002", "1799354733000000001" => true
}

test "names never count down both ways, or from one to itself" (one: Text, other: Text) {
  expect not (counts_down(one, other) and counts_down(other, one))
  expect not counts_down(one, one)
}

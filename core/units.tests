test is_same_tempo {
  1000, 960  => true
  1000, 1040 => true
  1000, 959  => false
  1000, 1041 => false
}

expect value_at([1.0, 3.0, 7.0], 0) == 1.0
expect value_at([1.0, 3.0, 7.0], ticks_per_hop + ticks_per_hop / 4) == 4.0

test peak_offset {
  1.0, 2.0, 1.0, 60 => 0
  0.0, 2.0, 1.0, 60 => 10
  2.0, 2.0, 0.0, 60 => -30
  0.0, 2.0, 3.0, 60 => 30
  1.0, 1.0, 1.0, 60 => 0
}

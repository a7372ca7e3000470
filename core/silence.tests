test is_audible {
  0.001          => true
  -0.001         => true
  0.0009         => false
  0.0            => false
  F32.nan()      => false
  F32.infinity() => false
}

test "silence adds up across blocks, and any sound starts it again" {
  var silence = Silence { needed: 4 }
  silence.hear([0.5, 0.0, 0.0])
  silence.hear([0.0])
  expect not silence.is_sustained()
  silence.hear([0.0])
  expect silence.is_sustained()
  silence.hear([0.0, -0.5, 0.0])
  expect not silence.is_sustained()
}

import ./sketch { sketch }

test "a strong twin isn't taken for a weak one" {
  weak = sketch("C*.P")
  expect fingerprint(World { ..weak, castor: Twin { ..weak.castor, is_strong: true } })
    != fingerprint(weak)
  expect fingerprint(World { ..weak, pollux: Twin { ..weak.pollux, is_strong: true } })
    != fingerprint(weak)
}

test "the twins' ages matter only by their gap" {
  expect fingerprint(sketch("CP", ages: (3, 1))) == fingerprint(sketch("CP", ages: (9, 7)))
  expect fingerprint(sketch("CP", ages: (3, 1))) != fingerprint(sketch("CP", ages: (1, 3)))
}

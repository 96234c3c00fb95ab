import ./samples { Sample }

test "each sample fits in a short link, and comes out the same" {
  for sample in Sample.all {
    code = encode(sample.garden())
    expect code.size < 1500 and decode(code) == sample.garden()
  }
}

test "a link that's been cut short is refused" {
  code = encode(samples.first_light())
  for length in 0..code.size { expect decode(code.first_bytes(length)) is none }
}

test "any garden comes out of its link the same" (garden: Garden) {
  expect decode(encode(garden)) == garden
}

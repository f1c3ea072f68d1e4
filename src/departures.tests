test "just the last 10,000 are remembered, in little more room than they need" {
  var departures = Departures.new()
  for index in 0..25_000 {
    departures.add("c{index}")
    expect departures.has("c{index - 9999}") == (index >= 9999)
    expect not departures.has("c{index - 10_000}")
  }

  for index in 0..25_000 { expect departures.has("c{index}") == (index >= 15_000) }
  expect departures.buckets.sum(bucket => bucket.size) < 11_000
}

test "a barcode that was forgotten, and leaves again, is remembered for as long as any other" {
  var departures = Departures.new()
  for index in 0..3 * 10_001 {
    id = Name("c{index % 10_001}")
    expect not departures.has(id)
    departures.add(id)
    expect not departures.is_thrown_out(id)
    departures.throw_out(id)
    expect departures.is_thrown_out(id)
    expect departures.has("c{(index + 2) % 10_001}") == (index >= 9999)
  }
}

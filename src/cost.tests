// The cost of stretching values of this kind from 100 to each of these numbers.
fn moves(kind: Kind, numbers: [Whole]) -> Cost {
  var total = Cost.zero()
  for number in numbers {
    total = total.plus(of_whole(kind, leeway.read_whole("100"), number))
  }

  total
}

fn ties(a: Cost, b: Cost) -> Bool { not a.is_below(b) and not b.is_below(a) }

test "a size is from the range's nearer end, and halving equals doubling" {
  expect ties(moves(:speed, [50]), moves(:speed, [200]))
  expect moves(:speed, [150]).is_below(moves(:speed, [60]))
  expect ties(of_whole(:speed, leeway.read_whole("10 ~ 2"), each(4, 24)), moves(:speed, [200]))
  expect ties(of_rate(:speed, leeway.read("2 ~ 25%"), each(3, 20), 4), moves(:speed, [200]))
  expect ties(of_rate(:speed, leeway.read("2 ~ 25%"), each(6, 10), 4), Cost.zero())
}

test "the walk counts first, then the changes, their sizes, and what isn't a speed" {
  expect moves(:artwork, [900, 900]).is_below(moves(:walk, [101]))
  expect moves(:artwork, [900]).is_below(moves(:speed, [101, 101]))
  expect moves(:artwork, [150, 150]).is_below(moves(:speed, [101, 151]))
  expect moves(:artwork, [110, 150, 120]).is_below(moves(:speed, [121, 101, 150]))
  expect moves(:speed, [150]).is_below(moves(:artwork, [150]))
}

test "sizes are exact, even where their products outgrow an i128" {
  range = leeway.read("500000.000001 ~ 0.000001")
  far = of_rate(:speed, range, 999_999_999_999, 1_000_000)
  expect of_rate(:speed, range, 999_999_999_998, 1_000_000).is_below(far)
  expect ties(far, far)
}

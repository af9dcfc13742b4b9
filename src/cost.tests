// The cost of stretching values of this kind from 100 to each of these numbers.
fn moves(kind: Kind, numbers: [Whole]) -> Cost {
  var total = Cost.zero()
  for number in numbers {
    total = total.plus(of_whole(kind, leeway.read_whole("100"), number))
  }

  total
}

fn ties(a: Cost, b: Cost) -> Bool { not a.is_below(b) and not b.is_below(a) }

test "a size is from the range's nearer end, and halving equals doubling" {
  expect ties(moves(:speed, [50]), moves(:speed, [200]))
  expect moves(:speed, [150]).is_below(moves(:speed, [60]))
  expect ties(of_whole(:speed, leeway.read_whole("10 ~ 2"), each(4, 24)), moves(:speed, [200]))
  expect ties(of_rate(:speed, leeway.read("2 ~ 25%"), each(3, 20), 4), moves(:speed, [200]))
  expect ties(of_rate(:speed, leeway.read("2 ~ 25%"), each(6, 10), 4), Cost.zero())
}

test "the walk counts first, then the changes, their sizes, and what isn't a speed" {
  expect moves(:artwork, [900, 900]).is_below(moves(:walk, [101]))
  expect moves(:artwork, [900]).is_below(moves(:speed, [101, 101]))
  expect moves(:artwork, [150, 150]).is_below(moves(:speed, [101, 151]))
  expect moves(:artwork, [110, 150, 120]).is_below(moves(:speed, [121, 101, 150]))
  expect moves(:speed, [150]).is_below(moves(:artwork, [150]))
}

test "sizes are exact, even where their products outgrow an i128" {
  range = leeway.read("500000.000001 ~ 0.000001")
  far = of_rate(:speed, range, 999_999_999_999, 1_000_000)
  expect of_rate(:speed, range, 999_999_999_998, 1_000_000).is_below(far)
  expect ties(far, far)
}

test "blurring keeps the order of two costs, or ties them" {
  marks: List<Ratio> = [Ratio { larger: 2, smaller: 1 }, Ratio { larger: 3, smaller: 2 }]
  expect ties(moves(:speed, [150, 149]).blurred(marks), moves(:artwork, [150, 101]).blurred(marks))
  expect ties(moves(:speed, [900]).blurred([]), moves(:artwork, [101]).blurred([]))
  expect moves(:speed, [200, 149]).blurred(marks).is_below(moves(:speed, [50, 150]).blurred(marks))
  expect moves(:speed, [900]).blurred([]).is_below(moves(:speed, [101, 101]).blurred([]))
  expect moves(:speed, [150]).blurred(marks).is_below(moves(:artwork, [150]).blurred(marks))
  expect moves(:speed, [200, 120, 150, 110]).largest_below(marks)
    == Ratio { larger: 120, smaller: 100 }
}

// The second range's products outgrow an i128.
test "a reach ends at the last total whose change is no larger" (count: Whole, total: Whole) {
  range = leeway.read(each("2 ~ 25%", "500000.000001 ~ 0.000001"))
  price = of_rate(:speed, range, total, count)
  size = price.largest_below([]) else unchanged
  (least, most) = reach(range, count, size)
  expect least.total <= total <= most.total
  for (end, beyond) in [(least, least.total - 1), (most, most.total + 1)] {
    at_end = of_rate(:speed, range, Int.of(end.total) else continue, count)
    if beyond > 0 {
      expect price.is_below(of_rate(:speed, range, Int(beyond), count))
    }

    if size != unchanged {
      expect not price.is_below(at_end) and end.is_exact == ties(at_end, price)
    }
  }
}

// A panic keeps every claim, so these show that the library's answers pass the checks.

// Three steps, and a fourth id that isn't one.
const names: List<Text> = ["a", "b", "c", "d"]

test "every graph of three steps gets an order or a circle" {
  var sorted = 0
  for bits in 0..1 << 12 {
    var links = Links()
    for from in 0..3 {
      links[names[from]] = []
      for to in 0..4 {
        if (bits >> (4 * from + to)) % 2 == 1 { links[names[from]].push(names[to]) }
      }
    }

    if sort(links) is :sorted(_) { sorted += 1 }
  }

  // There are 25 graphs without a circle on three nodes, and each node may also point at "d".
  expect sorted == 25 * 8
}

test "no steps are already in order" { expect sort(Links()) == :sorted([]) }

import ./bufcheck { Checker }

const expected_text: [u8] = embed "golden/reports.txt"

test "each problem has its own words, which name the operation that was missing" {
  var checker = Checker.new(0, 0x100)
  tx = checker.add_buffer("tx", 0x00, 0x40)
  rx = checker.add_buffer("rx", 0x40, 0x20)
  checker.store(0x00, 0x40)
  checker.start_read("nic", tx)
  checker.store(0x08, 4)
  checker.finish("nic", tx)
  checker.invalidate(0x00, 0x40)
  checker.load(0x00, 4)
  checker.flush(0x00, 0x48)

  checker.store(0x40, 4)
  checker.flush(0x60, 4)
  checker.start_read("disk", rx)
  checker.finish("disk", rx)
  checker.store(0x60, 4)
  checker.start_write("disk", rx)
  checker.load(0x5c, 8)
  checker.store(0x60, 4)
  checker.finish("disk", rx)
  checker.load(0x40, 4)
  checker.store(0x60, 4)

  checker.store(0x00, 4)
  checker.load(0x00, 8)

  reports = checker.take_reports()
  expect Problem.all.all(problem => reports.any(each => each.problem == problem))
  expect reports.map(each => "{each}\n").join("") == expected_text.utf8_lossy()
  for each in reports {
    words = match each.problem.missing {
      some(:flush) => "flush"
      some(:invalidate) => "an invalidation"
      some(:wait) => "a wait"
      none => continue
    }

    expect "{each}".cut_text("Missing: ").1 is some(advice) and advice.contains(words)
  }
}

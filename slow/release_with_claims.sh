#!/bin/sh
# Releases a simulator that has a claim about its calls of the package. Its release then proves the
# package's claims again, with no saved proofs. Run this from the package's folder.
set -eu
. test/helpers/new_app.sh

cat > src/main.stet <<'END'
import drivers/bufcheck { Checker }

type Simulator { checker: Checker, sent: Int = 0 }

fn Simulator.send(edit self) {
  claim if succeeds { @sent == old @sent + 1 }

  tx = @checker.add_buffer("tx", 0x1000, 256)
  @checker.store(0x1000, 256)
  @checker.flush(0x1000, 64)
  @checker.start_read("nic", tx)
  @checker.finish("nic", tx)
  @sent += 1
}

fn main() {
  var simulator = Simulator { checker: Checker.new(0, 1 << 20) }
  simulator.send()
  for report in simulator.checker.take_reports() { Console.print("{report}") }
}
END
stet release --fresh

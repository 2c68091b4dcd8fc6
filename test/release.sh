#!/bin/sh
# Releases README.md's first example from a project of its own, as a user would.
set -eu
. test/helpers/new_app.sh

# Prints README.md's first block in this language.
first_block() {
  awk -v fence="\`\`\`$1" 'inside && /^```/ { exit } inside; $0 == fence { inside = 1 }' \
    "$package/README.md"
}

first_block stet > src/main.stet
stet release
test "$(out/main)" = "$(first_block text)"

# The same goes for a program that makes every call.
cat > src/main.stet <<'END'
import drivers/bufcheck { Checker }

fn main() {
  var checker = Checker.new(0, 4096, 32)
  pool = checker.add_buffer("pool", 0, 256)
  checker.store(0, 8)
  checker.flush(0, 8)
  checker.invalidate(0, 8)
  checker.load(0, 8)
  checker.start_read("nic", pool)
  checker.start_write("nic", pool)
  checker.start_update("nic", pool)
  checker.start_read_part("disk", pool, 0, 8)
  checker.start_write_part("disk", pool, 8, 8)
  checker.start_update_part("disk", pool, 16, 8)
  checker.finish("nic", pool)
  checker.finish_part("disk", pool, 8, 4)
  checker.remove_buffer(pool) catch refusal { Console.print("{refusal}") }
  Console.print("{checker.masked_lines()} lines, {checker.reports().size} reports")
  for report in checker.take_reports() { Console.print("{report}") }
}
END
stet release
out/main

# A proof that passes here may run out of search in another program, so a caller's release mustn't
# depend on any. It does if a function that has a `proved require` is `pub`, and not `internal`.
stet prove -v > "$work/proofs.txt"
if grep '^deps/' "$work/proofs.txt"; then
  echo "a program that only calls the package has to prove the claims above"
  exit 1
fi

#!/bin/sh
# Runs the code in README.md, as a program that has copied it would.
set -eu

folder=tmp/readme
mkdir -p $folder
trap 'rm -rf $folder' EXIT

# Prints the example under this heading, with the imports that it needs inside the package.
example() {
  sed -n "/^## $1/,/^\`\`\`\$/p" README.md | sed -e '1,/^```stet/d' -e '$d' \
    -e 's|alley/lanelog/|../../|' -e 's|alley/lanelog|../../lanelog|'
}

# Runs the program on standard input, which has to succeed and print just this.
expect_output() {
  cat > $folder/main.stet
  output=$(stet run $folder/main.stet)
  [ "$output" = "$1" ] || { echo "expected '$1', but got '$output'"; exit 1; }
}

# Runs these statements, with an example's functions, on a thread of their own. The log's one record
# is empty, so the example panics as it takes the first byte. A lane then appends.
expect_panic_is_contained() {
  expect_output 1 <<END
import cores
$(example "$1" | sed '/^fn main/,$d')

fn main() {
  with Platter = SimulatedDisk.new([]), Storage = Drive { flush_time: 1ms } {
    with Wal = lanelog.open(_ => {}) {
      _ = lanelog.append([])
      cores.each(2, thread => if thread == 1 { $2 })
      Console.print("{lanelog.append("X")}")
    }
  }
}
END
}

example 'Appending and recovering' | expect_output '40 rolls came back
the next is number 40'

example 'Checkpoints' | expect_output 'the summary stands for 2 rolls
18 pins, from 2 + 1 rolls'
expect_panic_is_contained 'Checkpoints' 'take_checkpoint()'

example 'Catching up' | expect_output '7 pins from 1 rolls
18 pins from 3 rolls'
expect_panic_is_contained 'Catching up' 'var screen = Screen {}; screen.catch_up()'

#!/bin/sh
# Adds the package to a new project, as a user would, and releases two programs: the example in
# README.md, and one that makes every call, through a device of its own.
#
# A release proves again whichever of the package's claims the program relies on. That can fail
# there even though `stet prove` passes here.
set -eu

package=$PWD
project=$(mktemp -d)
trap 'rm -rf "$project"' EXIT

cd "$project"
stet new . tool empty
stet add "$package" local/thinfs

# Releases the program that's on standard input, and checks what it prints.
expect_prints() {
  cat > src/main.stet
  stet release
  test "$(out/main)" = "$1"
}

# Prints the block of README.md that's marked with this language.
readme_block() {
  sed -n '/^```'"$1"'$/,/^```$/p' "$package/README.md" | grep -v '^```'
}

readme_block stet | expect_prints "$(readme_block text)"

expect_prints "a 6 replay 1" <<'END'
import local/thinfs { FileSystem }
import local/thinfs/device { Device, DeviceError, Geometry }
import local/thinfs/sim_disk { SimDisk }

type Counter { writes: Int = 0 }

Counter is Device {
  forward geometry, discard_cost, io_cost, now, is_billed, read, flush
  forward discard, discards_in_flight, wait_for_discard

  fn write(edit self, first: Int, bytes: [u8]) fails DeviceError {
    @writes += 1
    Device.write(first, bytes)
  }
}

fn use_every_call() {
  var first = FileSystem.format()
  first.create("a")
  first.append("a", "replay, and then nothing")
  first.shorten("a", 6)
  first.sync()

  var fs = FileSystem.mount()
  found = "{fs.names().join(",")} {fs.size_of("a") else 0} {fs.read("a").utf8_lossy()}"
  fs.remove("a")
  fs.between_matches(20s)
  fs.trim()
  fs.pack()
  Console.print("{found} {fs.usage().used_regions}")
}

fn main() {
  var disk = SimDisk.new(Geometry { region_count: 256 }), counter = Counter {}
  with Device = edit disk {
    with Device = edit counter { use_every_call() }
  }
}
END

type Offset = Int where 0 <= it < 12
type Length = Int where 1 <= it <= 5
type Step = allocate(Length) | occupy(Offset, Length) | free(Offset, Length)

const whole = Extent { first: 12, end: 24 }

fn run_at(offset: Offset, length: Length) -> Extent {
  Extent { first: 12 + offset, end: min(12 + offset + length, 24) }
}

test "it agrees with a flag for each block" (steps: List<Step>) {
  var blocks = Blocks.all_free(whole), is_live = [false; 24]
  for step in steps {
    match step {
      :allocate(wanted) => if not blocks.is_full() {
        run = blocks.allocate(wanted)
        expect 1 <= run.size() <= wanted and not is_live[run.first..run.end].has(true)
        is_live[run.first..run.end].fill(true)
      }
      :occupy(offset, length) => {
        run = run_at(offset, length)
        was_free = not is_live[run.first..run.end].has(true)
        expect blocks.occupy(run) == was_free
        if was_free { is_live[run.first..run.end].fill(true) }
      }
      :free(offset, length) => {
        run = run_at(offset, length)
        if not is_live[run.first..run.end].has(false) {
          blocks.free(run)
          is_live[run.first..run.end].fill(false)
        }
      }
    }

    expect blocks.live == is_live.count(flag => flag)
    expect blocks.is_empty() == (blocks.live == 0) and blocks.is_full() == (blocks.live == 12)
    for block in 12..24 {
      expect is_live[block] != blocks.holes.any(hole => hole.first <= block < hole.end)
    }
  }
}

test "freed runs join up, in whatever order they're freed" {
  var blocks = Blocks.all_free(whole)
  var runs = List.filled_by(4, _ => blocks.allocate(3))
  expect blocks.is_full()
  while not runs.is_empty() {
    expect not blocks.is_empty()
    blocks.free(runs.remove(each(0..4) % runs.size))
  }

  expect blocks.is_empty()
}

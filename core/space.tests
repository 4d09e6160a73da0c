import ../tests/helpers { extent }

const shape = Geometry { block_size: 64, region_blocks: 4, region_count: 5 }

test "the fullest region is filled first, then an idle one, and then a released one" {
  var space = Space.new(shape, index => index == 3)
  expect space.occupy(extent(4, 5)) and space.occupy(extent(8, 11))
  runs = List.filled_by(6, _ => space.allocate(9))
  expect runs == [extent(11, 12), extent(5, 8), extent(12, 16), extent(0, 4), extent(16, 20), none]
}

test "a region isn't used between the start and the end of its discard" {
  var space = Space.new(shape, _ => true)
  for index in 0..5 { space.start_discard(index) }
  expect space.allocate(1) is none and not space.occupy(extent(0, 1))
  space.finish_discard(2)
  expect space.allocate(1) == extent(8, 9)
}

test "an extent may cross regions, but not overlap another or leave the disk" {
  var space = Space.new(shape, _ => false)
  expect space.occupy(extent(3, 13)) and space.used_regions == 4
  space.free(extent(3, 9))
  expect space.idle_regions() == [0, 1] and space.live_blocks == 4
  expect not space.occupy(each(extent(5, 10), extent(19, 21), extent(-1, 1), extent(2, 2)))
}

test "retired blocks stay live, but don't draw new ones to their region" {
  var space = Space.new(shape, _ => false)
  expect space.occupy(extent(1, 5))
  space.retire(extent(1, 4))
  expect space.allocate(1) == extent(5, 6) and space.live_blocks == 5
  space.free_retired()
  expect space.idle_regions() == [0] and space.live_blocks == 2
}

type Wanted = Int where 1 <= it <= 6

type Step =
  | allocate(Wanted)
  | free(u8)
  | retire(u8)
  | free_retired
  | start_discard(u8)
  | finish_discard(u8)

// The plain version has a flag for each block, and searches every region for each choice.
type Plain {
  is_live: [Bool; 20] = [false; 20],
  is_retired: [Bool; 20] = [false; 20],
  states: [State; 5] = [State.released; 5],
}

fn Plain.live_in(self, index: Int) -> Int { @is_live[4 * index..4 * index + 4].count(flag => flag) }

fn Plain.staying_in(self, index: Int) -> Int {
  @live_in(index) - @is_retired[4 * index..4 * index + 4].count(flag => flag)
}

fn Plain.idle(self) -> List<Int> {
  [0, 1, 2, 3, 4].filter(index => @states[index] == :billed and @live_in(index) == 0)
}

fn Plain.choice(self) -> Int? {
  for staying in [3, 2, 1, 0] {
    for index in 0..5 {
      if 0 < @live_in(index) < 4 and @staying_in(index) == staying { return index }
    }
  }

  @idle().first() else @states.find(:released)
}

// Fills the regions in turn, until it comes to one that's released or has only retired blocks.
fn Plain.paid_for_blocks(self) -> Int {
  var later = copy self, blocks = 0
  while later.choice() is some(index) and @states[index] == :billed {
    if @live_in(index) > 0 and @staying_in(index) == 0 { break }
    blocks += 4 - @live_in(index)
    later.is_live[4 * index..4 * index + 4].fill(true)
  }

  blocks
}

test "it agrees with the plain version" (steps: List<Step>) {
  var space = Space.new(shape, _ => false), plain = Plain {}, held = List<Extent>()
  for step in steps {
    match step {
      :allocate(wanted) => {
        found = space.allocate(wanted)
        expect found.map(run => run.first / 4) == plain.choice()
        run = found else continue
        expect 1 <= run.size() <= wanted and not plain.is_live[run.first..run.end].has(true)
        plain.is_live[run.first..run.end].fill(true)
        plain.states[run.first / 4] = :billed
        held.push(run)
      }
      :free(pick) => if not held.is_empty() {
        run = held.remove(Int(pick) % held.size)
        space.free(run)
        plain.is_live[run.first..run.end].fill(false)
      }
      :retire(pick) => if not held.is_empty() {
        run = held.remove(Int(pick) % held.size)
        space.retire(run)
        plain.is_retired[run.first..run.end].fill(true)
      }
      :free_retired => {
        space.free_retired()
        for block in 0..20 {
          if replace(edit plain.is_retired[block], false) { plain.is_live[block] = false }
        }
      }
      :start_discard(pick) => if plain.idle().get(pick % 2) is some(index) {
        space.start_discard(index)
        plain.states[index] = :discarding
      }
      :finish_discard(pick) => if plain.states[pick % 5] == :discarding {
        space.finish_discard(pick % 5)
        plain.states[pick % 5] = :released
      }
    }

    expect space.idle_regions() == plain.idle()
    expect space.paid_for_blocks() == plain.paid_for_blocks()
    expect space.free_blocks() == plain.is_live.count(flag => not flag)
    expect space.used_regions == [0, 1, 2, 3, 4].count(index => plain.live_in(index) > 0)
  }
}

test "blocks that are set aside still draw new ones to their region, until they're freed" {
  var space = Space.new(shape, _ => false)
  expect space.occupy(extent(0, 2)) and space.occupy(extent(4, 7))
  space.set_aside(extent(5, 7))
  expect space.allocate(1) == extent(7, 8)
  space.free_retired()
  expect space.live_blocks == 4 and space.allocate(1) == extent(2, 3)
}

test "a region that's being emptied comes after one that has only retired blocks" {
  var space = Space.new(shape, _ => false)
  expect space.occupy(extent(0, 3)) and space.occupy(extent(4, 5))
  space.retire(extent(4, 5))
  space.set_emptying([0], true)
  expect space.allocate(9) == extent(5, 8) and space.allocate(9) == extent(3, 4)
}

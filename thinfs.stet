// A file system for thinly provisioned disks, which gives freed space back.
//
// Call it inside `with Device = …`, and always with the device that it was made on.

pub module

import ./core/file { File }
import ./core/volume { Volume }
import ./device { Device, DeviceError }

pub type Problem = exists(Text) | missing(Text) | full

Problem is Shown {
  fn text(self) -> Text {
    match self {
      :exists(name) => "there's already a file named {name}"
      :missing(name) => "there's no file named {name}"
      :full => "the disk is full"
    }
  }
}

// A copy would hand out the same blocks a second time, so there can't be one.
pub unique type FileSystem { volume: Volume, files: Map<Text, File> = Map() }

// Starts an empty file system. Whatever the device held is lost.
pub fn FileSystem.format() -> FileSystem fails DeviceError uses device.Device {
  FileSystem { volume: Volume.open() }
}

// In sorted order.
pub fn FileSystem.names(self) -> List<Text> { @files.keys().sorted() }

// Returns none if there's no such file.
pub fn FileSystem.size_of(self, name: Str) -> Int? { @files.get(name)?.size }

// Makes an empty file.
pub fn FileSystem.create(edit self, name: Str) fails Problem {
  if @files.has(name) { fail :exists(name) }
  @files[name] = File.new()
}

// Adds all of the bytes to the end of a file, or else none of them.
pub fn FileSystem.append(edit self, name: Str, bytes: [u8]) fails Problem | DeviceError
    uses device.Device {
  edit file = @files.get(name) else fail Problem.missing(name)
  if file.blocks_to_add(bytes.size, @volume.space.shape.block_size) > @volume.space.free_blocks() {
    fail Problem.full
  }

  file.append(edit @volume, bytes)
}

// Returns `count` bytes from `offset` on, or fewer if the file ends first.
pub fn FileSystem.read(self, name: Str, offset: Size = 0, count: Size? = none) -> List<u8>
    fails Problem | DeviceError uses device.Device {
  file = @files.get(name) else fail Problem.missing(name)
  from = min(offset, file.size)
  to = min(from + (count else file.size), file.size)
  file.read(from, to, @volume.space.shape.block_size)
}

// Removes a file. This sends no discard, so the regions that it empties are still billed.
pub fn FileSystem.remove(edit self, name: Str) fails Problem {
  file = @files.swap_remove(name) else fail :missing(name)
  for piece in file.pieces { @volume.space.free(piece.extent) }
}

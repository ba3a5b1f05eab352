// A list of names, stored end to end, each after its length in bytes as a varint.

import leb128

// Only the start of each group is remembered, and a lookup steps over the names before it in there.
const group_size = 8

pub type Names {
  pub readonly bytes: List<u8> = [],
  group_starts: List<Size> = [],
  pub readonly size: Size = 0,
}

pub fn Names.new() -> Names { Names {} }

pub fn Names.push(edit self, name: Str) {
  if @size % group_size == 0 { @group_starts.push(@bytes.size) }
  leb128.put(edit @bytes, u64(name.size))
  @bytes.extend(name)
  @size += 1
}

pub fn Names.bytes_at(self, position: Size) -> [u8] {
  require position < @size

  var at: Int = @group_starts[position / group_size]
  for _ in 0..position % group_size {
    length = @read_length(edit at)
    at += length
  }

  length = @read_length(edit at)
  @bytes[at..at + length]
}

pub fn Names.at(self, position: Size) -> Str {
  require position < @size

  @bytes_at(position).utf8() else panic("every name is checked as it's added")
}

// Starts fetching a name. That has to wait for its group's start, which can be fetched earlier.
pub inline fn Names.prefetch(self, position: Size) {
  require position < @size

  start = @group_starts[position / group_size]
  @bytes.prefetch(start)
  @bytes.prefetch(start + 64)
}

pub inline fn Names.prefetch_start(self, position: Size) {
  @group_starts.prefetch(position / group_size)
}

inline fn Names.read_length(self, edit at: Int) -> Int {
  Int(leb128.read(@bytes, edit at) else panic("every name has a length"))
}

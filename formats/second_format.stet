// Writes and reads today's format. These are its contents, inside the frame (see frame.stet):
//
//   NPT2, a flat table  its map, and then its trees
//   NPG2, a globe       its steps in a degree as a varint, and then its trees
//
// The trees are laid out by core/tiers.stet, core/tree.stet and core/leaf.stet.

import cursor
import leb128
import ../core/jobs
import ../core/tiers { Tiers }
import ../placetable { Globe, LoadError, PlaceTable, StepsPerDegree }
import ./frame

pub const flat_signature = "NPT2"

// A globe has its own, so that a version from before globes refuses it.
pub const globe_signature = "NPG2"

pub fn write(table: PlaceTable) -> List<u8> {
  claim result.starts_with(if table.globe is none { flat_signature } else { globe_signature })

  var out = List<u8>()
  if table.globe is some(globe) {
    out.extend(globe_signature)
    leb128.put(edit out, u64(globe.steps_per_degree))
  } else {
    out.extend(flat_signature)
    frame.put_extent(edit out, table.extent)
  }

  table.tiers.write(edit out)
  frame.put_checksum(edit out)
  out
}

pub fn read(bytes: [u8]) -> PlaceTable fails LoadError {
  claim never panics
  claim if succeeds { frame.has_checksum(bytes) }
  claim if succeeds {
    (result.globe is not none) == bytes.starts_with(globe_signature)
  }

  is_globe = bytes.starts_with(globe_signature)
  if not (is_globe or bytes.starts_with(flat_signature)) { fail :not_a_table }
  contents = frame.contents(bytes)

  // Reading is safe on any bytes, so it needn't wait for the checksum.
  (is_intact, table) = jobs.both(
    bytes.size,
    () => frame.has_checksum(bytes),
    () => {
      (if is_globe { read_globe(contents) } else { read_flat(contents) }) catch cursor.Error(_) {
        none
      }
    },
  )

  if not is_intact { fail :wrong_checksum }
  table else fail :malformed
}

fn read_flat(contents: [u8]) -> PlaceTable? {
  var input = cursor.new(contents)
  extent = try frame.read_extent(edit input)
  PlaceTable.flat(extent, try Tiers.read(input.rest, extent.surface().size))
}

fn read_globe(contents: [u8]) -> PlaceTable? {
  var input = cursor.new(contents)
  globe = Globe { steps_per_degree: try StepsPerDegree.of(input.varint_size()) }
  PlaceTable.round(globe, try Tiers.read(input.rest, globe.surface().size))
}

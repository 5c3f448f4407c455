// The packed data, as a list of pieces of the assets, so that it needn't be in memory beside them.

// The piece begins at `source` in the assets' bytes, and where the last one ends in the data.
type Piece { source: u32, end: u32 }

pub type PackedData { assets: [u8], pieces: List<Piece> }

pub fn PackedData.new(assets: [u8], capacity: Size) -> PackedData {
  var pieces = List<Piece>()
  pieces.reserve_exact(capacity)
  PackedData { assets, pieces }
}

pub inline fn PackedData.size(self) -> u32 { @pieces.last()?.end else 0 }

pub inline fn PackedData.add(edit self, source: u32, size: u32) {
  @pieces.push(Piece { source, end: @size() + size })
}

const prefetch_distance = 8

// Visits the data from `from` up to `to`, a piece at a time.
inline fn PackedData.each_part(self, from: Int, to: Int, visit: fn([u8])) {
  var at = from, index = @pieces.partition_point(piece => piece.end <= from)
  while at < to {
    piece = @pieces[index]
    if to > piece.end and @pieces.get(index + prefetch_distance) is some(ahead) {
      @assets.prefetch(ahead.source)
    }

    start = if index == 0 { 0 } else { Int(@pieces[index - 1].end) }
    end = min(to, piece.end)
    visit(@assets[piece.source + (at - start)..][..end - at])
    at = end
    index += 1
  }
}

pub fn PackedData.bytes(self, from: Int, to: Int) -> List<u8> {
  var bytes = List<u8>()
  bytes.reserve_exact(to - from)
  @each_part(from, to, part => bytes.extend(part))
  bytes
}

// Whether the data has these bytes at `start`.
pub fn PackedData.has_at(self, start: u32, bytes: [u8]) -> Bool {
  if start + bytes.size > @size() { return false }
  var matched = 0, is_same = true
  @each_part(start, start + bytes.size, part => {
    is_same = is_same and part == bytes[matched..][..part.size]
    matched += part.size
  })

  is_same
}

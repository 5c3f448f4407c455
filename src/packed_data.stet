// The packed data, as a list of pieces of the assets, so that it needn't be in memory beside them.

// The piece begins at `source` in the assets' bytes, and where the last one ends in the data.
type Piece { source: u32, end: u32 }

pub type PackedData {
  pub readonly assets: [u8],
  pieces: List<Piece>,
  pub readonly joined: ProofOnly<List<u8>> = proof_only([]),  // The pieces, end to end.
}
  claim @joined.size == start_of(@pieces, @pieces.size)
  claim every j in 0..@pieces.size {
    @pieces[j].end <= @joined.size and every i in 0..j { @pieces[i].end <= @pieces[j].end }
  }
  claim every i in 0..@pieces.size {
    appears_at(@assets, @joined[start_of(@pieces, i)..@pieces[i].end], @pieces[i].source)
  }

spec fn start_of(pieces: [Piece], index: Int) -> Int {
  require 0 <= index <= pieces.size

  if index == 0 { 0 } else { pieces[index - 1].end }
}

pub fn PackedData.new(assets: [u8], capacity: Size) -> PackedData {
  claim result.assets == assets and result.joined.size == 0

  var pieces = List<Piece>()
  pieces.reserve_exact(capacity)
  PackedData { assets, pieces }
}

pub inline fn PackedData.size(self) -> u32 {
  claim result == @joined.size

  @pieces.last()?.end else 0
}

pub inline fn PackedData.add(edit self, source: u32, size: u32) {
  proved require source + size <= @assets.size

  claim @assets == old @assets and @joined == old @joined + @assets[source..source + size]

  @pieces.push(Piece { source, end: @size() + size })
  @joined = proof_only(@joined + @assets[source..source + size])
}

const prefetch_distance = 8

// A place in the data, and the piece that it's in.
type Place { at: Int, piece: Int }

spec fn PackedData.has_place(self, place: Place) -> Bool {
  0 <= place.piece <= @pieces.size
    and start_of(@pieces, place.piece) <= place.at
    and (place.piece == @pieces.size or place.at <= @pieces[place.piece].end)
}

inline fn PackedData.place(self, at: Int) -> Place {
  claim result.at == at and if at >= 0 { @has_place(result) }

  Place { at, piece: @pieces.partition_point(piece => piece.end <= at) }
}

// Returns the rest of the place's piece, as far as `to`, and moves past it.
inline fn PackedData.next_part(self, edit place: Place, to: Int) -> [u8] {
  from self
  proved require @has_place(place) and place.at < to <= @joined.size

  claim old place.at <= place.at <= to and result == @joined[old place.at..place.at]
  claim place.at == to or @has_place(place)

  (at, index) = (copy place.at, copy place.piece)
  piece = @pieces[index]
  if to > piece.end and @pieces.get(index + prefetch_distance) is some(ahead) {
    @assets.prefetch(ahead.source)
  }

  start = if index == 0 { 0 } else { Int(@pieces[index - 1].end) }
  place = Place { at: min(to, piece.end), piece: index + 1 }
  @assets[piece.source + (at - start)..][..place.at - at]
}

pub fn PackedData.bytes(self, from: Int, to: Int) -> List<u8> {
  require 0 <= from <= to <= @size()

  claim result == @joined[from..to]

  var bytes = List<u8>(), place = @place(from)
  bytes.reserve_exact(to - from)
  while place.at < to {
    invariant from <= place.at <= to and (place.at == to or @has_place(place))

    bytes.extend(@next_part(edit place, to))
  }

  bytes
}

// Whether the data has these bytes at `start`.
pub fn PackedData.has_at(self, start: u32, bytes: [u8]) -> Bool {
  claim result == appears_at(@joined, bytes, start)

  end = start + bytes.size
  if end > @size() { return false }
  var place = @place(start)
  while place.at < end {
    invariant start <= place.at <= end and (place.at == end or @has_place(place))
    invariant appears_at(@joined, bytes[..place.at - start], start)

    rest = bytes[place.at - start..]
    if not rest.starts_with(@next_part(edit place, end)) { return false }
  }

  true
}

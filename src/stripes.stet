// Erasure-coded stripes: how much space they take, what it costs to change their width, and how
// high a failure rate each width can stand.

const piece_bytes = 1_000_000
pub const max_data_bytes = 1_000_000_000_000_000_000

// The data of one batch. The limit keeps the price of a conversion within an Int.
pub type DataBytes = Int where 1 <= it <= max_data_bytes

// How many data pieces share a stripe's parity. With the parity, a stripe has at most 256 pieces,
// which is what a Reed-Solomon code over bytes allows.
pub type Width = Int where 1 <= it <= 250
pub type ParityPieces = Int where 1 <= it <= 6

pub type Bytes = Int where 0 <= it
pub data Traffic { read: Bytes = 0, written: Bytes = 0 }

pub fn Traffic.total(self) -> Int { @read + @written }

pub fn Traffic.add(edit self, other: Traffic) {
  @read += other.read
  @written += other.written
}

// A last stripe that's only partly filled still needs all of its parity.
pub fn parity_bytes(data: DataBytes, width: Width, parity: ParityPieces) -> Bytes {
  claim result * width >= data * parity

  data.ceil_div(width * piece_bytes) * parity * piece_bytes
}

// The data stays where it is, so a conversion reads it once and writes only the new parity.
pub fn price(data: DataBytes, to: Width, parity: ParityPieces) -> Traffic {
  Traffic { read: data, written: parity_bytes(data, to, parity) }
}

// A width, and the highest yearly failure rate at which it meets the protection target.
pub data Rung { width: Width, tolerance: F64 }

// The widths that a batch may have, from the narrowest, which is the safest, to the widest.
pub type Ladder { pub readonly parity: ParityPieces, pub readonly rungs: List<Rung> }
  where rungs.size > 0

// The target is to be as safe as the narrowest width is at a yearly failure rate of `target`.
pub fn Ladder.new(widths: [Width], parity: ParityPieces, target: F64) -> Ladder {
  require widths.size > 0

  var rising = widths.sorted()
  rising.dedup()
  narrowest = fragility(rising[0], parity)
  rungs = rising.map(width => {
    ratio = narrowest / fragility(width, parity)
    Rung { width, tolerance: target * ratio.pow(1.0 / F64(parity + 1)) }
  })

  Ladder { parity, rungs }
}

pub fn Ladder.narrowest(self) -> Width { @rungs[0].width }
pub fn Ladder.widest(self) -> Width { @rungs[@rungs.size - 1].width }

pub fn Ladder.tolerance(self, width: Width) -> F64 {
  rung = @rungs.first_where(each => each.width == width) else panic("the width is on the ladder")
  rung.tolerance
}

// A stripe is lost when `parity` more of its drives fail while the first is being repaired, and a
// repair takes time in proportion to the `width` pieces that it reads. So stripes are lost in
// proportion to this number, times the failure rate to the power of parity + 1.
fn fragility(width: Width, parity: ParityPieces) -> F64 {
  var product = F64(width).powi(parity)
  for failed in 0..=parity { product *= F64(width + parity - failed) }
  product
}

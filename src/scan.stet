// Proofs describe the windows' masks a byte at a time, as if one pass read the source.

import ./language { Language }
import ./rows { Row, row_size }
import ./rules { byte_at }

// A pass that begins at `from`, where a token does.
pub spec data Scan { language: Language, source: List<u8>, from: Int }

// The source is padded with zeros.
pub spec fn Scan.byte(self, at: Int) -> u8 { byte_at(@source, at) }

// Where a window lies in a pass.
pub spec data Place { scan: Scan, at: Int }

pub spec fn Place.has_row(self, ahead: Int, row: Row) -> Bool {
  every k in 0..row_size { row[k] == @scan.byte(@at + k + ahead) }
}

// Says whether the lane before lane `k` is set. `carry` stands for the one before the first.
pub spec fn follows(mask: u64, carry: u64, k: Int) -> Bool {
  if k == 0 { carry == 1 } else { has_bit(mask, k - 1) }
}

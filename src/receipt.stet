// What the relay keeps of a report, so that it can tell whether a replay is the same. The volumes
// themselves would take up to 40 MB for each model, even if it never restarts.
import xxh
import ./units { Liters }

// The checksum is there to catch a slip. A model that set out to fool it could only misplace its
// own water, since the total is exact.
pub data Receipt { total: i128, checksum: u64 }

pub fn Receipt.new(liters: [Liters]) -> Receipt {
  claim result.total == liters.sum()

  Receipt { total: liters.sum(volume => i128(volume)), checksum: checksum_of(liters) }
}

fn checksum_of(liters: [Liters]) -> u64 {
  var bytes = List.filled(8 * liters.size, u8(0))
  for cell, volume in liters { bytes.store_le64(8 * cell, u64(volume)) }
  xxh.xxh64(bytes)
}

// What's kept of a week, and the bytes that it's kept as.
import bytes { Bytes }
import crc
import ./afternoon { Afternoon, Side }
import ./week { Week }

// A waiting customer is always the one from the day's latest sale.
pub type Place = pit | customer | evening | ledger

pub data SavedWeek { seed: u32, week: Week, day: Afternoon, side: Side, place: Place }
pub SavedWeek is Bytes { is_saved = true }

// The bytes end with a checksum, since a damaged number could still be one that's allowed.
pub fn encode(kept: SavedWeek) -> List<u8> {
  var contents = bytes.encode(kept)
  contents.put_be32(crc.crc32(0, contents))
  contents
}

// Returns none unless the bytes are a whole saved week.
pub fn decode(contents: [u8]) -> SavedWeek? {
  body = try contents.slice(0, contents.size - 4)
  if contents.be32(body.size) != crc.crc32(0, body) { return none }
  bytes.try_decode<SavedWeek>(body)
}

pub proof fn reads_back(kept: SavedWeek) { claim decode(encode(kept)) == kept }

// A week as it's kept in its file: a checksum, and then the accounts and the day.
import bytes { Bytes }
import crc
import ./game { Game }
import ./week { Week, is_in_step }

pub type Saved { pub readonly week: Week, pub readonly day: Game }
  claim is_in_step(@week, @day)
  claim @day.orders.jobs == [none; 4]

Saved is Bytes { is_saved = true }

const checksum_size = 4

pub fn Saved.new(take week: Week, take day: Game) -> Saved {
  proved require is_in_step(week, day)
  require day.orders.jobs == [none; 4]  // A week is saved only between hours.

  Saved { week, day }
}

pub fn encode(saved: Saved) -> List<u8> {
  claim decode(result) == saved

  body = bytes.encode(saved)
  var contents = List<u8>()
  contents.put_be32(crc.crc32(0, body))
  contents + body
}

// This is none for anything but a whole saved week. The reader tests the types' claims, and the
// checksum catches damage that would keep them, such as a die with another face.
pub fn decode(contents: [u8]) -> Saved? {
  checksum = try contents.be32(0)
  body = contents[checksum_size..]
  if crc.crc32(0, body) != checksum { return none }
  bytes.try_decode<Saved>(body)
}

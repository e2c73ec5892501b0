// A forger knows the format, and gets the size and the checksum right. This one calls none of the
// package's code, so that it can't share a mistake with it.
import crc

pub fn forge(kind: u8, body: [u8], version: u8 = 1) -> List<u8> {
  var saved = concat(["dcay", [version, kind], u64(body.size).le_bytes(), body])
  saved.put_le32(crc.crc32(0, saved))
  saved
}

pub fn body_of(saved: [u8]) -> List<u8> { copy saved[14..saved.size - 4] }

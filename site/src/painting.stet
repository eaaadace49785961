// The file that the browser keeps between visits.
import bytes { Bytes }
import crc
import ./pipette { Recipe }
import ./sheet { Snapshot }

pub data Painting { sheet: Snapshot, recipe: Recipe }
Painting is Bytes

// It ends with a checksum, since a speck that damage had moved would break no rule.
pub fn Painting.file(self) -> List<u8> {
  claim Painting.read(result) == self

  var file = bytes.encode(self)
  file.put_le32(crc.crc32(0, file))
  file
}

// Returns none if the file is damaged. Its sheet may still break a rule.
pub fn Painting.read(file: [u8]) -> Painting? {
  if file.size < 4 { return none }
  body = file[..file.size - 4]
  if file.le32(body.size) != crc.crc32(0, body) { return none }
  bytes.try_decode<Painting>(body)
}

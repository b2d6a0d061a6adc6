// How damage to what's saved in OUT is noticed, and what's said of it.
import codec
import io
import sha256 { Sha256 }

// A checksum is a SHA-256 in hex.
pub const checksum_digits = 64

pub fn checksum(contents: [u8]) -> Text { codec.hex(sha256.sha256(contents)) }

// Like `checksum`, without holding that part of the file in memory.
pub fn checksum_of_part(file: io.File, at: Size, size: Size) -> Text {
  var hash = Sha256.new()
  file.read_with(at, size, piece => hash.add(piece))
  codec.hex(hash.digest())
}

pub data Damaged { path: Text, why: Text }

pub Damaged is Shown {
  fn text(self) -> LogLine { "{@path} is damaged: {@why}" }
}

expect checksum("").size == checksum_digits

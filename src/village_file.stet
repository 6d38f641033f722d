// A kept village as a file, which has one line of JSON and then that line's checksum. The reader
// tests each part against its type's claims. The checksum is for damage that leaves those true,
// such as a lost field or a changed age.
import crc
import io
import json
import ./soundness { is_sound }
import ./village { Village }

pub table Flaw | message: LogLine {
  not_whole    | "it isn't a whole village, as it was kept"
  unsound      | "it isn't a sound village"
}

// Returns none if there's no such file.
pub fn open(path: Path) -> Village? {
  claim if succeeds and result is some(village) { is_sound(village) }

  decode(try contents_of(path))
}

// If this fails, the file is as it was.
pub fn save(path: Path, village: Village) {
  contents = encode(village).into_bytes()
  _ = decode(contents)  // Never replace a file with one that wouldn't open.
  before = contents_of(path)
  io.save(path, contents) catch e {
    // A disk can fail at the last sync, when the file has already been replaced.
    if before != contents and contents_of(path) == contents {
      if before is some(earlier) { io.save(path, earlier) } else { io.remove(path) }
    }

    fail e
  }
}

fn contents_of(path: Path) -> List<u8>? {
  io.read(path) catch io.Error { reason: :missing, .. } { return none }
}

pub fn encode(village: Village) -> Text { with_checksum(json.encode(village)) }

pub fn decode(contents: [u8]) -> Village {
  claim if succeeds { is_sound(result) and result == parse(contents) }

  village = parse(contents)
  if not is_sound(village) { fail Flaw.unsound }
  village
}

fn parse(contents: [u8]) -> Village {
  line = contents.cut('\n').0.utf8() else fail Flaw.not_whole
  if contents != with_checksum(line).bytes { fail Flaw.not_whole }
  json.decode_saved<Village>(line) catch _ { fail Flaw.unsound }
}

// Nothing about a village is lost or changed on its way through a file.
pub proof fn reads_back(village: Village) { claim parse(encode(village)) == village }

fn with_checksum(line: Str) -> Text { "{line}\n{crc.crc32(0, line).hex(8)}\n" }

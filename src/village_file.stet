// A kept village as a file, which has one line of JSON and then that line's checksum. The reader
// tests each part against its type's claims. The checksum is for damage that leaves those true,
// such as a lost field or a changed age.
import crc
import json
import ./soundness { is_sound }
import ./village { Village }

pub table Flaw | message: Str {
  not_whole    | "it isn't a whole village, as it was kept"
  unsound      | "it isn't a sound village"
}

pub fn encode(village: Village) -> Text { with_checksum(json.encode(village)) }

pub fn decode(contents: [u8]) -> Village {
  claim if succeeds { is_sound(result) and result == parse(contents) }

  village = parse(contents)
  if not is_sound(village) { fail Flaw.unsound }
  village
}

fn parse(contents: [u8]) -> Village {
  line = contents.cut('\n').0.utf8() else fail Flaw.not_whole
  if contents != with_checksum(line).bytes { fail Flaw.not_whole }
  json.decode_saved<Village>(line) catch _ { fail Flaw.unsound }
}

// Nothing about a village is lost or changed on its way through a file.
pub proof fn reads_back(village: Village) { claim parse(encode(village)) == village }

fn with_checksum(line: Str) -> Text { "{line}\n{crc.crc32(0, line).hex(8)}\n" }

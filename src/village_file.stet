// A kept village as a file, which has one line of JSON and then that line's checksum. The reader
// tests each part against its type's claims. The checksum is for damage that leaves those true,
// such as a lost field or a changed age.
import crc
import io
import json
import ./soundness { is_sound }
import ./village { Village }

pub table Flaw | message: LogLine {
  not_whole    | "it isn't a whole village, as it was kept"
  unsound      | "it isn't a sound village"
}

// The file holds something that this run didn't last read or write there.
pub data Changed {}

// The contents are frozen, since the whole App is copied at every key and beat.
pub type VillageFile {
  pub readonly path: Path,
  // What this run last read or wrote there.
  known: Frozen<List<u8>>? = none,
  // What a save may have left there instead, if it failed and so did undoing it.
  unconfirmed: Frozen<List<u8>>? = none,
}

pub fn VillageFile.new(path: Path) -> VillageFile { VillageFile { path } }

// Returns none if there's no such file.
pub fn VillageFile.open(edit self) -> Village? {
  claim if succeeds and result is some(village) { is_sound(village) }

  contents = try contents_of(@path)
  village = decode(contents)
  @known = Frozen.of(contents)
  village
}

// If this fails, the file is as it was.
pub fn VillageFile.save(edit self, village: Village) {
  contents = Frozen.of(encode(village).into_bytes())
  _ = decode(contents.value)  // Never replace a file with one that wouldn't open.

  if io.stat(@path) is some(found) and found.kind is not :file { fail Changed {} }
  before = contents_of(@path)
  if before is not none {
    if before == @unconfirmed?.value { @known = @unconfirmed }
    if before != @known?.value { fail Changed {} }
  }

  @unconfirmed = contents
  io.save(@path, contents.value) catch e {
    // A disk can fail at the last sync, when the file has already been replaced.
    if before != contents.value and contents_of(@path) == contents.value {
      if before is some(earlier) { io.save(@path, earlier) } else { io.remove(@path) }
    }

    @unconfirmed = none
    fail e
  }

  @known = @unconfirmed.take()
}

fn contents_of(path: Path) -> List<u8>? {
  io.read(path) catch io.Error { reason: :missing, .. } { return none }
}

pub fn encode(village: Village) -> Text { with_checksum(json.encode(village)) }

pub fn decode(contents: [u8]) -> Village {
  claim if succeeds { is_sound(result) and result == parse(contents) }

  village = parse(contents)
  if not is_sound(village) { fail Flaw.unsound }
  village
}

fn parse(contents: [u8]) -> Village {
  line = contents.cut('\n').0.utf8() else fail Flaw.not_whole
  if contents != with_checksum(line).bytes { fail Flaw.not_whole }
  json.decode_saved<Village>(line) catch _ { fail Flaw.unsound }
}

// Nothing about a village is lost or changed on its way through a file.
pub proof fn reads_back(village: Village) { claim parse(encode(village)) == village }

fn with_checksum(line: Str) -> Text { "{line}\n{crc.crc32(0, line).hex(8)}\n" }

// A kept village as a file, which has one line of JSON and then that line's checksum. The reader
// tests each part against its type's claims. The checksum is for damage that leaves those true,
// such as a lost field or a changed age.
import crc
import io
import json
import ./soundness { is_sound }
import ./village { Village }

pub table Flaw | message: LogLine {
  not_whole    | "it isn't a whole village, as it was kept"
  unsound      | "it isn't a sound village"
}

// The file holds something that this run didn't last read or write there.
pub data Changed {}

// The contents are frozen, since the whole App is copied at every key and beat.
pub type VillageFile {
  pub readonly path: Path,
  // What this run last read or wrote there.
  known: Frozen<List<u8>>? = none,
  // What a save may have left there instead, if it failed and so did undoing it.
  unconfirmed: Frozen<List<u8>>? = none,
}

pub fn VillageFile.new(path: Path) -> VillageFile { VillageFile { path } }

// Returns none if there's no such file.
pub fn VillageFile.open(edit self) -> Village? {
  claim if succeeds and result is some(village) { is_sound(village) }

  contents = try contents_of(@path)
  village = decode(contents)
  @known = Frozen.of(contents)
  village
}

// If this fails, the file is as it was, unless putting it back failed too.
pub fn VillageFile.save(edit self, village: Village) {
  contents = Frozen.of(encode_checked(village))
  before = @read_if_ours()
  io.save(@path, contents.value) catch save_error {
    undo_save(@path, before, contents.value) catch undo_error {
      @unconfirmed = contents
      fail undo_error
    }

    fail save_error
  }

  @known = contents
}

// Fails if the file wouldn't open again, so that it never replaces one that does.
fn encode_checked(village: Village) -> List<u8> {
  contents = encode(village).into_bytes()
  _ = decode(contents)
  contents
}

// Returns what the file holds, or none if it's missing, which settles any unconfirmed save. Fails
// if it isn't this run's to replace.
fn VillageFile.read_if_ours(edit self) -> List<u8>? {
  // Look before reading, since reading a named pipe would wait for a writer, and hang the program.
  if io.stat(@path) is some(found) and found.kind is not :file { fail Changed {} }

  contents = contents_of(@path)
  if contents is not none and contents != @known?.value {
    if contents != @unconfirmed?.value { fail Changed {} }
    @known = @unconfirmed
  }

  @unconfirmed = none
  contents
}

// A disk can fail at a save's last sync, when the file has already been replaced. If so, this puts
// back what was there before.
fn undo_save(path: Path, before: List<u8>?, attempted: List<u8>) {
  was_replaced = before != attempted and contents_of(path) == attempted
  if not was_replaced { return }
  if before is some(earlier) { io.save(path, earlier) } else { io.remove(path) }
}

fn contents_of(path: Path) -> List<u8>? {
  io.read(path) catch io.Error { reason: :missing, .. } { return none }
}

pub fn encode(village: Village) -> Text { with_checksum(json.encode(village)) }

pub fn decode(contents: [u8]) -> Village {
  claim if succeeds { is_sound(result) and result == parse(contents) }

  village = parse(contents)
  if not is_sound(village) { fail Flaw.unsound }
  village
}

fn parse(contents: [u8]) -> Village {
  line = contents.cut('\n').0.utf8() else fail Flaw.not_whole
  if contents != with_checksum(line).bytes { fail Flaw.not_whole }
  json.decode_saved<Village>(line) catch _ { fail Flaw.unsound }
}

// Nothing about a village is lost or changed on its way through a file.
pub proof fn reads_back(village: Village) { claim parse(encode(village)) == village }

fn with_checksum(line: Str) -> Text { "{line}\n{crc.crc32(0, line).hex(8)}\n" }

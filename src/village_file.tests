import system { FakeDisk }
import ./clock { hour, week }
import ./flush_line
import ./panel
import ./sample
import ./street { Plan }
import ./tank { Levels }

// Two streets in a row. The first has been flushed, and the second is being flushed.
fn small() -> Village {
  var village = Village.new(10_000, Levels { start: 60, stop: 90 })
  plan = Plan { diameter: :mm25, meters: 50, homes: 10 }
  _ = village.lay(:tank, :right, plan)
  _ = village.lay(:end_of(0), :right, Plan { ..plan, meters: 100, flush_every: 2 })
  village.set_hydrant(0, :flushing(1))
  village.run(13 * hour)
  village.set_hydrant(1, :flushing(5))
  village.step()
  village
}

// The first version that kept villages wrote this for `small()`. Don't write it again.
const first_file: [u8] = embed "two_streets.village"

// Returns the file with these replacements, and a checksum that fits them.
fn altered(file: [u8], changes: [(Str, Str)]) -> Text {
  var line = file.cut('\n').0.utf8_lossy()
  for (before, after) in changes {
    expect line.count(before) == 1
    line = line.replace(before, after)
  }

  with_checksum(line)
}

fn forged(changes: [(Str, Str)]) -> Text { altered(encode(small()), changes) }

test "a file from the first version still opens, with power" {
  expect decode(first_file) == small() and decode(first_file).tank.has_power
}

test "an older file's flush keeps its verdict, or its reason for having none" {
  (outcome, words) = each(
    (`"untested":1`, "No tap has run since."),
    (`"still_stale":150`, "Taps - → 0.2 d, which is stale."),
    (`"holding":[150,1]`, "Taps - → 0.2 d, and not stale 0.6 d later."),
    (`"wore_off":[150,1]`, "Taps - → 0.2 d, but stale 0.1 d later."),
    (`"out_of_use":150`, "Taps - → 0.2 d, and then out of use."),
    (`"out_of_use":null`, "No tap was in use to show what it bought."),
    (`"interrupted":[150,"pipe_changed"]`, "Taps - → 0.2 d, and then a pipe was changed."),
    (`"interrupted":[null,"tank_ran_dry"]`, "The tank ran dry before it could be judged."),
  )
  village = decode(altered(first_file, [(`"holding":[1,1]`, outcome)]))
  expect flush_line.of(village.streets[0].record, village.now) == "Last flush: 44 L. {words}"
  expect decode(encode(village)) == village
}

test "an older file's pump keeps its reading" {
  (pump, reading) = each(
    (`"is_pumping":false`, "off"),
    (`"is_pumping":true`, "600 L/min"),
    (`"is_pumping":true,"has_power":true,"topped_up":0`, "600 L/min"),
    (`"is_pumping":false,"has_power":true,"topped_up":38`, "38 L/min"),
    (`"is_pumping":false,"has_power":false,"topped_up":0`, "no power"),
  )
  village = decode(altered(first_file, [(`"is_pumping":false`, pump)]))
  expect panel.pump_state(village.tank) == reading and decode(encode(village)) == village
}

test "an older file whose tank or flush isn't sound is refused" {
  change = each(
    (`"capacity":10000`, `"capacity":7769`),
    (`"is_pumping":false`, `"is_pumping":true,"has_power":false`),
    (`"is_pumping":false`, `"topped_up":601`),
    (`"is_pumping":false`, `"has_power":false,"topped_up":1`),
    (`"holding":[1,1]`, `"out_of_use":781`),
  )
  expect decode(altered(first_file, [change])) fails Flaw.unsound
}

test "a village that's read back in the middle of a flush runs on as the kept one does" {
  var kept = sample.lived_in()
  _ = kept.dig_up(11)
  kept.set_hydrant(9, :flushing(10))
  kept.run(4)
  var reopened = decode(encode(kept))
  expect reopened == kept

  _ = kept.lay(:tank, :left, Plan {})
  _ = reopened.lay(:tank, :left, Plan {})
  kept.run(week)
  reopened.run(week)
  expect reopened == kept
}

test "a village that's kept with a hydrant just opened still has its last flush" {
  var kept = small()
  kept.set_hydrant(0, :open)
  var reopened = decode(encode(kept))
  reopened.set_hydrant(0, :shut)
  expect reopened.streets[0].record.last_flush == small().streets[0].record.last_flush
}

test "an older file's flush of 0 liters isn't shown as a flush, and can be kept again" {
  var village = small()
  _ = village.lay(:tank, :left, Plan {})
  line = json.encode(village)
    .replace(`779,"liters":44`, `779,"liters":0`)
    .replace(`"record":{"flushed_liters":0`, `"record":{"last_flush":{"outcome":{"untested":781}}`)
  var reopened = decode(with_checksum(line))
  reopened.set_hydrant(1, :shut)
  expect reopened.streets[1..].all(street => street.record.last_flush?.liters == 0)
  expect reopened.streets[1..].map(street => flush_line.of(street.record, reopened.now))
    == ["No verdict was kept on its last flush.", none]
  expect decode(encode(reopened)) == reopened
}

test "a file that's cut short anywhere, or has any one byte changed, is refused" {
  contents = encode(small())
  for at in 0..contents.size {
    expect decode(contents.bytes[..at]) fails Flaw.not_whole
    var damaged = copy contents.bytes
    damaged[at] ^= 1
    expect decode(damaged) fails Flaw.not_whole
  }

  expect decode(contents + contents) fails Flaw.not_whole
}

test "a pipe that's a liter short is refused, even if the checksum and the balance allow for it" {
  short = (`"liters":49`, `"liters":48`)
  booked = (`"drained":0`, `"drained":1`)
  expect decode(forged([])) == small()
  expect decode(encode(small()).replace(short.0, short.1)) fails Flaw.not_whole
  expect decode(forged([short])) fails Flaw.unsound
  expect decode(forged([short, booked])) fails Flaw.unsound
}

test "a village that breaks a claim of its types is refused" {
  change = each(
    (`"used":3740`, `"used":3741`),
    (`"capacity":10000`, `"capacity":7769`),
    (`"end_of":0`, `"end_of":1`),
    (`"flushed_liters":484`, `"flushed_liters":485`),
    (`"meters":50,"homes":10`, `"meters":50,"homes":0`),
    (`"meters":50`, `"meters":72057594037927935`),
    (`"liters":4732`, `"liters":72057594037927935`),
    (`"start":60`, `"start":90`),
    (`"flushing":4`, `"flushing":0`),
    (`"oldest_age":780,"flushed_liters":484`, `"oldest_age":779,"flushed_liters":484`),
  )
  expect decode(forged([change])) fails Flaw.unsound
}

test "a pump that runs without power is refused, though either is sound by itself" {
  cut = (`"has_power":true`, `"has_power":false`)
  pumping = (`"is_pumping":false`, `"is_pumping":true`)
  expect not decode(forged([cut])).tank.has_power and decode(forged([pumping])).tank.is_pumping
  expect decode(forged([cut, pumping])) fails Flaw.unsound
}

test "a pump that gave more than it could is refused" {
  cut = (`"has_power":true`, `"has_power":false`)
  expect decode(forged([(`"topped_up":0`, `"topped_up":600`)])).tank.last_delivery() == 600
  expect decode(forged([(`"topped_up":0`, `"topped_up":601`)])) fails Flaw.unsound
  expect decode(forged([(`"topped_up":0`, `"topped_up":1`), cut])) fails Flaw.unsound
}

test "water that's from the future, or has overtaken older water, is refused" {
  change = each(
    (`"pumped_at":583`, `"pumped_at":782`),
    (`"pumped_at":580`, `"pumped_at":1`),
    (`"liters":25,"pumped_at":0`, `"liters":25,"pumped_at":1`),
    (`"liters":49,"pumped_at":0`, `"liters":49,"pumped_at":1`),
  )
  expect decode(forged([change])) fails Flaw.unsound
}

test "a street that couldn't have been laid is refused" {
  change = each(
    (`"east":2`, `"east":0`),
    (`"east":2`, `"east":1`),
    (`"east":2`, `"east":3`),
    (`"east":1`, `"east":9223372036854775807`),
    ("High St", "Church St"),
    ("High St", "High St 1"),
    ("High St", `High St\u001b[2J`),
    (`"streets_laid":2`, `"streets_laid":1`),
  )
  expect decode(forged([change])) fails Flaw.unsound
}

test "a record that disagrees with its chart, its last flush or the clock is refused" {
  change = each(
    (`"oldest_age":780,"flushed_liters":484`, `"oldest_age":782,"flushed_liters":484`),
    (`"oldest_age":719,"flushed_liters":440`, `"oldest_age":781,"flushed_liters":440`),
    (`"oldest_age":719,"flushed_liters":0`, `"oldest_age":782,"flushed_liters":0`),
    (`"flushed_liters":440}`, `"flushed_liters":440},{}`),
    (`"flushed_liters":484`, `"flushed_liters":483`),
    (`"hydrant_liters":44`, `"hydrant_liters":485`),
    (`779,"liters":44`, `779,"liters":485`),
    (`"age_before":779`, `"age_before":781`),
    (`"holding":[1,1]`, `"holding":[1,782]`),
    (`"holding":[1,1]`, `"untested":782`),
    (`"holding":[1,1]`, `"still_stale":781`),
    (`"holding":[1,1]`, `"interrupted":[781,"pipe_changed"]`),
    (`"hydrant":"shut"`, `"hydrant":"open"`),
    (`"hydrant_liters":0`, `"opening":{}`),
    (`"hydrant_liters":44`, `"opening":{}`),
    (`"shut","record":{`, `"open","record":{"opening":{"age_before":781},`),
  )
  expect decode(forged([change])) fails Flaw.unsound
}

test "figures that are too large to run on are refused" {
  (name, value) = each(
    ("now", 781),
    ("capacity", 10000),
    ("passed", 4317),
    ("flush_every", 2),
    ("unmet", 0),
    ("streets_laid", 2),
  )
  expect decode(forged([("{name}\":{value}", "{name}\":{(1 << 56) - 1}")])) fails Flaw.unsound
}

test "a crowd that's too large to count, or a tank with no room, is refused" {
  var crowded = small(), tankless = small()
  _ = crowded.lay(:tank, :left, Plan { homes: 100_000_000, daily_liters_per_home: 100_000_000 })
  tankless.resize_tank(0)
  expect decode(encode(each(crowded, tankless))) fails Flaw.unsound
}

with Fs, Disk, FileInfo, FileControl = FakeDisk.new()

fn on_disk() -> Village? {
  var file = VillageFile.new("ours")
  file.open()
}

test "a save that fails at any step leaves the file as it was" {
  var file = VillageFile.new("ours")
  before: Village? = each(none, sample.blank())
  if before is some(village) { file.save(village) }
  Fs.failing_changes = [each(0..12)]
  var expected: Village? = small()
  file.save(small()) catch _ { expected = before }
  expect on_disk() == expected
}

test "a power cut during a save leaves the old village or the new one" {
  var file = VillageFile.new("ours")
  file.save(sample.blank())
  Disk.power_loss_after = each(0..10)
  file.save(small()) catch _ {}
  Disk.restart(each(0..10))
  expect on_disk() is some(village) and (village == small() or village == sample.blank())
}

test "a file isn't replaced by a village that wouldn't open" {
  var file = VillageFile.new("ours")
  var village = small()
  file.save(village)
  village.resize_tank(0)
  expect file.save(village) fails Flaw.unsound
  expect on_disk() == small()
}

test "what a failed save left in the file isn't taken for another's work" {
  var file = VillageFile.new("ours"), later = small()
  later.step()
  if each(false, true) { file.save(sample.blank()) }

  // The second failure may stop the old file from being put back.
  Fs.failing_changes = [each(0..12), each(0..12)]
  file.save(small()) catch io.Error(_) {}
  Fs.failing_changes = []
  file.save(later)
  expect on_disk() == later
}

test "a folder in the file's place counts as a change" {
  var file = VillageFile.new("ours")
  io.make_folders("ours")
  expect file.save(small()) fails Changed {}
}

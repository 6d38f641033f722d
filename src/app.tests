import system { FakeDisk }
import ./clock { hour }
import ./sample

type Action = flush(u8) | open_or_shut(u8) | lay_again(u8) | wait(beats: u8) | speed_up

// Each of three streets has a routine flush, which is a few minutes away and mustn't slow the
// clock.
test "the clock crawls just while a hydrant runs that was opened by hand at this speed" (
  actions: List<Action>,
) {
  plan = Plan { flush_every: 1, flush_minutes: 50 }
  var village = sample.blank()
  for direction in Direction.all[..3] { _ = village.lay(:tank, direction, plan) }
  village.run(9 * hour - 5)

  var app = App.new(village), is_by_hand = List.filled(3, false)
  for action in actions.first_items(30) {
    if action is :flush(choice) | :open_or_shut(choice) | :lay_again(choice) {
      app.cursor = :end_of(choice % 3)
    }

    match action {
      :flush(choice) => {
        app.flush()
        is_by_hand[choice % 3] = true
      }
      :open_or_shut(choice) => {
        app.open_or_shut()
        is_by_hand[choice % 3] = app.village.streets[choice % 3].hydrant is :open
      }
      :lay_again(choice) => {
        app.dig_up()
        for direction in Direction.all[..3] { _ = app.village.lay(:tank, direction, plan) }
        is_by_hand.remove(choice % 3)
        is_by_hand.push(false)
      }
      :wait(beats) => for _ in 0..beats % 64 {
        app.beat()
        for at, street in app.village.streets {
          if street.hydrant is :shut { is_by_hand[at] = false }
        }

        expect (app.pace() is :crawl) == is_by_hand.has(true)
      }
      :speed_up => if app.pace() is :crawl | :walk {
        app.change_speed(1)
        is_by_hand = List.filled(3, false)
      }
    }

    expect (app.pace() is :crawl) == is_by_hand.has(true)
  }
}

with Fs, Disk, FileInfo, FileControl = FakeDisk.new()

type FileEvent =
  | keep
  | lay(Direction)
  | start_over
  | go_back
  | reopen
  // Other programs do these.
  | remove
  | overwrite(List<u8>)
  | change_a_byte(u16)
  | put_back(version: u8)

test "with two runs on a file, k writes just if it's missing or as that run last had it" (
  events: List<(Bool, FileEvent)>,
) {
  var versions: List<List<u8>> = [village_file.encode(sample.blank()).into_bytes()]
  Fs.files["ours"] = versions[0]
  var apps = [App.open("ours"), App.open("ours")]
  var last_had: List<List<u8>?> = [versions[0], versions[0]]
  for (is_first, event) in events.first_items(20) + [(true, :keep), (false, :keep)] {
    run = if is_first { 0 } else { 1 }
    edit app = apps[run]
    before: List<u8>? = Fs.files.get("ours")
    match event {
      :keep => {
        app.keep()
        expect app.kept.value == app.village
        if before is none or before == last_had[run] {
          versions.push(village_file.encode(app.village).into_bytes())
          last_had[run] = versions.last()
          expect Fs.files.get("ours") == last_had[run] and app.notice == "Kept, and written to ours"
        } else {
          expect Fs.files.get("ours") == before and app.notice.contains("the file has changed")
        }
      }
      :lay(direction) => app.lay(direction)
      :start_over => app.start_over(sample.blank())
      :go_back => app.go_back()
      :reopen => {
        app = App.open("ours") catch Flaw(_) { continue }
        last_had[run] = before
      }
      :remove => _ = Fs.files.swap_remove("ours")
      :overwrite(contents) => Fs.files["ours"] = contents
      :change_a_byte(at) => if before is some(contents) and not contents.is_empty() {
        var edited = copy contents
        edited[at % edited.size] ^= 1
        Fs.files["ours"] = edited
      }
      :put_back(version) => Fs.files["ours"] = versions[version % versions.size]
    }
  }
}

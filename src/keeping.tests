// These tests run the real main on a simulated machine, with a terminal and a disk.
import extra/tui
import server/scenarios { HostProcess, read_file, run_command, start_command, wait, write_file }
import ./main
import ./sample
import ./village_file

fn screen(program: HostProcess) -> Text {
  var pane = tui.Pane.new(80, 24, 0)
  _ = pane.push(program.terminal_output().bytes)
  pane.frame(0).text()
}

// Types the keys, and waits for the screen to show the text. It looks often enough to see each
// minute of a clock that crawls.
fn press(program: HostProcess, keys: Str, expected: Str) {
  program.type_text(keys)
  for _ in 0..50 {
    wait(100ms)
    if screen(program).contains(expected) { break }
  }

  expect screen(program).contains(expected)
}

fn quit(program: HostProcess) {
  program.type_text("q")
  expect program.wait_for_exit(5s) == 0
}

fn start_on_sample(arguments: Str) -> HostProcess {
  program = start_command(arguments, has_terminal: true)
  press(program, " ", "Week 4, Mon 00:00  PAUSED")
  program
}

test "a village that's kept in the middle of a flush reopens there, paused" with scenarios {
  scenarios.run(main.main, autostart: false, () => {
    first = start_on_sample("ours")
    press(first, "t", "44,800 L")
    press(first, "cf ", "Mon 00:04")
    expect read_file("ours") is none
    press(first, " k", "Kept, and written to ours")
    written = read_file("ours")
    press(first, "\x1b[A\x1b[Ax", "Mill Ln")
    expect not screen(first).contains("Farm")
    quit(first)

    second = start_command("ours", has_terminal: true)
    press(second, "", "Week 4, Mon 00:04  PAUSED")
    expect screen(second).contains("Farm") and screen(second).contains("Flushing: 4,000 L")
    press(second, "c", "No trials yet")
    press(second, "c[[ ", "Mon 00:10")
    expect screen(second).contains("Last flush: 10,000 L")
    press(second, "nbby", "Week 4, Mon 00:04  PAUSED")
    quit(second)
    expect read_file("ours") == written
  })
}

test "an empty file, half a file and one that's a liter short are refused" with scenarios {
  whole = village_file.encode(sample.lived_in())
  farm_track = `"liters":1571,"pumped_at":0`
  expect whole.count(farm_track) == 1
  damaged: List<Text> = [
    "",
    whole[..whole.size / 2],
    whole.replace(farm_track, `"liters":1570,"pumped_at":0`),
  ]
  scenarios.run(
    main.main,
    autostart: false,
    () => for contents in damaged {
      write_file("ours", contents)
      program = start_command("ours", has_terminal: true)
      expect program.wait_for_exit(5s) == 1 and read_file("ours") == contents
      expect program.terminal_output().trim()
        == "old-water: can't open ours: it isn't a whole village, as it was kept"
    },
  )
}

test "a file that can't be read is refused, and isn't taken for a missing one" with scenarios {
  scenarios.run(main.main, autostart: false, () => {
    write_file("folder/file", "")
    ending = run_command("folder")
    expect ending.exit_code == 1 and ending.stderr.contains(`can't open "folder"`)
  })
}

test "with no file, or one that can't be written, k says so and b still goes back" with scenarios {
  (arguments, notice) = each(
    ("", "Kept, but only until you quit."),
    ("nowhere/ours", "couldn't write the file: no such file or folder."),
  )
  scenarios.run(main.main, autostart: false, () => {
    program = start_on_sample(arguments)
    press(program, "f ", "Mon 00:02")
    press(program, "k", notice)
    press(program, "", "Mon 00:05")
    press(program, "by", "Mon 00:02  PAUSED")
    quit(program)
  })
}

test "k writes the file after starting over too, and the next key isn't lost" with scenarios {
  scenarios.run(main.main, autostart: false, () => {
    program = start_on_sample("ours")
    program.type_text("nbkq")
    expect program.wait_for_exit(5s) == 0
    expect read_file("ours") == village_file.encode(sample.blank())
  })
}

test "a power cut is kept, gone back to and reopened, but not started over with" with scenarios {
  scenarios.run(main.main, autostart: false, () => {
    first = start_on_sample("ours")
    press(first, "p", "NO POWER")
    press(first, "k", "Kept, and written to ours")
    press(first, "pb", "Go back?")
    expect not screen(first).contains("NO POWER")
    press(first, "y", "NO POWER")
    quit(first)

    second = start_command("ours", has_terminal: true)
    press(second, "", "Week 4, Mon 00:00  PAUSED")
    expect screen(second).contains("NO POWER")
    press(second, "nv", "6 hours/s")
    expect not screen(second).contains("NO POWER")
    quit(second)
  })
}

const file_from_before_cuts: [u8] = embed "two_streets.village"

test "a file that was kept before there were power cuts opens with power" with scenarios {
  scenarios.run(main.main, autostart: false, () => {
    write_file("ours", file_from_before_cuts)
    program = start_command("ours", has_terminal: true)
    press(program, "", "Week 1, Mon 13:01  PAUSED")
    expect not screen(program).contains("NO POWER")
    press(program, "p", "NO POWER")
    quit(program)
  })
}

const changed = "Kept for now, but the file has changed. Move it aside, and press k again."

test "k leaves alone notes that were saved under the file's name" with scenarios {
  scenarios.run(main.main, autostart: false, () => {
    program = start_on_sample("ours")
    write_file("ours", "my notes")
    press(program, "dk", changed)
    press(program, "x", "Quarry Rd")
    press(program, "by\x1b[C", "Ash Grove")
    press(program, "k", changed)
    expect read_file("ours") == "my notes"

    scenarios.main_host().edit_disk(disk => { _ = disk.files.swap_remove("ours") })
    press(program, "k", "Kept, and written to ours")
    press(program, "d", "Forge Ln")
    press(program, "k", "Kept, and written to ours")
    expect read_file("ours") is some(text) and text.contains("Forge Ln")
    quit(program)
  })
}

test "k leaves alone the streets that a second terminal kept, even after starting over"
    with scenarios {
  scenarios.run(main.main, autostart: false, () => {
    first = start_on_sample("ours")
    press(first, "k", "Kept, and written to ours")
    second = start_command("ours", has_terminal: true)
    press(second, "", "PAUSED")
    press(second, "dk", "Kept, and written to ours")
    written = read_file("ours")

    press(first, "k", changed)
    press(first, "nb", "Week 1")
    press(first, "k", changed)
    expect read_file("ours") == written
    quit(first)
    quit(second)
  })
}

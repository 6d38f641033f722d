// The state of the interface, and what the trainee can do to it. It knows nothing about the screen.
import io
import ./clock { hour }
import ./grid { Direction, Place }
import ./look
import ./mains { Junction }
import ./sample
import ./setting { StreetSetting, TankSetting, Turn }
import ./street { Hydrant, Plan }
import ./trial { Figures, Trial }
import ./village { TankTooLow, Village }
import ./village_file { Changed, Flaw, VillageFile }

// At each beat, the model runs for `minutes`.
pub table Speed | title: Str  | beat: Duration | minutes: Size {
  crawl         | "3 min/s"   | 333ms          | 1
  walk          | "1 hour/s"  | 100ms          | 6
  trot          | "6 hours/s" | 100ms          | 36
  run           | "1 day/s"   | 100ms          | 144
  race          | "1 week/s"  | 100ms          | 1008
}

const trials_listed = 6

// A trial runs this much at a time, so that keys are still read while it does.
const trial_slice = 6 * hour

pub type Page = map | report | trials
pub type Dialog = start_over | go_back | help

pub data App {
  village: Village,
  // It's frozen, since the whole App is copied at every key and beat.
  kept: Frozen<Village>,
  // Where the kept village is written, if anywhere.
  file: VillageFile? = none,
  running_trial: Trial? = none,
  // The latest trials to finish, oldest first.
  trials: List<Figures> = [],
  page: Page = :map,
  cursor: Junction = :tank,
  // The index of the street that the Trials page shows, if there are any.
  compared_street: Size = 0,
  street_setting: StreetSetting = :diameter,
  tank_setting: TankSetting = :capacity,
  speed: Speed = :trot,
  is_paused: Bool = false,
  // Where hydrants were opened by hand. The clock crawls until they shut, or a flush would be over
  // before it was seen.
  watched: List<Place> = [],
  dialog: Dialog? = none,
  // What the last key did, or why it was refused. It stays until the next key.
  notice: Text = "",
}

// Starts with the cursor on the street whose taps give the oldest water.
pub fn App.new(take village: Village) -> App {
  claim identical(result.village, old village) and identical(result.kept.value, old village)

  worst = village.streets.find_max_by(street => street.record.tap_age else 0)
  App {
    village,
    kept: Frozen.of(village),
    cursor: if worst is some(at) { :end_of(at) } else { :tank },
  }
}

// Starts on the file's village, or on the sample if there's no such file.
pub fn App.open(path: Path) -> App {
  var file = VillageFile.new(path)
  village = file.open() else return App { ..App.new(sample.lived_in()), file }
  App { ..App.new(village), file, is_paused: true }
}

pub fn App.start_over(edit self, take village: Village) {
  claim identical(@kept, old @kept)

  self = App { ..App.new(village), kept: @kept, file: @file }
}

pub fn App.keep(edit self) {
  claim identical(@kept.value, old @village) and identical(@village, old @village)

  @kept = Frozen.of(@village)
  @notice = write_kept(edit @file, @village)
}

// Returns what to tell the trainee.
fn write_kept(edit named: VillageFile?, village: Village) -> Text {
  edit file = named
    else return "Kept, but only until you quit. Start with a file's name to keep it for longer."
  file.save(village) catch e {
    reason = match e {
      Changed(_) =>
        return "Kept for now, but the file has changed. Move it aside, and press k again."
      io.Error(error) => "{error.reason}"
      Flaw(flaw) => "{flaw.message}"
    }

    return "Kept for now, but couldn't write the file: {reason}."
  }

  "Kept, and written to {file.path.display()}"
}

pub fn App.go_back(edit self) {
  claim identical(@village, old @kept.value) and identical(@kept, old @kept) and @is_paused
  claim @cursor is :tank or @village.place_of(@cursor) == (old @village).place_of(old @cursor)

  place = @village.place_of(@cursor)
  @village = @kept.value
  @cursor = @village.junction_at(place) else :tank
  @is_paused = true
  @watched.clear()
  @dialog = none
}

pub fn App.start_trial(edit self) {
  claim identical(self, App { ..old self, running_trial: @running_trial })

  @running_trial = Trial.new(@village, (@trials.last()?.number else 0) + 1)
}

// Runs the trial a little further. Once it's over, it gets its row, and the Trials page opens.
pub fn App.continue_trial(edit self) {
  claim identical(@village, old @village) and identical(@kept, old @kept)

  edit trial = @running_trial else return
  trial.run(trial_slice)
  if not trial.is_over() { return }

  @trials.push(trial.figures)
  if @trials.size > trials_listed { @trials.remove(0) }
  @running_trial = none
  @open_trials()
}

pub fn App.open_trials(edit self) {
  @page = :trials
  @compared_street = if @cursor is :end_of(at) { at } else { 0 }
}

pub fn App.compare_next_street(edit self, by: Int) {
  if 0 <= @compared_street + by < @village.streets.size { @compared_street += by }
}

pub fn App.is_clock_running(self) -> Bool {
  not @is_paused and @dialog is none and @running_trial is none and @page is not :trials
}

pub fn App.pace(self) -> Speed {
  if @watched.any(place => is_open_at(@village, place)) { :crawl } else { @speed }
}

fn is_open_at(village: Village, place: Place) -> Bool {
  village.junction_at(place) is some(:end_of(at)) and village.streets[at].hydrant is not :shut
}

pub fn App.beat(edit self) {
  @watched.retain(place => is_open_at(@village, place))
  @village.run(@pace().minutes)
}

pub fn App.change_speed(edit self, by: Int) {
  @speed = Speed.all.get(Int(@pace()) + by) else return
  @watched.clear()
}

// Moves the cursor to the nearest junction on that side, and prefers one that's straight ahead.
pub fn App.move_cursor(edit self, direction: Direction) {
  from = @village.place_of(@cursor)
  junctions = [Junction.tank] + List.filled_by(@village.streets.size, at => Junction.end_of(at))
  candidates = junctions.filter_map(junction => {
    to = @village.place_of(junction)
    (east, south) = (to.east - from.east, to.south - from.south)
    ahead = east * direction.east + south * direction.south
    aside = (east * direction.south + south * direction.east).abs()
    if ahead > 0 { (junction, ahead + 2 * aside) } else { none }
  })

  if candidates.min_by(((_, distance)) => distance) is some((nearest, _)) { @cursor = nearest }
}

pub fn App.choose_setting(edit self, by: Int) {
  match @cursor {
    :tank =>
      @tank_setting = TankSetting.all[(Int(@tank_setting) + by).floor_mod(TankSetting.all.size)]
    :end_of(_) => @street_setting =
      StreetSetting.all[(Int(@street_setting) + by).floor_mod(StreetSetting.all.size)]
  }
}

pub fn App.turn_setting(edit self, turn: Turn) {
  match @cursor {
    :tank => @tank_setting.turn(edit @village, turn)
    :end_of(at) => @street_setting.turn(edit @village, at, turn) catch e { @refuse_works(e) }
  }
}

// Lays a street from the cursor, and moves to its end, ready for the next.
pub fn App.lay(edit self, direction: Direction) {
  laid = @village.lay(@cursor, direction, Plan {}) catch e { return @refuse_works(e) }
  if laid is some(at) {
    @cursor = :end_of(at)
  } else {
    @notice = "There's already a junction there. Mains can branch, but they can't form a loop."
  }
}

fn App.refuse_works(edit self, tank: TankTooLow) {
  (needed, held) = (look.liters(tank.needed), look.liters(tank.held))
  @notice = "That takes {needed} to fill. The power is cut, and the tank holds {held}."
}

// Digs up the street at the cursor, and moves back to where it started.
pub fn App.dig_up(edit self) {
  :end_of(at) = @cursor else return @notice.add("The tank can't be dug up.")
  feeder = @village.mains.pipes[at].feeder
  if @village.dig_up(at) {
    @cursor = feeder
  } else {
    @notice = "{@village.streets[at].name} feeds other streets, so dig those up first."
  }
}

pub fn App.switch_power(edit self) { @village.set_power(not @village.tank.has_power) }

// Opens the hydrant at the cursor for its street's flush time.
pub fn App.flush(edit self) {
  at = @hydrant_at_cursor() else return
  @set_hydrant(at, :flushing(@village.streets[at].plan.flush_minutes))
}

pub fn App.open_or_shut(edit self) {
  at = @hydrant_at_cursor() else return
  @set_hydrant(at, if @village.streets[at].hydrant is :shut { :open } else { :shut })
}

fn App.hydrant_at_cursor(edit self) -> Size? {
  if @cursor is :end_of(at) { return at }
  @notice = "The tank has no hydrant. Move to a street first."
  none
}

fn App.set_hydrant(edit self, at: Size, hydrant: Hydrant) {
  @village.set_hydrant(at, hydrant)
  if hydrant is not :shut { @watched.push_unique(@village.streets[at].place) }
}

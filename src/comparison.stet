// The tables that compare trials, with a row for each.
import ./columns { line_up }
import ./grid { Place }
import ./look { days_if_any, liters }
import ./setting { StreetSetting }
import ./street { Street }
import ./tally { Tally }
import ./trial { Figures }

pub data Table { title: Text, headings: List<Text>, rows: List<Text> }

pub fn Table.text(self) -> Text { ([@title] + @headings + @rows).join("\n") }

// A table that would be wider than this closes up, to leave large figures room on an 80-column
// screen.
const row_columns = 73

const village_headings: List<List<Text>> = [
  ["", "Refill", "Refill", "Stale", "Stale", "Stale", "", "Homes"],
  ["Trial", "from", "up to", "streets", "water", "share", "Flushed", "short"],
]

pub fn of_village(trials: [Figures]) -> Table {
  titled_table("The village", village_headings, trials.map(trial => village_cells(trial)))
}

fn village_cells(trial: Figures) -> List<Text> {
  total = trial.total()
  [
    "{trial.number}",
    "{trial.levels.start}%",
    "{trial.levels.stop}%",
    "{trial.stale_streets()}",
    liters(total.stale_liters),
    share(total),
    liters(total.flushed_liters),
    liters(trial.unmet),
  ]
}

const street_headings: List<List<Text>> = [
  ["", "", "Flush", "Routine", "Oldest", "Stale", ""],
  ["Trial", "Pipe", "for", "flush", "at taps", "share", "Flushed"],
]

// Each row is of whichever street ended at this one's place in that trial.
pub fn of_street(trials: [Figures], street: Street) -> Table {
  titled_table(street.name, street_headings, trials.map(trial => street_cells(trial, street.place)))
}

fn street_cells(trial: Figures, place: Place) -> List<Text> {
  street = trial.streets.first_where(street => street.place == place)
    else return ["{trial.number}", "not laid", "", "", "", "", ""]
  [
    "{trial.number}",
    StreetSetting.diameter.value(street.plan),
    StreetSetting.flush_time.value(street.plan),
    StreetSetting.routine.value(street.plan),
    days_if_any(street.tally.oldest_age),
    share(street.tally),
    liters(street.tally.flushed_liters),
  ]
}

fn share(tally: Tally) -> Text {
  if tally.stale_percent() is some(percent) { "{percent}%" } else { "-" }
}

fn titled_table(subject: Str, headings: List<List<Text>>, rows: List<List<Text>>) -> Table {
  lines = line_up(headings + rows, row_columns)
  Table {
    title: "{subject}, in the last four of each trial's eight weeks",
    headings: copy lines[..headings.size],
    rows: copy lines[headings.size..],
  }
}

// The tables that compare trials, with a row for each.
import ./look { liters }
import ./report { Line, Report, line_up }
import ./tally { Tally }
import ./trial { Figures }

const village_headings: List<List<Text>> = [
  ["", "Refill", "Refill", "Stale", "Stale", "Stale", "", "Homes"],
  ["Trial", "from", "up to", "streets", "water", "share", "Flushed", "short"],
]

pub fn of_village(trials: [Figures]) -> Report {
  titled_table("The village", village_headings, trials.map(trial => village_cells(trial)))
}

fn village_cells(trial: Figures) -> List<Text> {
  total = trial.total()
  [
    "{trial.number}",
    "{trial.levels.start}%",
    "{trial.levels.stop}%",
    "{trial.stale_streets()}",
    liters(total.stale_liters),
    share(total),
    liters(total.flushed_liters),
    liters(trial.unmet),
  ]
}

fn share(tally: Tally) -> Text {
  if tally.stale_percent() is some(percent) { "{percent}%" } else { "-" }
}

fn titled_table(subject: Str, headings: List<List<Text>>, rows: List<List<Text>>) -> Report {
  lines = line_up(headings + rows)
  title = "{subject}, in the last four of each trial's eight weeks"
  Report {
    headings: [title] + copy lines[..headings.size],
    lines: lines[headings.size..].map(text => Line { text }),
  }
}

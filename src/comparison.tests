import ./street { Plan }
import ./tank { Levels }
import ./trial { StreetFigures }

// Returns the village's row for a trial whose homes went very short.
fn row_with(flushed_liters: Size) -> Text {
  street = StreetFigures {
    place: Place { east: 1, south: 0 },
    plan: Plan {},
    tally: Tally { flushed_liters },
  }

  levels = Levels { start: 60, stop: 90 }
  figures = Figures { number: 1, levels, streets: [street], unmet: 100_000_000_000 }
  of_village([figures]).text().lines()[3]
}

test "a table's columns close up once it would be wider than 73" {
  expect row_with(10_000)
    == "1         60%     90%        0    0 L      -  10,000 L  100,000,000,000 L"
  expect row_with(100_000) == "1        60%    90%       0   0 L     - 100,000 L 100,000,000,000 L"
}

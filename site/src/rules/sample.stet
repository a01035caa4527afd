// A made-up islet, so that there's something to explore before anyone has entered a survey. Sand
// swings round its western spit with the seasons, its eastern end is wearing away, and its south
// shore was cut back by one storm and has since filled in.
import random
import time { Date }
import ./islet { Bearing, Islet, Line, Spacing, Survey }
import ./profile { Profile, Reading, TypedProfile }
import ./season

// How far a line's beach moves seaward, in meters: in the trade winds, in each year that passes,
// and in the storm.
table Site | to_next: Spacing | bearing: Bearing | swing: F64 | drift: F64 | storm: F64 {
  l1       | 55               | 290              | 0.4        | 0.0        | 0.0
  l2       | 60               | 352              | -4.6       | 0.0        | 0.0
  l3       | 70               | 8                | -4.0       | 0.0        | 0.0
  l4       | 85               | 14               | -1.2       | 0.0        | 0.0
  l5       | 90               | 6                | 0.0        | 0.0        | 0.0
  l6       | 80               | 352              | 0.0        | 0.0        | 0.0
  l7       | 75               | 356              | 0.0        | 0.0        | 0.0
  l8       | 85               | 18               | -0.4       | -0.5       | 0.0
  l9       | 70               | 58               | -0.6       | -1.2       | -0.5
  l10      | 65               | 105              | -0.6       | -1.4       | -0.8
  l11      | 60               | 132              | -0.3       | -0.8       | -0.4
  l12      | 70               | 148              | 0.3        | 0.3        | 0.0
  l13      | 80               | 162              | 0.5        | 0.55       | 0.0
  l14      | 90               | 178              | 0.0        | 0.0        | 0.0
  l15      | 85               | 194              | 0.0        | 0.0        | -4.5
  l16      | 80               | 206              | 0.0        | 0.0        | -3.5
  l17      | 75               | 214              | 0.0        | 0.0        | 0.0
  l18      | 65               | 222              | 2.2        | 0.0        | 0.0
  l19      | 60               | 230              | 4.8        | 0.0        | 0.0
  l20      | 50               | 244              | 4.4        | 0.0        | 0.0
}

// `storm` is how much of the storm's damage is still there. `tide` is how far out, in meters, the
// observers could wade.
data Visit { date: Text, storm: F64 = 0.0, tide: Int = 46, missed: List<Site> = [] }

const visits = [
  Visit { date: "2022-02-14" },
  Visit { date: "2022-08-11", tide: 50 },
  Visit { date: "2023-02-20", tide: 42 },
  Visit { date: "2023-08-15", missed: [:l6] },
  Visit { date: "2024-02-26", storm: 1.0, tide: 43 },
  Visit { date: "2024-08-19", storm: 0.7, tide: 50 },
  Visit { date: "2025-02-12", storm: 0.3, missed: [:l13, :l14] },
  Visit { date: "2025-08-09", storm: 0.05, tide: 42 },
  Visit { date: "2026-02-17" },
  Visit { date: "2026-08-13", tide: 42 },
]

pub const sample = build_islet()

fn build_islet() -> Islet {
  var rng = random.new(7), surveys = List<Survey>()
  for visit in visits { surveys.push(build_survey(visit, edit rng)) }
  lines =
    Site.all.map(site => Line { name: site.label(), to_next: site.to_next, bearing: site.bearing })
  Islet { name: "Sample islet", lines, surveys, is_made_up: true }
}

fn Site.label(self) -> Text { @name.upper_ascii() }

fn build_survey(visit: Visit, edit rng: random.Rng) -> Survey {
  date = Date.parse(visit.date) else panic("each visit has a real date")
  years = F64(date.year - 2022) + F64(date.month - 2) / 12.0
  var profiles = Map<Text, TypedProfile>()
  for site in Site.all {
    if visit.missed.has(site) { continue }
    swing = if season.season_of(date) == :trades { site.swing } else { 0.0 }
    middle = 21.0 + swing + site.drift * years + site.storm * visit.storm
    profiles[site.label()] = build_profile(middle, visit.tide + rng.between(-3, 3), edit rng)
  }

  Survey { date, profiles }
}

// A ridge that falls to the reef flat, and is halfway down at `middle` meters from the marker.
fn build_profile(middle: F64, length: Int, edit rng: random.Rng) -> Profile {
  var readings = List<Reading>(), distance = 0
  while distance <= length * 100 {
    meters = F64(distance) / 100.0
    height =
      45.0 + 250.0 / (1.0 + ((meters - middle) / 3.6).exp()) - 0.4 * meters + 1.2 * rng.normal()
    readings.push(Reading { distance, height: height.round().to_int_clamped(-200, 500) * 10 })
    distance += rng.between(5, 8) * 50
  }

  Profile { readings }
}

// Surveys are slow, so those that the atlas needs are kept until the page is closed.
import ../rules/logbook { Logbook }
import ../rules/restoring { has_fit_like }
import ./journal { Journal }
import ./place { Place }

pub type Charts { by_place: Map<Place, Logbook> }
  claim every place, chart in @by_place { identical(chart, place.chart()) }

pub fn Charts.new() -> Charts { Charts { by_place: Map() } }

pub fn Charts.has(self, place: Place) -> Bool { @by_place.has(place) }

pub fn Charts.add(edit self, place: Place) {
  claim @has(place)

  @by_place[place] = place.chart()
}

// Whether opening the lake would show it as complete. It's false until the lake has been surveyed.
pub fn Charts.is_complete(self, place: Place, journal: Journal) -> Bool {
  claim result == (@has(place) and journal.restored(place, place.chart()).is_complete())

  // Whatever else the journal says, it has a real fit for each one that's advertised.
  claim if result and place.chart() returns chart {
    every entry in chart.entries {
      has_fit_like(chart.lake, journal.page(place).finds, entry.pose)
    }
  }

  @by_place.get(place) is some(chart) and journal.restored(place, chart).is_complete()
}

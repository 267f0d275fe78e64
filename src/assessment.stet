// Everything that the assessor has entered.
import ./criteria { Criterion }
import ./facts { Estimate, Fact }
import ./sighting { Sighting }

// The estimates are the assessor's own, whatever the sightings show.
pub data Assessment {
  species: Text = "",
  population: Estimate = Estimate {},
  decline: Estimate = Estimate {},
  range: Estimate = Estimate {},
  squares: Estimate = Estimate {},
  locations: Estimate = Estimate {},
  sightings: List<Sighting> = [],
  is_survey_complete: Bool = false,
  criteria: List<Criterion> = criteria.standard(),
} where decline.fits(:decline)

pub fn Assessment.estimate(self, fact: Fact) -> Estimate {
  match fact {
    :population => @population
    :decline => @decline
    :range => @range
    :squares => @squares
    :locations => @locations
  }
}

pub fn Assessment.with_estimate(self, fact: Fact, estimate: Estimate) -> Assessment {
  match fact {
    :population => Assessment { ..self, population: estimate }
    :decline => Assessment { ..self, decline: estimate }
    :range => Assessment { ..self, range: estimate }
    :squares => Assessment { ..self, squares: estimate }
    :locations => Assessment { ..self, locations: estimate }
  }
}

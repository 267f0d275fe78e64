// Everything that the assessor has entered.
import ./criteria { Criterion }
import ./facts { Estimate, Fact }
import ./sighting { Sighting }

// The facts that are typed in.
pub table Typed | fact: Fact {
  population    | :population
  decline       | :decline
  locations     | :locations
}

pub data Assessment {
  species: Text = "",
  population: Estimate = Estimate {},
  decline: Estimate = Estimate {},
  // These two are the assessor's own, whatever the sightings show.
  range: Estimate = Estimate {},
  squares: Estimate = Estimate {},
  locations: Estimate = Estimate {},
  sightings: List<Sighting> = [],
  is_survey_complete: Bool = false,
  criteria: List<Criterion> = criteria.standard(),
} where decline.fits(:decline)

pub fn Assessment.estimate(self, typed: Typed) -> Estimate {
  match typed {
    :population => @population
    :decline => @decline
    :locations => @locations
  }
}

pub fn Assessment.with_estimate(self, typed: Typed, estimate: Estimate) -> Assessment {
  match typed {
    :population => Assessment { ..self, population: estimate }
    :decline => Assessment { ..self, decline: estimate }
    :locations => Assessment { ..self, locations: estimate }
  }
}

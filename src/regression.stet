// Asks Python's statistics module for a line through the periods. regression.py answers the port.

// One period and its daily averages. `doubt` is how far rough measuring could have moved `liters`.
pub data Sample { days: Int, guest_nights: Int, guests: F64, liters: F64, doubt: F64 }

// A week or so of periods, both as one sample and one by one.
pub data SampledWeek { whole: Sample, parts: List<Sample> }

// Liters a day are per_guest * guests + loss. `kept` counts the periods that the line rests on.
pub data Line { per_guest: F64, loss: F64, kept: Size }

pub port Regression {
  // `variation` is the share by which guests' use may ordinarily differ from the average. Returns
  // none if the numbers of guests are too alike to give a slope.
  fit(weeks: [SampledWeek], variation: F64) readonly within 60s -> Line?
}

// Everything that the planner has entered or chosen.
import json { Json }
import ./scoring { Scales, Weights }
import ./tour { Hotel, Limits, Tour }
import ./traffic { Traffic }

pub data Plan is Json {
  tour: Tour,
  limits: Limits,
  // Each is kept under an id, since two hotels may share a name.
  hotels: Map<Text, Hotel>,
  scales: Scales,
  weights: Weights,
  traffic: Traffic,
}

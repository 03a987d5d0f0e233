// Turns the samples of a file into a survey, which has one sample for each location.
import ./samples { Sample }

pub type Survey { pub readonly samples: List<Sample> }
  // A repeated sample would make the equations unsolvable, and count as two neighbors.
  claim every i in 0..@samples.size {
    every j in 0..i { @samples[i].at != @samples[j].at }
  }

// Every sample whose reading differs from another's at the same location.
pub data Disagreement { samples: List<Sample> }

// Samples that agree at one location count once, under the first one's name.
pub fn Survey.new(samples: [Sample]) -> Survey {
  claim fails == any a in samples {
    any b in samples { a.at == b.at and a.reading != b.reading }
  }

  // The failure has every sample that's disputed, and no other.
  claim if fails Disagreement(rejected) {
    every a in samples {
      rejected.samples.has(a) == any b in samples { a.at == b.at and a.reading != b.reading }
    }
  }

  // No reading is made up, as an average would be, and none is lost.
  claim if succeeds {
    every kept in result.samples { samples.has(kept) }
  }

  claim if succeeds {
    every given in samples {
      any kept in result.samples { kept.at == given.at and kept.reading == given.reading }
    }
  }

  // Comparing every pair costs far less than the check of the model that follows it.
  disputed = samples.filter(a => samples.any(b => a.at == b.at and a.reading != b.reading))
  if not disputed.is_empty() { fail Disagreement { samples: disputed } }

  var distinct = List<Sample>()
  for sample in samples {
    if not distinct.any(kept => kept.at == sample.at) { distinct.push(sample) }
  }

  Survey { samples: distinct }
}

pub fn Disagreement.message(self) -> Text {
  var lines: List<Text> = ["samples at one location disagree, and are never averaged:"]
  for location, group in @samples.group_by(sample => sample.at) {
    readings = group.map(sample => "{sample} reads {sample.reading}")
    lines.push("  at {location}: {readings.join(", ")}")
  }

  lines.push("Correct or remove the wrong ones, and run again.")
  lines.join("\n")
}

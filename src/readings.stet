// The span of the readings, and which estimates are too far outside it to trust.
import ./samples { Amount, Sample }

pub type Readings { pub readonly lowest: Amount, pub readonly highest: Amount }

pub fn Readings.new(samples: [Sample]) -> Readings {
  claim every sample in samples { result.lowest <= sample.reading <= result.highest }
  claim any sample in samples { sample.reading == result.lowest }
  claim any sample in samples { sample.reading == result.highest }

  amounts = samples.map(sample => sample.reading)
  (some(lowest), some(highest)) =
    (amounts.min(), amounts.max()) else panic("a file with no samples is refused")
  Readings { lowest, highest }
}

pub fn Readings.is_wild(self, estimate: F64) -> Bool {
  // There's no false alarm for an estimate among the readings, or for a uniform field.
  claim if @lowest <= estimate <= @highest or @lowest == @highest { not result }

  margin = (@highest - @lowest) / 4.0
  @lowest < @highest and (estimate - @highest > margin or @lowest - estimate > margin)
}

// A belt as earlier releases saved it, with a map for each thing that a beam keeps.
part of belt

data BeltV1 {
  odometer: Odometer = Odometer(),
  bags: List<Bag> = [],
  arriving: List<Crossing> = [],
  gauges: Map<Text, Gauge> = Map(),
  misses: Map<Text, Int> = Map(),
  diverters: Map<Text, Diverter> = Map(),
  blocked_since: Map<Text, Int> = Map(),
  gone_mm: Map<Text, Int> = Map(),
  paused: Map<Text, Int> = Map(),
  cleared_at: Map<Text, Int> = Map(),
  endings: Map<Text, Clearing> = Map(),
  readings: List<TagRead> = [],
  gone_bags: Map<Text, List<Label>> = Map(),
}

pub BeltV1 is store.Row

// No beam was in more than one of `paused`, `endings` and `blocked_since`.
fn BeltV1.upgraded(take self) -> Belt {
  var by_name = Map<Text, Beam>()
  for name, start in @paused {
    by_name.get_or_insert(name, Beam {}).phase = :backed_out(start)
  }

  for name, ended in @endings { by_name.get_or_insert(name, Beam {}).phase = :cleared(ended) }
  for name, start in @blocked_since { by_name.get_or_insert(name, Beam {}).phase = :blocked(start) }
  for name, end in @cleared_at { by_name.get_or_insert(name, Beam {}).last_end = end }
  for name, mm in @gone_mm { by_name.get_or_insert(name, Beam {}).gone_mm = mm }
  for name, gone in @gone_bags { by_name.get_or_insert(name, Beam {}).gone_bags = gone }
  for name, count in @misses { by_name.get_or_insert(name, Beam {}).misses = count }
  for name, gauge in @gauges { by_name.get_or_insert(name, Beam {}).gauge = gauge }

  Belt {
    odometer: @odometer,
    bags: @bags,
    arriving: @arriving,
    beams: Beams(by_name, @readings),
    diverters: @diverters,
  }
}

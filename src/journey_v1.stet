// A journey as earlier releases saved it.
part of state

data JourneyV1 {
  tag: Text?,
  entered: Time,
  finished: Time,
  outcome: Outcome,
  is_uncertain: Bool,
  place: Text,
  last_beam: Text,
  length: Length = unknown_length,
  shift: Int = 0,
  rivals: List<Rival>? = none,  // Only a lost bag's were kept, and the first releases kept none.
}

pub JourneyV1 is store.Row

fn JourneyV1.upgraded(take self) -> Journey {
  Journey {
    tag: @tag,
    entered: @entered,
    finished: @finished,
    outcome: @outcome,
    place: @place,
    last_beam: @last_beam,
    length: @length,
    shift: @shift,
    rivals: if @is_uncertain { @rivals else [forgotten_rival] } else { [] },
  }
}

// The questions that staff can ask, and the rows that answer them.
import ./layout { Layout }
import ./state { State }

pub type Query = belts

pub fn parse(line: [u8]) -> Query? {
  match (try line.utf8()).words().list() {
    ["belts"] => :belts
    else => none
  }
}

pub fn answer(state: State, layout: Layout, query: Query) -> List<Text> {
  match query {
    :belts => layout.belts.map((name, _) => "{name} travel_mm={state.belt(name).travel}")
  }
}

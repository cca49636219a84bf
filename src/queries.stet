// The questions that staff can ask, and the rows that answer them.
import ./layout { Layout }
import ./state { State }

pub type Query = belts | controllers

pub fn parse(line: [u8]) -> Query? {
  match (try line.utf8()).words().list() {
    ["belts"] => :belts
    ["controllers"] => :controllers
    else => none
  }
}

pub fn answer(state: State, layout: Layout, query: Query) -> List<Text> {
  match query {
    :belts => layout.belts.map((name, _) => "{name} travel_mm={state.belt(name).travel()}")
    :controllers => layout.controllers.map(name => controller_row(state, name))
  }
}

fn controller_row(state: State, name: Str) -> Text {
  last = state.controllers.get(name) else return "{name} never_heard"
  "{name} run={last.run} report={last.number} at={Moment.from_ms(last.time)}"
}

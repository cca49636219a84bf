// A doubt about a bag is a rival, which is some other suitcase that the bag may be.
import server/store
import ./bag { Length, Shadow, unknown_length }

// What's known of a rival decides what can rule it out.
// - numbered: a bag that it may have changed places with. That one's tag or length can.
// - nameless: the same, but its number is no longer known, so only its length can.
// - stranger: a suitcase that isn't followed, and may have been in one of its shadows. Only its
//   length can.
// - unknown: any suitcase at all, so only the bag's own tag can.
pub type RivalKind = numbered(id: Int) | nameless | stranger | unknown

pub data Rival { kind: RivalKind, length: Length }

pub const unknown_rival = Rival { kind: :unknown, length: unknown_length }

pub fn Rival.numbered(id: Int, length: Length) -> Rival { Rival { kind: :numbered(id), length } }

// A bag that may be hiding beside another where it isn't looked for. Its length is left out, so
// that no shadow can rule it out.
pub fn Rival.hidden(id: Int) -> Rival { Rival.numbered(id, unknown_length) }

pub fn Rival.nameless(length: Length) -> Rival { Rival { kind: :nameless, length } }

// A stranger without even a guess at its length may be any suitcase.
pub fn Rival.stranger(length: Length) -> Rival {
  if length == unknown_length { unknown_rival } else { Rival { kind: :stranger, length } }
}

pub fn Rival.id(self) -> Int? {
  if @kind is :numbered(id) { id } else { none }
}

// Whether it's a bag that was followed, and so may have changed places with the one that doubts it.
pub fn Rival.is_partner(self) -> Bool {
  match @kind {
    :numbered(_) | :nameless => true
    :stranger | :unknown => false
  }
}

// Whether a shadow that fits another bag can't be this one's. A shorter rival may be hiding in it,
// so one whose number is `nearby` has to cast its own.
pub fn Rival.is_ruled_out(self, shadow: Shadow, nearby: [Int]) -> Bool {
  if not @length.is_measured { return false }
  if @length.shortest() > shadow.length() { return true }
  @length.longest() < shadow.length() and not (@id() is some(id) and nearby.has(id))
}

// ## As earlier releases saved it

pub Rival is store.Row {
  version = 2
  fn upgrade(take old: RivalV1) -> Rival { old.upgraded() }
}

data RivalV1 { id: Int?, length: Length }

pub RivalV1 is store.Row

// No bag is number 0, so that stood for a nameless one.
fn RivalV1.upgraded(self) -> Rival {
  id = @id else return Rival.stranger(@length)
  if id == 0 { Rival.nameless(@length) } else { Rival.numbered(id, @length) }
}

test "each kind of rival that an earlier release saved keeps its kind" {
  length = Length { mm: 700, is_measured: true }
  expect RivalV1 { id: 7, length }.upgraded() == Rival { kind: :numbered(7), length }
  expect RivalV1 { id: 0, length }.upgraded() == Rival { kind: :nameless, length }
  expect RivalV1 { id: none, length }.upgraded() == Rival { kind: :stranger, length }
  expect RivalV1 { id: none, length: unknown_length }.upgraded() == unknown_rival
}

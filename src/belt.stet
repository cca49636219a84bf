// One belt, and what its controller's reports do to it.
import server/store
import ./layout { BeltPlan }
import ./odometer { Odometer, Time }

pub type Belt { pub readonly odometer: Odometer = Odometer() }

pub Belt is store.Row

pub fn Belt.new() -> Belt { Belt {} }

pub fn Belt.travel(self) -> Int { @odometer.travel() }

pub fn Belt.record_count(edit self, plan: BeltPlan, count: u32, time: Time) {
  _ = @odometer.record(count, plan.um_per_count, time)
}

// A package's time in the freezer. Days are counted from the week's first night.

// How groceries are kept as the week begins.
pub type Storage = fresh | frozen | thawed

// It's frozen on one day, and would keep there until another. `thawed_for` is the day of the dinner
// that it's taken out for. No dinner before `held_until` may have it.
pub data Freezing { on: Int, until: Int, thawed_for: Int? = none, held_until: Int = 0 }

// Whether a dinner could have it out of the freezer as early as this.
pub fn Freezing.can_thaw_for(self, day: Int) -> Bool { @on < day and @held_until <= day }

pub spec fn Freezing.is_in_order(self) -> Bool {
  @on <= @until and if @thawed_for is some(day) { @on < day } else { true }
}

pub fn Freezing.is_thawed_by(self, day: Int) -> Bool { @thawed_for is some(night) and night <= day }

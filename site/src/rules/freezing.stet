// A package's time in the freezer. Days are counted from the week's first night.
import ./days { Day }
import ./spans { Span }

// How groceries are kept as the week begins.
pub type Storage = fresh | frozen | thawed

// A reminder that's ticked, for some packages and the dinner on `day`. If that dinner no longer
// wants the food, one on the day before may have it.
pub data Thaw { span: Span, day: Day, is_wanted: Bool }

// It's frozen on one day, and would keep there until another. `thawed_for` is the day of the dinner
// that it's taken out for. No dinner before `held_until` may have it.
pub data Freezing {
  on: Int,
  until: Int,
  thawed_for: Day? = none,
  is_ticked: Bool = false,
  held_until: Int = 0,
}

// Packages that are ticked as thawed come out on that day, whatever the dinners need.
pub fn Freezing.with_ticks(self, span: Span?, thaws: [Thaw]) -> Freezing {
  claim result.on == @on and result.until == @until
  claim if @is_in_order() { result.is_in_order() }

  own = span else return self
  thaw = thaws.first_where(it => it.day > @on and own.is_among([it.span])) else return self
  held_until = if thaw.is_wanted { Int(thaw.day) } else { thaw.day - 1 }
  Freezing { ..self, thawed_for: thaw.day, is_ticked: true, held_until }
}

// Whether a dinner could have it out of the freezer as early as this.
pub fn Freezing.can_thaw_for(self, day: Int) -> Bool { @on < day and @held_until <= day }

pub spec fn Freezing.is_in_order(self) -> Bool {
  @on <= @until and if @thawed_for is some(day) { @on < day } else { true }
}

pub fn Freezing.is_thawed_by(self, day: Int) -> Bool { @thawed_for is some(night) and night <= day }

// How a food is sold, and how long it keeps. Sizes are in hundredths of the food's unit.
import ./days { FrozenTime, KeepingTime }
import ./freezing { Storage }

pub type PackageSize = Size where it > 0

// `daily_sizes` has its size on each of the week's days, if that has changed since the first.
pub data Packaging {
  size: Size,
  keeps_sealed: KeepingTime,
  keeps_opened: KeepingTime,
  keeps_frozen: FrozenTime? = none,
  daily_sizes: [PackageSize; 7]? = none,
} where size > 0

pub fn Packaging.size_on(self, trip: Int) -> PackageSize { @daily_sizes?.get(trip) else @size }

// How long a sealed package keeps from the day that it's bought.
pub spec fn Packaging.keeps(self, storage: Storage) -> Int {
  if storage == :frozen { @keeps_frozen else @keeps_sealed } else { @keeps_sealed }
}

// How a food is sold, and how long it keeps. Sizes are in hundredths of the food's unit.
import ./days { FrozenTime, KeepingTime }
import ./freezing { Storage }

pub type PackageSize = Size where it > 0

// `sizes` has the size that a trip would buy on each of the week's days. A package that the family
// already has carries its own, in its Lot.
pub data Packaging {
  sizes: [PackageSize; 7],
  keeps_sealed: KeepingTime,
  keeps_opened: KeepingTime,
  keeps_frozen: FrozenTime? = none,
}

// How long a sealed package keeps from the day that it's bought.
pub spec fn Packaging.keeps(self, storage: Storage) -> Int {
  if storage == :frozen { @keeps_frozen else @keeps_sealed } else { @keeps_sealed }
}

// What's been ticked off a list, until each package is followed as a lot.
import ./counted { packages_unpacked }
import ./days { Day }
import ./freezing { Storage, Thaw }
import ./lots { Lot, Origin }
import ./spans { Span }

// The packages of one tick that aren't followed as lots yet. They stay here until a dinner has used
// up what's at home, or else until their trip's last dinner is over.
pub type Bag { pub readonly sample: Lot, pub readonly packages: Size }
  // The sample is one of its packages, which are all alike, and has the numbers of them all.
  claim @sample.origin is :ticked(_, _)
    and @sample.uses.is_empty()
    and @sample.amount == @sample.size

pub fn Bag.new(take sample: Lot, packages: Size) -> Bag {
  proved require sample.origin is :ticked(_, _)
    and sample.uses.is_empty()
    and sample.amount == sample.size

  Bag { sample, packages }
}

// So many of its next packages, after skipping some.
fn Bag.lot_of(self, packages: Size, skipped: Size = 0) -> Lot {
  span =
    @sample.span.map(all => Span { ..all, first: all.end() - @packages + skipped, count: packages })
  @sample.repeated(packages, span)
}

// How much of it a night that relies on this trip could use.
pub spec fn Bag.usable_on(self, day: Int, trip: Int) -> Int {
  if @sample.origin.trip() == trip and @sample.is_good_on(day) {
    @packages * @sample.size
  } else {
    0
  }
}

pub spec fn have_nothing_for(bags: [Bag], day: Int, trip: Int) -> Bool {
  every bag in bags { bag.usable_on(day, trip) == 0 }
}

// Opens as few packages as will give what's wanted, or else all of them.
internal fn Bag.open(edit self, day: Day, trip: Int, wanted: Size) -> Lot? {
  proved require trip <= day and @sample.is_settled_by(day)
  spec given = min(wanted, (old self).usable_on(day, trip))
  claim @sample == old @sample
  claim given == wanted or @usable_on(day, trip) == 0
  claim if result is some(lot) {
    lot.is_opened_for(day, trip)
      and lot.is_like(@sample)
      and (every night: Day, on: Int {
        night >= day
          or on > trip
          or lot.on_hand(night, on) == 0
          or (old self).usable_on(night, on) > 0
      })
      and lot.packages() + @packages == old @packages
      and lot.uses[0].amount == given
      and given > 0
      and (given == wanted or lot.left == 0)
  } else {
    given == 0 and @packages == old @packages
  }

  packages = min(@packages, wanted.ceil_div(@sample.size))
  if packages == 0 or @sample.origin.trip() != trip or @sample.usable_on(day) == 0 { return none }
  var lot = @lot_of(packages)
  _ = lot.draw(day, wanted)
  @packages -= packages
  lot
}

// Takes out so many of its next packages, each by itself.
internal fn Bag.unpack(edit self, packages: Size) -> List<Lot> {
  proved require packages <= @packages
  claim @sample == old @sample and @packages == old @packages - packages
  claim every lot in result { lot.unnumbered() == @sample.unnumbered() }
  claim every origin: Origin, storage: Storage, size: Int {
    is_alike = @sample.origin == origin and @sample.storage == storage and @sample.size == size
    packages_unpacked(result, origin, storage, size) == if is_alike { packages } else { 0 }
  }

  singles = List.filled_by(packages, skipped => @lot_of(1, skipped: skipped))
  @packages -= packages
  singles
}

internal fn Bag.freeze(edit self, day: Day, until: Int, thaws: [Thaw]) {
  proved require day > @sample.last_good_day() or day <= until

  @sample.freeze(day, until, thaws)
}

pub spec fn packages_bagged(bags: [Bag], origin: Origin, storage: Storage, size: Int) -> Int {
  bags.sum(bag => {
    if bag.sample.origin == origin and bag.sample.storage == storage and bag.sample.size == size {
      Int(bag.packages)
    } else {
      0
    }
  })
}

// Follows each cooked portion to the one place where it ends up. Days are counted from the first
// night of the week, so something that was cooked earlier has a negative day.

pub const freezer_days = 90

// A batch is cooked for one of the week's dinners, or else was at home already.
pub type Source = dinner | home(id: Int)

// With `is_frozen`, whatever isn't eaten by `fridge_until` is kept in the freezer.
pub data Batch {
  source: Source,
  dish: Int,
  portions: Size,
  cooked_on: Int,
  fridge_until: Int,
  is_frozen: Bool,
}

pub spec fn last_good_day(batch: Batch) -> Int {
  if batch.is_frozen { batch.cooked_on + 90 } else { batch.fridge_until }
}

pub fn Batch.good_until(self) -> Int {
  claim result == last_good_day(self)

  if @is_frozen { @cooked_on + freezer_days } else { @fridge_until }
}

pub fn Batch.is_pot_of(self, day: Int) -> Bool { @source == :dinner and @cooked_on == day }

// Lunches are packed on their helping's night, and eaten on a later day.
pub type Serving = fresh | reheated | ingredient | lunch(eaten_on: Int)

pub fn Serving.is_left_over(self) -> Bool { self is :reheated | :ingredient }

// The portions of one dish that a night calls for.
pub data Helping { day: Int, dish: Int, portions: Size, serving: Serving }

// The claims judge by this, and never by `can_feed`, so that a slip there can't excuse itself.
// A fresh helping or a lunch comes from that night's pot, and any other from what was cooked on an
// earlier day. A lunch is packed before the rest is frozen, so it has only the fridge's time.
pub spec fn suits(batch: Batch, helping: Helping) -> Bool {
  age = helping.day - batch.cooked_on
  is_right_age = match helping.serving {
    :fresh => age == 0 and batch.source == :dinner
    :lunch(eaten_on) => age == 0 and batch.source == :dinner and eaten_on <= batch.fridge_until
    :reheated | :ingredient => age >= 1
  }

  batch.dish == helping.dish and helping.day <= last_good_day(batch) and is_right_age
}

pub fn Batch.can_feed(self, helping: Helping) -> Bool {
  claim result == suits(self, helping)

  is_ready = match helping.serving {
    :fresh => @is_pot_of(helping.day)
    :lunch(eaten_on) => @is_pot_of(helping.day) and eaten_on <= @fridge_until
    else => @cooked_on < helping.day
  }

  @dish == helping.dish and is_ready and helping.day <= @good_until()
}

// A portion has just one fate, so it can't be eaten twice or go missing.
pub type Fate = eaten(helping: Size) | frozen | wasted
pub data Portion { batch: Size, fate: Fate }

// A portion names its batch and its helping by their places in these lists.
pub type Ledger {
  pub readonly batches: List<Batch>,
  pub readonly helpings: List<Helping>,
  pub readonly portions: List<Portion>,
}
  // Every portion that's cooked is accounted for, and there are no others.
  claim every portion in @portions { portion.batch < @batches.size }
  claim every at in 0..@batches.size {
    @portions.count(portion => portion.batch == at) == @batches[at].portions
  }
  claim @portions.size == @batches.sum(batch => batch.portions)
  // Nobody eats the wrong dish, one that isn't cooked yet, or one that's past its keeping time.
  claim every portion in @portions {
    if portion.fate is :eaten(at) {
      at < @helpings.size and suits(@batches[portion.batch], @helpings[at])
    }
  }

// Serves the helpings in the order given, each from the portions that will go off soonest.
pub fn serve(batches: [Batch], helpings: [Helping], last_day: Int) -> Ledger {
  claim is_permutation(result.batches, batches) and result.helpings == helpings

  // A helping never gets too much, and only gets too little if nothing that suits it was left when
  // its turn came.
  claim every at in 0..helpings.size { result.served(at) <= helpings[at].portions }
  claim every at in 0..helpings.size {
    result.served(at) == helpings[at].portions or result.had_nothing_for(at)
  }

  claim every portion in result.portions {
    is_rightly_left(portion, result.batches[portion.batch], last_day)
  }

  soonest_first = batches.sorted_by(batch => batch.good_until())
  portions = dish_up(soonest_first, last_day)
  var ledger = Ledger { batches: soonest_first, helpings: [], portions }
  for helping in helpings { ledger.feed(helping) }

  ledger
}

// Every portion that suits this helping has gone to it, or to an earlier one.
pub spec fn Ledger.had_nothing_for(self, helping: Size) -> Bool {
  helping < @helpings.size and every portion in @portions {
    if suits(@batches[portion.batch], @helpings[helping]) {
      portion.fate is :eaten(eater) and eater <= helping
    }
  }
}

// What nobody eats is frozen if it's in the freezer and outlasts the week, and is otherwise wasted.
pub spec fn is_rightly_left(portion: Portion, batch: Batch, last_day: Int) -> Bool {
  portion.fate is :eaten(_)
    or (portion.fate == :frozen) == (batch.is_frozen and last_good_day(batch) > last_day)
}

// Lays out every portion, with the fate that it has if nobody eats it.
fn dish_up(batches: [Batch], last_day: Int) -> List<Portion> {
  claim every portion in result {
    portion.batch < batches.size
      and portion.fate is not :eaten(_)
      and is_rightly_left(portion, batches[portion.batch], last_day)
  }

  claim every at in 0..batches.size {
    result.count(portion => portion.batch == at) == batches[at].portions
  }

  claim result.size == batches.sum(batch => batch.portions)

  var portions = List<Portion>()
  for done, batch in batches {
    invariant every portion in portions { portion.batch < done and portion.fate is not :eaten(_) }

    fate = if batch.is_frozen and batch.good_until() > last_day { Fate.frozen } else { Fate.wasted }
    portions += List.filled(batch.portions, Portion { batch: done, fate })
  }

  portions
}

fn Ledger.feed(edit self, helping: Helping) {
  claim @batches == old @batches and @helpings == old @helpings + [helping]
  claim @only_fed(old self, old @helpings.size)
  claim @served(old @helpings.size) <= helping.portions
  claim @served(old @helpings.size) == helping.portions or @had_nothing_for(old @helpings.size)

  // No earlier helping loses a portion to this one.
  claim every at in 0..old @helpings.size { @served(at) == (old self).served(at) }

  number = @helpings.size
  @helpings.push(helping)
  var served = 0
  for next in 0..@portions.size {
    invariant served == @served(number) and served <= helping.portions
    invariant served == helping.portions or every at in 0..next {
      @portions[at].fate is :eaten(_) or not suits(@batches[@portions[at].batch], helping)
    }

    is_free = @portions[next].fate is not :eaten(_)
    if served < helping.portions and is_free and @batches[@portions[next].batch].can_feed(helping) {
      @portions[next].fate = :eaten(number)
      served += 1
    }
  }
}

// Each portion is as it was before, unless it was spare and has gone to this helping.
spec fn Ledger.only_fed(self, before: Ledger, helping: Size) -> Bool {
  @portions.size == before.portions.size and every at in 0..@portions.size {
    (was, now) = (before.portions[at], @portions[at])
    now == was
      or (now.batch == was.batch and was.fate is not :eaten(_) and now.fate == :eaten(helping))
  }
}

pub fn Ledger.served(self, helping: Size) -> Size {
  @portions.count(portion => portion.fate == :eaten(helping))
}

pub data Tally { cooked: Size, eaten: Size, frozen: Size, wasted: Size }

pub fn tally(portions: [Portion]) -> Tally {
  claim result.cooked == portions.size
  claim result.cooked == result.eaten + result.frozen + result.wasted
  claim result.frozen == portions.count(portion => portion.fate is :frozen)
  claim result.wasted == portions.count(portion => portion.fate is :wasted)

  Tally {
    cooked: portions.size,
    eaten: portions.count(portion => portion.fate is :eaten(_)),
    frozen: portions.count(portion => portion.fate == :frozen),
    wasted: portions.count(portion => portion.fate == :wasted),
  }
}

pub fn Ledger.portions_of(self, batch: Size) -> List<Portion> {
  @portions.filter(portion => portion.batch == batch)
}

// Some portions that go from one batch to one helping.
pub data Flow { batch: Batch, helping: Helping, portions: Size }

pub fn Flow.is_thawed(self) -> Bool {
  @batch.is_frozen and (@batch.source != :dinner or @helping.day > @batch.fridge_until)
}

pub fn Ledger.flows(self) -> List<Flow> {
  var flows = List<Flow>()
  for from, batch in @batches {
    own = @portions_of(from)
    for to, helping in @helpings {
      portions = own.count(portion => portion.fate == :eaten(to))
      if portions > 0 { flows.push(Flow { batch, helping, portions }) }
    }
  }

  flows
}

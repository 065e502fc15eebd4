// The foods that a family buys, and the recipes that it makes of them.
import fields
import ./days { FrozenTime, KeepingTime }

pub type Hundredths = Decimal(2)
pub type Amount = Hundredths where 0.01 <= it <= 99_999.00, "Enter an amount from 0.01 to 99,999."
pub type Count = Int where 1 <= it <= 99, "Enter a whole number from 1 to 99."
pub type Minutes = Int where 1 <= it <= 1440, "Enter from 1 to 1,440 minutes."

pub table Unit | one: Str | many: Str {
  item         | ""       | ""
  ounce        | "oz"     | "oz"
  pound        | "lb"     | "lb"
  cup          | "cup"    | "cups"
  tablespoon   | "tbsp"   | "tbsp"
  gram         | "g"      | "g"
  milliliter   | "ml"     | "ml"
  slice        | "slice"  | "slices"
  stalk        | "stalk"  | "stalks"
  head         | "head"   | "heads"
}

pub type Container = pack | bag | box | bottle | bunch | can | carton | jar | tub | loose

pub table Aisle | label: Str {
  produce       | "Produce"
  meat          | "Meat and fish"
  dairy         | "Dairy and eggs"
  bakery        | "Bakery"
  shelf         | "Cans and dry goods"
  frozen        | "Frozen"
}

pub data Food {
  key id: Int,
  name: Text,
  container: Container,
  package_size: Amount,
  unit: Unit,
  keeps_sealed: KeepingTime,
  keeps_opened: KeepingTime,
  aisle: Aisle,
  keeps_frozen: FrozenTime? = none,  // Without it, freezing isn't offered.
}

pub Food is fields.Fields

// The size of packages that are at home or ticked off. If they were saved without one, it's the
// food's present size.
pub fn Food.owned_size(self, saved: Amount?) -> Amount { saved else @package_size }

// How long a sealed package keeps from the day that it's bought. Only a damaged plan buys a food to
// freeze that has no time for that, and then it's given no longer than in the fridge.
pub fn Food.keeps(self, to_freeze: Bool) -> KeepingTime {
  if to_freeze and @keeps_frozen is some(days) { days } else { @keeps_sealed }
}

// A dish has its picture's hue wherever it's drawn.
pub table Picture | emoji: Str | hue: Int {
  chicken         | "🍗"       | 65
  stew            | "🍲"       | 185
  flatbread       | "🫓"       | 90
  taco            | "🌮"       | 105
  chili           | "🌶️"       | 350
  cheese          | "🧀"       | 80
  pasta           | "🍝"       | 305
  egg             | "🍳"       | 130
  rice            | "🍚"       | 275
  fish            | "🐟"       | 225
  tomato          | "🍅"       | 10
  pizza           | "🍕"       | 45
  salad           | "🥗"       | 145
  curry           | "🍛"       | 75
  noodles         | "🍜"       | 325
  burger          | "🍔"       | 55
  steak           | "🥩"       | 0
  pie             | "🥧"       | 250
}

pub data Ingredient { food: Int, amount: Amount }

// The leftovers of another dish that a recipe starts from, as a soup does from a roast.
pub data Base { recipe: Int, portions: Count }

pub data Recipe {
  key id: Int,
  name: Text,
  picture: Picture,
  minutes: Minutes,
  portions: Count,
  keeps: KeepingTime,
  ingredients: List<Ingredient>,
  base: Base? = none,
}

pub table Scale  | halves: Size | label: Str {
  half           | 1            | "Half batch"
  single         | 2            | "1 batch"
  one_and_a_half | 3            | "1½ batches"
  double         | 4            | "2 batches"
  triple         | 6            | "3 batches"
  quadruple      | 8            | "4 batches"
}

// What a batch takes is rounded up and what it makes is rounded down, so that nobody goes hungry.
pub fn Scale.takes(self, amount: Size) -> Size { (amount * @halves).ceil_div(2) }
pub fn Scale.makes(self, portions: Size) -> Size { portions * @halves / 2 }

pub fn Recipe.amount_of(self, food: Int) -> Size {
  @ingredients.filter(line => line.food == food).sum(line => line.amount.units)
}

// The smallest batch that makes this many portions, if any does.
pub fn Recipe.scale_for(self, portions: Int) -> Scale? {
  Scale.all.first_where(scale => scale.makes(@portions) >= portions)
}

expect (Scale.half.takes(5), Scale.half.makes(5), Scale.triple.makes(5)) == (3, 2, 15)

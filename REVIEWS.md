# Reviews

## January 8, 2027, at 5ec72f7

Tried in the test browser and in Chromium: 2 to 20 lunches, with every first night of the week, on
screen and in print; nights that are past; old and new batches of one dish; moving the week and
starting the next; a copy that's restored, and one that's cut short; full storage; Ctrl+Z in a form;
odd names and keeping times; and 1,813 portions in a week. I also ran 1,500 random sequences of up
to 40 edits, ticks, remedies, freezings and passing days through the rules. None panicked, lunches
changed no list, and every remedy changed or ended its warning. Lunches also held up in two tabs at
once, and when their dinner was dragged, replaced and brought back by Undo.

Each case starts from the example on Monday, March 1, 2027.

### Bugs

**1. A new package size changes food that was bought from a paper list.**

- Input: make Friday's chili 2 batches, and tick nothing. On Thursday, Friday's list rightly asks
  for a bunch of celery ("Need 8 stalks, less 4 stalks at home"). Change Celery's package size from
  8 to 12.
- Right: Friday's list still asks for celery. README.md says that a past list with no ticks counts
  as all bought, and that changing a package size never changes how much food you have. Monday's
  bunch had 8 stalks, and Wednesday's soup used 4.
- Seen: Monday's bunch grows to 12. Celery leaves Friday's list, which says "Already at home:
  Celery", and the chili is 4 stalks short with no warning. It reaches next week too: on March 8,
  change Carrots from 8 to 20 and start next week, and At home has 14 carrots in place of 2.

**2. Old leftovers of the same dish get the blame for a short dinner, and "Cook more" goes.**

- Input: cook Roast chicken on Sunday, and start next week. Cook Roast chicken on Friday with 4
  lunches, and Chicken soup on Saturday.
- Right: "Short by 1 portion. Roast chicken from Friday runs out.", with "Cook more on Friday", as
  in the ticket's case 2. Friday's roast keeps until March 15, and a larger batch would do. The page
  says just that once last Sunday's roast, which no night eats, is removed from At home.
- Seen: "Short by 1 portion. Roast chicken keeps only until Wednesday.", with no remedy, on a card
  that also says "1 portion of Roast chicken from Friday". It reads as if the soup used spoiled
  chicken. Case 2 itself goes the same way if At home has 1 portion of roast from February 26.

### For the owner to decide

Each of these looks deliberate, and most are in README.md, but each could hurt someone.

1. **A past list with no ticks follows later changes, with no warning.** On Tuesday, pack 3 lunches
   and take "Cook more on Tuesday". The night says "Pack 3 lunches", though that needs a second box
   of mushrooms, which has just been added to yesterday's list. Cook Fried rice on Thursday, chosen
   that day, and next week begins with 8 eggs and 3 cups of rice that nobody bought. Food also
   vanishes: buy Friday's beef on Monday to freeze, remove the chili on Wednesday, and the 2 frozen
   packs are gone.
2. **Moving the week serves eaten portions again.** Reheat the 4 frozen portions of ziti on Tuesday.
   On Wednesday, move the week to March 3. Nothing is asked, and March 9 eats the same 4 portions
   with no warning. The carrots that Monday used are back, and Monday's leftover roast is gone.
   SPEC.md says that a portion is never eaten twice without a warning. Should this ask first?
3. **An open package at home ignores "Days it keeps open".** Edit the can of Black beans to "It's
   already open", with 10 oz. It keeps the sealed can's date, September 17, and Friday's chili uses
   it with no warning, though open beans keep 3 days.
4. **The limit of 99 packages loses food that's sold by the gram.** Make Ground beef loose, in
   grams, with a size of 1, and have the chili take 900. Tick it on Friday and call off that trip:
   At home gets 99 g, and the chili is short by 801 g. Remove the chili instead, and only 99 g are
   shown to spoil.
5. **Food that was left unticked is carried over.** On Friday, tick only the onions. Next week
   begins with 14 oz of crushed tomatoes and 5 portions of chili, though no tomatoes or beef were
   ticked.
6. **A dinner that lacks its food still makes its portions.** Pack 2 on Monday, and call off that
   trip. Monday is warned that it has no chicken, and still says "Pack 2 lunches for Tuesday".
   Wednesday's soup isn't warned about its roast.
7. **Some missing lunches have no remedy.** Quesadillas keep 2 days, so Friday's lunches are never
   packed, even with "Freeze the rest". Nor is a larger batch offered for 20 lunches of pasta, since
   four batches would be too few. The ticket says to pack what there is and offer "Cook more".
8. **Thirds can cost a package.** With 2/3 cup of cream in the pasta, 3 batches need "2.01 cups",
   and the list asks for 2 cartons of 2 cups.

## January 8, 2027, second review, at c994251

This one looks where the first didn't, and repeats none of its findings. Tried in the test browser
and in Chromium: the freezer and its reminders; ticks before the week begins; correcting At home,
Family and Recipes in midweek; typed amounts; names and searches; double clicks; midnight in another
time zone; printing in dark mode; and a phone with nine people and long names. I also ran 12,000
random sequences of up to 24 steps through the rules, mostly ticks, freezing, thawing and trips.
None panicked, and calling off a trip never changed how much food there was. On an empty week, a
click takes 0.1 s with 30 recipes, 0.7 s with 100, and 2 s with 200 recipes and 300 foods.

Each case starts from the example on Monday, March 1, 2027.

### Bugs

**1. Correcting a thawed line at home makes it fresh, and the page offers to freeze it again.**

- Input: enter 2 packs of Ground beef in the freezer, until May 1. On Thursday, tick "Thaw 2 packs
  of Ground beef for Friday", and remove the chili. At home says "2 packs of 1 lb in the freezer.
  Thawed for Friday, until Mar 6". On Friday, edit that line to match the kitchen: clear "It's in
  the freezer", and set Use by to March 6.
- Right: the beef stays thawed, and spoils after Saturday with no offer. README.md says that ticked
  packages stay thawed, and that groceries are never frozen twice. The same form protects a line
  that was carried over thawed: "It has been thawed, so it can't be frozen again."
- Seen: the form gives no warning, and the bar offers "Freeze it on Friday". Take that, and next
  week has the beef in the freezer until June 3. Clearing the box and leaving the date is worse: the
  beef is carried over as fresh until May 1, and Tacos on March 14 use it, with no warning and no
  beef on the list.

**2. Meat that's ticked off before the week begins loses its note to freeze it.**

- Input: call off Friday's trip. On Sunday, start next week, cook Tacos on Friday, and take "Buy it
  on Monday and freeze it". Monday says "Freeze 1 pack of Ground beef". Shop that same Sunday, and
  tick off "Ground beef, to freeze".
- Right: the week and the menu still say to freeze it, as they do for a tick on any of the week's
  own days. The beef keeps two days, and the plan counts on it for five. A reminder to thaw that
  falls before the week is shown on the first night.
- Seen: the tick removes the note from the night and the menu, just when it's needed. The bar says
  "In the freezer", and Thursday still says to thaw it. Only the struck-out line says "to freeze".

**3. "Freeze it today" is offered for a pot that's empty.**

- Input: reheat Mushroom pasta on Sunday, and look at it on Wednesday. Tuesday's dinner ate all 4
  portions.
- Right: "Short by 4 portions. Mushroom pasta from Tuesday runs out.", with no remedy, since there's
  nothing to freeze and it's too late to cook more.
- Seen: "Short by 4 portions. Mushroom pasta keeps only until Friday.", with "Freeze it today".
  Taking that freezes nothing, and Sunday is still short by 4. Chicken soup on Sunday goes the same
  way on Thursday, when all that's left of it is Saturday's dinner.

**4. The search under Foods doesn't go by the aisle that it shows.**

- Input: type "cans", or "Meat and fish", in "Find a food".
- Right: the five foods under "Cans and dry goods", or the three under "Meat and fish", just as
  "dairy" finds its four.
- Seen: no foods. The five are found by "shelf", which none of their rows says.

### For the owner to decide

1. **New groceries are dated the week's last day, whatever they are.** Add 2 packs of Salmon fillets
   under At home, and leave the date. Salmon keeps 2 days, yet Sunday's dinner uses them with no
   warning. A chicken that's added to the freezer gets March 7 too, so next week drops it.
2. **Family and Recipes rewrite nights that are past.** Remove Ana on Thursday, and the portions
   that she ate come back: the roast has 3 spare in place of 2, and feeds three that night with no
   warning. SPEC.md says that a portion is never eaten twice without one. Or tick Monday's list and
   remove the recipe for Roast chicken on Thursday: next week has the potatoes that it used.
3. **Food that's added in midweek goes to past dinners.** Cook Tacos on Tuesday, and tick Monday's
   list. On Thursday, enter 2 packs of beef under At home for the chili. Tuesday's tacos take one,
   the pack that they really used is shown to spoil, and Friday's list asks for another.
4. **A paper list can gain frozen food after the trip.** Call off Friday's trip, and buy the beef on
   Monday to freeze, with no ticks. On Thursday, tick the reminder and move the chili to Sunday.
   Monday now says to freeze 4 packs, and Saturday to thaw 2 that nobody bought, with no warning.
   It's the first review's gap 1, though here the page knows that 2 were bought.
5. **"Freeze it today" leaves nothing to do today.** Take it on Wednesday for Monday's roast, and
   the menu says "Freeze 2 portions" under Monday.
6. **A list can call unticked food "Already at home".** Tick all of Monday's list but the celery. On
   Friday the chili is warned, but Friday's list says "Already at home: Celery", and the copied list
   has neither celery nor the warning.
7. **One week's exceptions become the routine.** Mark Ben as away on Monday, and add a trip on
   Wednesday. Next week has both, and neither the question before it nor README.md says so.
8. **Enter can pick the wrong ingredient.** With a food called Brown rice, typing "Rice" in a recipe
   and pressing Enter adds Brown rice, though Rice matches exactly.

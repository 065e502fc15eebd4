# Reviews

## January 8, 2027, at 5ec72f7

Tried in the test browser and in Chromium: 2 to 20 lunches, with every first night of the week, on
screen and in print; nights that are past; old and new batches of one dish; moving the week and
starting the next; a copy that's restored, and one that's cut short; full storage; Ctrl+Z in a form;
odd names and keeping times; and 1,813 portions in a week. I also ran 1,500 random sequences of up
to 40 edits, ticks, remedies, freezings and passing days through the rules. None panicked, lunches
changed no list, and every remedy changed or ended its warning. Lunches also held up in two tabs at
once, and when their dinner was dragged, replaced and brought back by Undo.

Each case starts from the example on Monday, March 1, 2027.

### Bugs

**1. A new package size changes food that was bought from a paper list.**

- Input: make Friday's chili 2 batches, and tick nothing. On Thursday, Friday's list rightly asks
  for a bunch of celery ("Need 8 stalks, less 4 stalks at home"). Change Celery's package size from
  8 to 12.
- Right: Friday's list still asks for celery. README.md says that a past list with no ticks counts
  as all bought, and that changing a package size never changes how much food you have. Monday's
  bunch had 8 stalks, and Wednesday's soup used 4.
- Seen: Monday's bunch grows to 12. Celery leaves Friday's list, which says "Already at home:
  Celery", and the chili is 4 stalks short with no warning. It reaches next week too: on March 8,
  change Carrots from 8 to 20 and start next week, and At home has 14 carrots in place of 2.

**2. Old leftovers of the same dish get the blame for a short dinner, and "Cook more" goes.**

- Input: cook Roast chicken on Sunday, and start next week. Cook Roast chicken on Friday with 4
  lunches, and Chicken soup on Saturday.
- Right: "Short by 1 portion. Roast chicken from Friday runs out.", with "Cook more on Friday", as
  in the ticket's case 2. Friday's roast keeps until March 15, and a larger batch would do. The page
  says just that once last Sunday's roast, which no night eats, is removed from At home.
- Seen: "Short by 1 portion. Roast chicken keeps only until Wednesday.", with no remedy, on a card
  that also says "1 portion of Roast chicken from Friday". It reads as if the soup used spoiled
  chicken. Case 2 itself goes the same way if At home has 1 portion of roast from February 26.

### For the owner to decide

Each of these looks deliberate, and most are in README.md, but each could hurt someone.

1. **A past list with no ticks follows later changes, with no warning.** On Tuesday, pack 3 lunches
   and take "Cook more on Tuesday". The night says "Pack 3 lunches", though that needs a second box
   of mushrooms, which has just been added to yesterday's list. Cook Fried rice on Thursday, chosen
   that day, and next week begins with 8 eggs and 3 cups of rice that nobody bought. Food also
   vanishes: buy Friday's beef on Monday to freeze, remove the chili on Wednesday, and the 2 frozen
   packs are gone.
2. **Moving the week serves eaten portions again.** Reheat the 4 frozen portions of ziti on Tuesday.
   On Wednesday, move the week to March 3. Nothing is asked, and March 9 eats the same 4 portions
   with no warning. The carrots that Monday used are back, and Monday's leftover roast is gone.
   SPEC.md says that a portion is never eaten twice without a warning. Should this ask first?
3. **An open package at home ignores "Days it keeps open".** Edit the can of Black beans to "It's
   already open", with 10 oz. It keeps the sealed can's date, September 17, and Friday's chili uses
   it with no warning, though open beans keep 3 days.
4. **The limit of 99 packages loses food that's sold by the gram.** Make Ground beef loose, in
   grams, with a size of 1, and have the chili take 900. Tick it on Friday and call off that trip:
   At home gets 99 g, and the chili is short by 801 g. Remove the chili instead, and only 99 g are
   shown to spoil.
5. **Food that was left unticked is carried over.** On Friday, tick only the onions. Next week
   begins with 14 oz of crushed tomatoes and 5 portions of chili, though no tomatoes or beef were
   ticked.
6. **A dinner that lacks its food still makes its portions.** Pack 2 on Monday, and call off that
   trip. Monday is warned that it has no chicken, and still says "Pack 2 lunches for Tuesday".
   Wednesday's soup isn't warned about its roast.
7. **Some missing lunches have no remedy.** Quesadillas keep 2 days, so Friday's lunches are never
   packed, even with "Freeze the rest". Nor is a larger batch offered for 20 lunches of pasta, since
   four batches would be too few. The ticket says to pack what there is and offer "Cook more".
8. **Thirds can cost a package.** With 2/3 cup of cream in the pasta, 3 batches need "2.01 cups",
   and the list asks for 2 cartons of 2 cups.

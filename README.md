# Dinners and Leftovers

A page that plans a week of dinners. It follows leftover portions and open packages from night to
night, and shows what will run short or spoil. It has no server, and saves your plan in the browser.
It's written in Stet, whose pages are experimental, and has only been tried in Chromium.

    stet run --watch    # serves the page
    stet test           # runs the tests, some of which need Chromium
    stet prove          # proves the claims
    stet release        # writes the site to site/dist

## Using it

A first visit shows an example family, which you can change or clear under **Family**.

- **Week.** Drag a dish onto a night, or press it and pick one. Each night says who's home, how long
  there is to cook, and whether you shop that day. Arrows carry leftovers to the nights that eat
  them, and bars show each open package running down, and when it's frozen and thawed. Today is
  marked. An empty night offers dinners that would finish what's open, or use the freezer's
  food. *Start next week* carries over whatever is still good.
- **Shopping** has the menu, and a list for each trip to tick off, copy or print.
- **Recipes**, **Foods** and **At home** have your dishes, your store's package sizes, and what's in
  the kitchen and the freezer as the week begins.

Changes can be undone until the page is reloaded, or another tab changes the plan. A form that's
been typed in asks before it's closed, except by Cancel, and warns if another tab has changed the
thing that it's editing.

The plan is in the browser's plain storage, so a browser that's killed can lose the last minute's
changes. A plan that can't be read gives way to the example, and is set aside. Its exact text can be
downloaded from **Family**, and from a notice that stays until you hide it.

## Groceries at home

**The date that the form offers is a guess, so go by the label.** It's today plus the food's days:
frozen if it's in the freezer and has them, else open or sealed. It follows the food and both boxes
until you type a date, and then yours stands. On a saved line, changing the food or a box only ever
makes the date earlier, even if you change it back, so press Cancel after a slip.

**Taking a saved line out of the freezer makes it thawed,** and the form says so before you save.
It's offered an open package's date. Packages that you ticked as thawed never keep longer than that
tick allowed, whatever you type, then or in a later week. To correct a mistake, remove the line and
enter it again. These were left open, and are decided here:

- A thawed line stays thawed if its food is changed.
- If only some of a line's packages were ticked, those get a line of their own, and the rest have
  the date in the form. They also get one if the line isn't taken out of the freezer, but a new food
  or date would let them escape their tick.

## Package sizes

A past trip's unticked packages have the size that their food had on that trip's day, and keep it if
you tick them later. Today's trip and later ones take a new size. If the unit changes, all unticked
packages take the food's size, since their own was in the old unit. Packages that an earlier version
saved have the size that their food had when it saved them.

**To correct an old typo** on a past list, save the food with the right size and any other unit, and
then save it again with its own unit. No amounts are converted, so nothing else changes, but every
past list of that food takes that size. Ticked packages keep theirs, so untick them and tick them
again. Under At home, remove the line and enter it again.

## Lunches

A dinner that's cooked has **Lunches to pack**, from 0 to 20. The number follows its dinner when
that's moved or swapped, and goes when it's replaced.

- Each lunch is one portion of that night's pot, for the next day that's Monday to Friday.
- That night's dinner is served first, then its lunches, then later dinners, and *Freeze the rest*
  gets what remains. If the pot has too few, what there is gets packed, and the night is warned of
  how many are missing and offered *Cook more*. The number alone changes no shopping list.
- The night and the menu say how many are really packed. Lunches count as eaten in the week that
  they're packed, and the next week doesn't show them.

These were left open, and are decided here:

- **A lunch that wouldn't keep until its school day isn't packed,** since no portion is counted as
  eaten after its keeping time. Friday's fried rice keeps a day, so its lunches for Monday are
  missing, and the night says why. Their portions stay in the pot. *Freeze the rest* doesn't change
  that, since it only gets what the lunches leave, and so no remedy is offered.
- *Cook more* for lunches also makes up what that night's dinner lacks, and for a later dinner it
  also makes up that pot's missing lunches, since those are served first. As for any dinner, it
  isn't offered if four batches would be too few.

## The freezer

Nothing is frozen unless you ask, and each choice can be taken back where it's shown.

- **Keeps frozen** is 1 to 365 days from freezing. If it's blank, freezing that food isn't offered.
  It can't be blanked while the week freezes the food. Any food can be entered as in the freezer.
- **Buying to freeze** is offered to a dinner whose food won't keep from its trip, if that would
  work and the trip isn't past. The choice follows the dinner, and does nothing while fresh food
  would keep. The packages have their own line and tick, are frozen on the day they count as bought,
  and once ticked stay frozen if the dinner is dropped. If they're ticked before the same food's
  fresh line, they're held for their dinner until that's ticked too, so the order doesn't matter.
- **A note to freeze** is on the night and on the menu. What's to be frozen before the week begins
  is noted on the first night, with its date.
- **Saving what would spoil** is offered at its bar, and to any short dinner that it would help. The
  day is the latest of today, the week's first day, the day it counts as bought and its last dinner.
  Only what's left of that bar's packages, and good, after that day's dinner is frozen.
- **Thawing.** A dinner uses unfrozen food, then the freezer's, and only then buys. Frozen food
  serves from the day after it's frozen through its date. Whole packages are thawed, soonest date
  first, then open ones, then smaller ones. They keep as if opened on that dinner's day, never
  beyond their frozen date, and can't be frozen again.
- **A reminder** to thaw is on the night before and on the menu, and can be ticked from its day on.
  Ticked packages stay thawed whatever becomes of the dinner. An unticked reminder follows its
  dinner, which is warned on the day that its food may still be frozen.
- Frozen food stays frozen and thawed food stays thawed, with the same sizes and dates, next week
  and when a trip is called off.

These were left open, and are decided here:

- Food that's ticked off before its trip serves only nights from that trip on, even once it's
  frozen.
- Ticked food is unfrozen food, so an earlier dinner takes it before the freezer's. Now and then a
  line that's just been ticked asks again for that reason, and says so.
- A choice to freeze stays with its packages when they're ticked off, or their trip is called off
  after that. It doesn't pass to other packages, so a larger batch may need a new choice. Taking it
  back takes back all of that food's freezing on that night.
- Ticking a reminder also ticks its packages off their list, if they were to be bought to freeze.
  That doesn't make it a list that has ticks, and unticking the reminder undoes it.
- If ticked packages' dinner no longer needs that food, a dinner on the reminder's own day may have
  them. It gets a reminder of its own, and they keep from its day.
- An empty night isn't offered the freezer's food today, since it would be warned that it's frozen.
- A line under At home is as the week began, and notes what has since been frozen or ticked as
  thawed.
- Moving the week clears the freezing and thawing of nights that get a new date, after asking.

## The rules that it keeps

The proofs hold for any plan. They run from your recipes, dates, people and food at home to the
forecast, lists and warnings that the page is given to draw. They take the plan at its word, so all
of the rules below share these gaps:

- A planned dinner counts as cooked, even if it's short of a food.
- A line under At home is good until its date, which you may have typed. If it's already open, its
  food's days open don't shorten that. The date that the form offers is only tested.
- Only a tick records what you bought. The plan also counts on what a past list left unticked, and
  that changes whenever you change a dinner.
- Past nights follow the plan too. Removing a person or a recipe in midweek changes what they're
  taken to have eaten, without asking.
- If a tick has more than 99 packages to spare, or to put under At home when its trip is called off,
  the rest can be lost. That matters for food that's sold by the gram.

**A leftover portion is never eaten twice, before it's cooked or after its keeping time without a
warning.** The page never counts such a portion as eaten, and warns that the night is short. It's
proved that:

- A portion goes to at most one dinner or lunch, of that dish and within its keeping time. A dinner
  may have a frozen one for 90 days from cooking.
- It's reheated, or goes into another dish, no sooner than the day after it's cooked.
- A dinner is short only if every portion that would do went to it, or to an earlier night.
- A dinner is warned just when it's short, and is told how many portions are missing.

The warning's reason is proved true of some batch of that dish, which may not be the one that ran
out. Which batch is blamed, and which is eaten first, are only tested.

**Packing lunches never takes a portion from that night's own dinner.** It's proved that if even one
is packed, everyone who's home has a portion. It's also proved that each lunch comes from its
night's pot and keeps until the next school day, that lunches come ahead of later dinners and the
freezer, and that the night is warned of just how many are missing. That the number follows its
dinner, and how much *Cook more* cooks, are only tested.

**Changing only the number of lunches changes no shopping list.** It's proved that every night needs
the same food as before, and that nothing outside the dinners changes. That the lists then come out
the same, line for line, is only tested.

**Every portion cooked is shown as eaten, frozen or wasted.** It's proved that each portion that the
plan cooks or has at home is exactly one of those, and that the totals add up. One that nobody eats
counts as frozen just when it's in the freezer and outlasts the week.

**Shopping lists subtract usable food at home before rounding up.** It's proved that:

- Each shopping day has one list. For each of its nights, it asks for what's needed, less what's
  usable at home, in the freezer or ticked off, rounded up to whole packages.
- It asks for packages to freeze just when you chose that, fresh ones wouldn't keep and frozen ones
  would.
- No food is used twice, before its trip or after its date. A package that a dinner opens is used
  only within its days open.
- A night is warned, and of how much, just when it lacks a food that its trip can't supply.

Dinners are supplied in order, so a cleverer order might sometimes save a package or a warning.
These are only tested: which package is used first, which frozen ones are held for a later dinner,
the sum that a line shows, the copied list and the "Already at home" note.

**A ticked line shows as many packages as you ticked.** It's proved that ticking adds just what the
line asked for, that every tick has a line, and that a ticked line shows how many of each size were
ticked. Putting those numbers into words is only tested.

**Groceries are frozen only while they're good, and never twice.** It's proved that a package is
frozen as it's bought, or on a day when it's at home and good, and at most once in a week. Thawed
food is still thawed next week, and can't be frozen then. No correction under At home makes a frozen
or thawed line fresh, or a thawed one frozen. These are only tested: that just the packages you
chose are frozen, which are offered, calling off a trip, and that packages which were ticked as
thawed are held to their tick when their line is corrected.

**A note tells you of any groceries that this week freezes.** It's proved that each such package is
in a note with its day, on that night or else on the first. Its wording, and that it's drawn and
printed, are only tested. What's under At home as in the freezer has no note, even if it got there
when its trip was called off.

**No dinner uses frozen groceries without a reminder to thaw them.** It's proved that the reminder
is on the night before the dinner that they're thawed for, or on the week's first night for its own
dinner. It's also proved that they're used only after the day they're frozen, within both their date
and their days open, and that today's dinner is warned just when its reminder isn't ticked. What
ticking a reminder does is only tested. Frozen leftovers get just a note on the menu, on the day
they're eaten, and that's only tested too.

**Freezing and thawing never change how much food you have.** It's proved that whatever you freeze
or thaw, you still have just what was at home and ticked off, and that each package holds what
dinners use of it plus what's left.

**A dinner is warned if it counts on a trip that's over.** This applies once a trip's day is past
and anything on its list is ticked. A past list with no ticks counts as all bought, since some
people shop from paper. It's proved that a dinner from today on is warned just when it uses an
unticked package from such a trip, and that it's offered a trip on its own day. That taking the
offer ends the warning, and that one trip's foods share a note, are only tested.

**Ticked food never counts as bought later than the day you ticked it.** It's proved that each
ticked package keeps from its tick or its trip, whichever came first, and serves only nights from
its trip on. Ticks that an earlier version saved keep from their trip. If an early tick wouldn't
last until a dinner that it's for, the page asks first, and the list then asks again and says why.
That question, that reason, and the dates of a trip that's called off are only tested.

**Changing only a package size never changes how much food you have, ticked or not.** That's proved
of what's under At home or ticked off, this week and next. For the rest, it's proved that each list
is in the size that its food had on that trip's day, and that a new size leaves past days' sizes as
they were. That a past list then comes out the same, line for line, is only tested. So is that
packages keep their size when a line is edited or a trip is called off.

**A dish is called too slow just when it takes longer than its evening allows.** That's proved.

**No remedy asks you to do something on a day that's past.** That's proved of the day that a remedy
names, and so is that "Freeze it today" is offered only while a past night's dish is still good.
After that the warning stays, with no remedy. Whether a short dish is offered a remedy at all, and
what that changes, are only tested. Today is the device's date, also on a page that's left open. You
can still change a past night by hand, to record what happened.

**Starting next week loses nothing that's still good, doubles nothing, and makes nothing keep
longer.** It's proved that the groceries and portions that the plan leaves are carried over exactly,
if they're still good. They keep their dates, and stay open or sealed, and fresh, frozen or thawed.
For groceries, the proof supposes that no two foods share an id. That's checked whenever a plan is
read, and is proved to stay true when a food is saved. For other edits, it's only tested.

**When the week is moved, a date that stays in it keeps its dinner, its evening and its ticks.**
That's proved. Its list and its warnings may change, since the nights are in another order. The
ticks of a trip that gets a new date are cleared, after asking, since the food may have been eaten.

**Moving the week asks first if a past night's dinner would get a new date.** Those nights are
planned again, and what they ate counts as uneaten. At home doesn't change, so correct it by hand
for what they ate or left. Eating out counts as a dinner. It's proved that just those nights are
picked out. That the page names them, in one question with any ticks, is only tested.

**Where the proofs stop.** They say nothing of a call that panics, as one would if a number or a
date went out of range. They share the tables of paces and batch sizes with the code, and a test
checks those against their labels. Offers, the packages' bars, the arrows, other edits, saving and
all that's drawn are only tested. Tests also generate weeks, with packages of several sizes, food
that spoils while sealed, early ticks and a freezer. They compare the lists, the warnings about
food, the reminders, what spoils and what's carried over with a plain model of a fridge. They also
check what each offer adds to the lists, and that it causes no warning.

## What the brief left open

- There's one week at a time, which can start on any day. Starting the next clears this one's menu.
- A portion that no night eats, packs or freezes counts as wasted, even if it outlasts the week. The
  table then says "unless eaten next week", and it's carried over. Totals include leftovers from
  before.
- Each person eats one portion. If two nights want the same portions, the earlier gets them.
- Food that keeps three days from Monday is good through Thursday. Frozen portions keep 90 days.
  The example's keeping times are only examples, so go by your own labels.
- Shopping comes before dinner, and food is bought on the last trip before it's needed. That holds
  for "Cook more" too, so if the larger batch needs more from a trip that's over, the rule for such
  a trip applies.
- Food at home goes to the earliest dinner, and is used before what that dinner's trip ticked off.
  None is held back, even if a later night then goes short.
- A dinner's warning doesn't pass on to its leftovers. A roast that's short of its chicken is taken
  to make all its portions.
- Food that's ticked off counts as bought, even if its dinner is dropped (up to 99 extra packages a
  tick, and 99 more if those are frozen). If its trip is called off, up to 99 packages a tick go
  under At home, with their size and date, and any night may use them. Unticking a line takes back
  all of its ticks. A copied list has only what's left to buy.
- A ticked package is called extra only if no dinner this week uses it. If a later trip's dinner
  opens it, its line names that night.
- The trip that's offered for unticked food may be there already, and an earlier dinner may have
  been meant to open the package. So once you take that offer, no night from that trip on counts on
  what the past list left unticked, and their own lists ask for it. Ticking it off brings it back.
  If no trip makes up for it, the rest of an unticked package is carried to next week like any
  other.
- An offer's cost is what the lists gain by it, compared with leaving its night empty.
- A plan in which two foods, recipes or people share an id is refused. Things at home are
  renumbered.
- The calendar runs from 2000 to 2999. Food that would outlast it is carried over with its last
  date.
- Food or leftovers at home aren't followed, or carried over, once their food or recipe is removed.
- Amounts and package sizes take decimals, and fractions such as 1/2, 1 1/2, ½ and 1½. A fraction is
  rounded to the nearest hundredth.
- A food has one unit, and units aren't converted.

## The code

site/src/rules has the rules, with no vars or views. Begin at forecast.stet, which feeds a plan to
portions.stet and supply.stet. to_freeze.stet and thawing.stet have the freezer's offers and
reminders, and spans.stet says how a plan names the packages that they're about. household.stet has
the rules for correcting a line at home. state.stet saves the plan, and week/, lists/ and setup/
draw it.

For the proofs, begin at promises.stet, which states the brief's rules for a whole plan.
planned.stet and carried.stet say what a plan means and what it should leave to next week. They
repeat some of the code on purpose, since they judge it, so don't merge them with it. The generated
weeks and the plain fridge are in weeks.tests.

The page uses Stet's look, data tables, dialogs, menus, tabs, toasts, tooltips, shortcuts,
comboboxes, file button, icons and undo. It leaves out these parts:

- **extra/sortable's lists and boards,** though it uses that package's `dragging`. A night holds one
  dinner, a drop swaps or replaces it, and a recipe stays on the shelf, so nothing is put in order.
- **extra/data_table for the open packages,** which are a drawing that lines up with the nights.
- **extra/panes,** since the shelf's width is fixed for the same reason.

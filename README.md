# Dinners and Leftovers

This page helps a parent plan a week of dinners. It follows leftover portions and open packages from
night to night, and warns of what will run short or spoil. You get a menu, and a shopping list for
each trip in whole packages. It has no server, and saves your plan in the browser.

## Getting started

The page is written in Stet, whose pages are experimental, and has only been tried in Chromium. Run
this in the project's folder, and open the address that it prints:

    stet run --watch

A first visit shows an example family, whose week starts on the coming Monday and is half planned.
Here is how to finish it.

1. **Week** warns that Friday's chili is too slow: "This takes 75 min, and you have 30 min." Open
   the **…** menu on the chili, and pick **Move to Sunday**. The warning goes.
2. Monday's roast says "2 wasted". Drag **Quesadillas** onto Thursday, or press it and pick **On
   Thursday**. That night says "2 portions of Roast chicken from Monday", and nothing cooked is
   wasted.
3. Open **Shopping**. It has the menu, and lists for Monday and Friday to tick off, copy or print.
   Friday's list is this, and adds "Already at home: Celery."

   | Food             | To buy          | Why                            |
   |------------------|-----------------|--------------------------------|
   | Onions           | 2               | Need 2                         |
   | Ground beef      | 2 packs of 1 lb | Need 2 lb                      |
   | Black beans      | 1 can of 15 oz  | Need 30 oz, less 15 oz at home |
   | Crushed tomatoes | 2 cans of 28 oz | Need 42 oz                     |

4. When the week is over, press **Start next week** to carry over whatever is still good.

To plan your own week, change or clear the example under **Family**. Put your dishes under
**Recipes**, your store's package sizes under **Foods**, and what's in the kitchen and the freezer
under **At home**. Then say on each night who's home, how long there is to cook, and whether you
shop. Arrows carry leftovers to the nights that eat them, and bars show each open package running
down, and when it's frozen and thawed. The example's keeping times are only examples, so go by your
own labels.

## What's proved and what's only tested

The proofs hold for any plan. They run from what you enter to the lists and warnings that the page
is given to draw. They take the plan at its word, so read the [known limits](#known-limits) too.

| This is proved | This is only tested |
|-|-|
| **No portion is eaten twice, before it's cooked or after its keeping time.** A dinner is short only if no portion is left that would do. It's warned just then, of how many are missing, with a reason that's true of some batch of that dish. | Which batch is eaten first, and which is blamed. |
| **Every portion is eaten, frozen or wasted,** whether it's cooked this week or was at home. It counts as frozen just when it's uneaten, is in the freezer and outlasts the week. The totals add up. | The menu's notes to keep, freeze and thaw leftovers. |
| **Lunches never take a portion from their night's dinner.** They come from its pot, keep until the next school day, and go ahead of later dinners and the freezer. The night is warned of just how many are missing. | That their number follows its dinner, and how much *Cook more* cooks. |
| **The number of lunches changes no night's need of food,** and nothing outside the dinners. | That the lists then come out the same, line for line. |
| **Lists subtract usable food before rounding up.** Each shopping day has one list, which asks for packages to freeze just when you chose that, fresh ones wouldn't keep and frozen ones would. No food is used twice, before its trip, after its date or once it's been open too long. A night is warned, and of how much, just when it lacks a food that its trip can't supply. | Which package is used first, which frozen ones are held for a later dinner, the sum that a line shows, the copied list and "Already at home". |
| **A ticked line shows as many packages of each size as you ticked.** Ticking adds just what the line asked for, and every tick has a line. | Putting those numbers into words. |
| **Ticked food never counts as bought later than its tick,** and serves only nights from its trip on. | The question about an early tick, the reason that its line gives, and the dates of a trip that's called off. |
| **A dinner is warned if it counts on a trip that's over.** That's just when it's today or later, and uses an unticked package from a past list that has ticks. It's offered a trip on its own day. | That taking the offer ends the warning, and that one trip's foods share a note. |
| **A new package size changes nothing that's at home or ticked off,** this week or next. Each list is in the size of its trip's day, and past days keep their sizes unless the unit changes. | That a past list comes out the same, line for line, and that packages keep their size when a line is edited or a trip is called off. |
| **Groceries are frozen only while they're at home and good, and never twice,** this week or next. Freezing and thawing never change how much you have, and each package holds what dinners use plus what's left. | Which packages are offered, that just those you chose are frozen, and calling off a trip. |
| **Any groceries that this week freezes have a note,** with their day, on that night or else on the first. | The note's wording, and that it's drawn and printed. |
| **No dinner uses frozen groceries without a reminder to thaw them,** or outside their dates. The reminder is on the night before, or else on the first. Today's dinner is warned just when its reminder isn't ticked. | What ticking a reminder does. |
| **No correction under At home makes frozen or thawed food fresh, or thawed food frozen.** A saved line is never offered a later date than its form shows. | Which date is offered, and that packages which were ticked as thawed are held to their tick. |
| **A dish is called too slow just when it takes longer than its evening allows.** | That the times and the batch sizes match their labels, since the proofs share those tables with the code. |
| **No remedy names a day that's past.** "Freeze it today" is offered only while a past night's dish is still good. | Whether a short dish is offered a remedy, and what that changes. |
| **Starting next week loses nothing that's still good, doubles nothing, and makes nothing keep longer.** For groceries this supposes that no two foods share an id, which is checked when a plan is read and proved when a food is saved. | That other edits keep the foods' ids apart. |
| **When the week is moved, a date that stays keeps its dinner, its evening and its ticks.** Just the past dinners that get a new date are picked out to ask about. | The question that names them, and any ticks. |

Offers, bars, arrows, other edits, saving and all that's drawn are only tested. The proofs also say
nothing of a call that panics, as one would if a number or a date went out of range.

The tests generate weeks with packages of several sizes, food that spoils, early ticks and a
freezer. They compare the lists, the warnings about food, the reminders, what spoils and what's
carried over with a plain model of a fridge. They also check what each offer adds to the lists, and
that it causes no warning.

## The rules

### Dinners and leftovers

- Each person eats one portion. If two nights want the same portions, the earlier gets them.
- Food that keeps three days from Monday is good through Thursday. Frozen portions keep 90 days from
  cooking, and the menu says to thaw them on the day they're eaten.
- A portion can be reheated, or go into another dish, from the day after it's cooked.
- A portion that no night eats or packs counts as frozen if it's in the freezer and outlasts the
  week. Any other counts as wasted. If it's still good, the table says "unless eaten next week", and
  it's carried over.
- An empty night offers dinners that would finish what's open, or use the freezer's food. An offer's
  cost is what the lists gain by it, compared with leaving the night empty. The freezer's groceries
  aren't offered for today, since they may still be frozen.
- Today is the device's date, also on a page that's left open, and its night is marked. Once it's
  too late for a remedy, the warning stays without one. You can still change a past night by hand,
  to record what happened.

### Lunches

- A dinner that's cooked has **Lunches to pack**, from 0 to 20. The number follows its dinner when
  that's moved or swapped, and goes when it's replaced. It changes no shopping list by itself.
- Each lunch is one portion of that night's pot, for the next day that's Monday to Friday. It counts
  as eaten in the week that it's packed, and the next week doesn't show it.
- A pot serves its night's dinner, then its lunches, and then later dinners. *Freeze the rest* gets
  what remains. The night and the menu say how many lunches are really packed.
- If the pot has too few, what there is gets packed, and the night is warned and offered *Cook
  more*. That also makes up for whatever is served first: the night's dinner for lunches, and the
  lunches for a later dinner. As for any dinner, it isn't offered if four batches would be too few.
- A lunch that wouldn't keep until its school day isn't packed, even with *Freeze the rest*. Its
  portion stays in the pot, and the night says why and offers no remedy.

### Shopping

- Shopping comes before dinner, and food is bought on the last trip before it's needed. That holds
  for *Cook more* too, even if that trip is over.
- For each of its nights, a list asks for what's needed, less what's usable at home, in the freezer
  or ticked off, rounded up to whole packages. A copied list has only what's left to buy.
- Dinners are supplied in order. Food at home goes to the earliest one, before what its trip ticked
  off. None is held back for a later night, so a cleverer order might save a package or a warning.
- Food that's ticked off counts as bought, even if its dinner is dropped. It's called extra only if
  no dinner this week uses it, and if a later trip's dinner opens it, its line names that night.
  Unticking a line takes back all of its ticks.
- Ticked food keeps from its tick or its trip, whichever came first, or from its trip if an earlier
  version saved the tick. It serves only nights from its trip on, even once it's frozen. If an early
  tick wouldn't last until its dinner, the page asks first, and the list then asks again and says
  why.
- A past list with no ticks counts as all bought, since some people shop from paper.
- If a past list has any tick, a dinner from today on that uses what it left unticked is warned, and
  is offered a trip on its own day, which may be there already. Once you take that offer, no night
  from that trip on counts on the unticked food, even if an earlier dinner was to open it, and their
  own lists ask for it. Ticking it off brings it back.
- If a trip is called off, what it ticked goes under At home with its size and date, still fresh,
  frozen or thawed, and any night may use it.

### Amounts and package sizes

- Amounts and sizes take decimals, and fractions such as 1/2, 1 1/2, ½ and 1½. A food has one unit,
  and units aren't converted.
- Packages that are at home or ticked off keep their size. Those that an earlier version saved have
  the size that their food had then.
- A new size applies from today's trip on. A past trip's unticked packages have the size of that
  trip's day, and keep it if you tick them later. If the unit changes, all unticked packages take
  the food's size.
- So to correct an old typo, save the food with the right size and any other unit, and then again
  with its own unit. Every past list of that food takes that size, and nothing else changes. Untick
  any ticked packages and tick them again. Under At home, remove the line and enter it again.

### Freezing and thawing groceries

- Nothing is frozen unless you ask, and each choice can be taken back where it's shown.
- **Keeps frozen** is 1 to 365 days from freezing. If it's blank, freezing that food isn't offered.
  It can't be blanked while the week freezes the food.
- **Buying to freeze** is offered to a dinner whose food won't keep from its trip, if frozen food
  would and the trip isn't past. The choice follows the dinner, and does nothing while fresh food
  would keep. The packages have their own line, are frozen on the day they count as bought, and once
  ticked stay frozen if the dinner is dropped. If they're ticked before the same food's fresh line,
  they're held for their dinner until that's ticked too.
- **Saving what would spoil** is offered at its bar, and to any short dinner that it would help. The
  day is the latest of today, the week's first day, the day it counts as bought and its last dinner.
  Only what's left of that bar's packages, and good, after that day's dinner is frozen.
- That choice stays with its packages when they're ticked off, and if their trip is then called off.
  It doesn't pass to other packages, so a larger batch may need a new one. Taking it back takes back
  all of that food's freezing on that night.
- **A note to freeze** is on its night and on the menu, or on the first night with its date if
  that's before the week. What's under At home as in the freezer has none, even if it got there when
  its trip was called off.
- A dinner uses unfrozen food, then the freezer's, and only then buys. Ticked food counts as
  unfrozen, so an earlier dinner may take it, and its line then asks again and says so.
- Frozen food serves from the day after it's frozen through its date. Whole packages are thawed:
  soonest date first, then open ones, then smaller ones. They keep as if opened on that dinner's
  day, never beyond their frozen date, and can't be frozen again.
- **A reminder to thaw** is on the menu and on the night before its dinner, or on the first night
  for that night's own. It can be ticked from its day on. Until then it follows its dinner, which is
  warned on the day that its food may still be frozen.
- Packages that are ticked as thawed stay thawed, whatever becomes of the dinner. If it no longer
  needs them, a dinner on the reminder's own day may have them. That one gets a reminder of its own,
  and they keep from its day.
- Ticking a reminder also ticks its packages off their list, if they were to be bought to freeze.
  That doesn't make it a list that has ticks, and unticking the reminder undoes it.

### At home

- A line is as the week began, and notes what has since been frozen or ticked as thawed. Any food
  can be entered as in the freezer.
- The date that the form offers is a guess, so go by the label. It's today plus the food's days:
  frozen if it's in the freezer and has them, else open or sealed. It follows the food and both
  boxes until you type a date, and then yours stands.
- On a saved line that date only gets earlier, even if you change a box back, so press Cancel after
  a slip.
- Taking a saved line out of the freezer makes it thawed, and the form says so before you save. It's
  offered an open package's date, and stays thawed even if its food is changed. To correct a
  mistake, remove the line and enter it again.
- Packages that you ticked as thawed never keep longer than that tick allowed, whatever you type,
  then or in a later week. They get a line of their own if theirs is taken out of the freezer, or if
  a new food or date would let them escape their tick. The rest have the date in the form.
- Groceries and leftovers aren't followed, or carried over, once their food or recipe is removed.

### Changing weeks

- There's one week at a time, which can start on any day from 2000 to 2999.
- Starting next week clears the menu, and carries over the groceries and portions that are still
  good. They keep their sizes and dates, and stay open or sealed, and fresh, frozen or thawed. Food
  that would outlast the calendar gets its last date.
- When you move the week, a date that stays in it loses nothing, though its list and its warnings
  may change with the order of the nights. A night that gets a new date loses its ticks, freezing
  and thawing, after the page asks.
- The same question names any past dinner that would get a new date, including eating out. Those
  nights are planned again, and what they ate counts as uneaten, so correct At home by hand.

### Saving and undoing

- Changes can be undone until the page is reloaded, or another tab changes the plan.
- A form that's been typed in asks before it's closed, except by Cancel, and warns if another tab
  has changed what it's editing.
- The plan is in the browser's plain storage, so a browser that's killed can lose the last minute's
  changes.
- A plan that can't be read gives way to the example, and is set aside. Its exact text can be
  downloaded from **Family**, and from a notice that stays until you hide it.
- A plan is refused if two of its foods, recipes or people share an id. Things at home that share
  one are renumbered.

## Known limits

- **A short dinner can blame the wrong batch.** Old leftovers of the same dish may be named when a
  newer pot ran out, and then *Cook more* isn't offered.
- **"Freeze it today" can be offered for an empty pot,** and then mends nothing. When it does help,
  the menu's note to freeze is under the night that cooked the dish, and not under today.
- **A planned dinner counts as cooked, even if it lacks a food.** Its lunches, and the nights that
  eat its leftovers, aren't warned.
- **Food that you enter in midweek can go to past dinners,** so a list may ask for it again.
- **Past nights follow later edits.** Removing a person or a recipe changes what they're taken to
  have eaten, without asking, so eaten food can come back.
- **What a past list left unticked changes whenever a dinner does.** So a paper list can gain or
  lose food after its trip, even frozen food that you're then told to thaw. Only a tick records what
  you bought.
- **Unticked food can be called "Already at home"** on a later list, though its dinner is warned. If
  no trip makes up for it, the rest of it is carried over to next week.
- **One week's absences and trips become the routine,** since next week starts with the same ones.
- **A line at home is good until its date,** even if it's open and you typed a date beyond its
  food's days open.
- **A tick can lose what's over 99 packages,** which matters for food that's sold by the gram. It
  keeps 99 spare ones, and 99 more if those are frozen. If its trip is called off, 99 go under At
  home.
- **Thirds can cost a package.** Fractions are rounded to the nearest hundredth, so three times 2/3
  cup is 2.01 cups.
- **Searches can mislead.** Foods aren't always found by the aisle that they show. In a recipe,
  Enter takes the first match, so "Rice" can add Brown rice.

## The code

    stet test       # runs the tests, some of which need Chromium
    stet prove      # proves the claims
    stet release    # writes the site to site/dist

In site/src, state.stet saves the plan, and week/, lists/ and setup/ draw it. The rules are in
rules/, which has no vars or views. Begin there at plan.stet and forecast.stet.

| To follow | Read |
|-|-|
| Cooked portions | servings, portions, leftovers |
| One food through the week | groceries, stocking, supply, turns |
| Its packages | packaging, lots, bags, spans, lanes |
| The lists | shopping, purchases, timing |
| The freezer | freezing, to_freeze, thawing |
| What's wrong, and what would help | warnings, remedies, offers |
| Changes to a plan | cookbook_edits, household, correcting, next_week, opening |

For the proofs, begin at promises.stet, which states the brief's rules for a whole plan.
planned.stet, carried.stet and counted.stet say what a plan means, what it should leave to next week
and what its packages add up to. fridge.tests is the plain model, and weeks.tests generates its
weeks. All of these repeat some of the code on purpose, since they judge it, so don't merge them
with it.

The page uses Stet's look, data tables, dialogs, menus, tabs, toasts, tooltips, shortcuts,
comboboxes, file button, icons and undo. It leaves out these parts:

- **extra/sortable's lists and boards,** though it uses that package's `dragging`. A night holds one
  dinner, a drop swaps or replaces it, and a recipe stays on the shelf, so nothing is put in order.
- **extra/data_table for the open packages,** which are a drawing that lines up with the nights.
- **extra/panes,** since the shelf's width is fixed for the same reason.

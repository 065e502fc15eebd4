# Dinners and Leftovers

A page that plans a week of dinners. It follows leftover portions and open packages from night to
night, and shows what will run short or spoil. It has no server, and saves your plan in the browser.
It's written in Stet, whose pages are experimental, and has only been tried in Chromium.

    stet run --watch    # serves the page
    stet test           # runs the tests, some of which need Chromium
    stet prove          # proves the claims
    stet release        # writes the site to site/dist

## Using it

A first visit shows an example family, which you can change or clear under **Family**.

- **Week.** Drag a dish onto a night, or press it and pick one. Each night says who's home, how long
  there is to cook, and whether you shop that day. Arrows carry leftovers to the nights that eat
  them, and bars show each open package running down. An empty night offers dinners that would
  finish what's open. *Start next week* carries over whatever is still good.
- **Shopping** has the menu, and a list for each trip to tick off, copy or print.
- **Recipes**, **Foods** and **At home** have your dishes, your store's package sizes, and what's in
  the kitchen as the week begins.

Changes can be undone until the page is reloaded, or another tab changes the plan.

## The rules that it keeps

**A leftover portion is never eaten twice, before it's cooked or after its keeping time without a
warning.** The page never counts such a portion as eaten. It warns that the night is short, and says
why. It's proved that a portion goes to at most one dinner, which wants that dish and falls within
its keeping time. It's also proved that a dinner goes short only if no suitable portion is spare,
and that it then gets a warning with the number that's missing. The reason given is only tested.

**Every portion cooked is shown as eaten, frozen or wasted.** It's proved that each portion of each
batch has exactly one of those fates, and that the totals add up. Whether an uneaten one is frozen
or wasted is only tested.

**Shopping lists subtract usable food at home before rounding up.** For each dinner's need of a
food, it's proved that whatever is at home and still good is taken first, and can't be taken again.
The rest is bought in the fewest whole packages, or is recorded as short if no trip can supply it.
Adding those purchases into a trip's list, and warning of a shortage, are only tested. Dinners are
supplied in order, from whatever spoils first, so a cleverer order might sometimes save a package.

**A dish that's too slow for its evening gets a warning.** That's proved.

The proofs about food begin from batches, packages and needs. Working those out from your recipes,
dates and people is only tested, partly by comparing generated weeks with plain models of a fridge.
Offers, remedies, carrying food into next week, saving and all that's drawn are only tested too.

## What the brief left open

- There's one week at a time, which can start on any day. Starting the next clears this one's menu.
- A portion that no night eats or freezes counts as wasted, even if it outlasts the week. The table
  then says "unless eaten next week", and it's carried over. Totals include leftovers from before.
- Each person eats one portion. If two nights want the same portions, the earlier gets them.
- Food that keeps three days from Monday is good through Thursday. Frozen portions keep 90 days.
  The example's keeping times are only examples, so go by your own labels.
- Shopping comes before dinner, and food is bought on the last trip before it's needed.
- A dinner that's short of something is warned of, and is still taken to make all its portions.
- Food that's ticked off counts as bought, even if its dinner is dropped (up to 99 extra packages).
- A food has one unit, and units aren't converted.

## The code

site/src/rules has the rules, with no vars or views. Begin at forecast.stet, which feeds a plan to
portions.stet and supply.stet. state.stet saves the plan, and week/, lists/ and setup/ draw it.

The page uses Stet's look, data tables, dialogs, menus, tabs, toasts, tooltips, shortcuts,
comboboxes, file button, icons and undo. It leaves out these parts:

- **extra/sortable's lists and boards,** though it uses that package's `dragging`. A night holds one
  dinner, a drop swaps or replaces it, and a recipe stays on the shelf, so nothing is put in order.
- **extra/data_table for the open packages,** which are a drawing that lines up with the nights.
- **extra/panes,** since the shelf's width is fixed for the same reason.

# Water Combed From Fog

A puzzle in practical engineering. On a dry coast, you raise mesh nets on a ridge, pipe their drips
downhill and size the tanks, so that a village's taps keep running through clear weather. Then a
season of 60 days plays out, and a report traces each dry tap to collection, storage or plumbing.

There are four villages, each with an ordinary year, a drought year and three medals. The weather is
the same on every run, so only your plan changes the result. The figures are a game's, and are no
guide to building a real waterworks.

The page is HTML and SVG, written in Stet. Stet's pages are experimental, and this one has been
tried only in Chromium.

    stet run --watch    # serves it at http://127.0.0.1:8080, and needs Node 22.15 or later
    stet release        # writes the site to site/dist

## How to play

1. With **Net**, click the green ground, and turn each net to face the wind. Keep it out of the
   brown wakes of the others.
2. With **Tank**, click the slope below them, and choose a size.
3. With **Pipe**, click one part and then another. Clicks on the ground between them add bends.
   Until the pipe is ended, Backspace or Delete takes back its last bend, or drops it if it has
   none. Neither changes the plan or the selection, even if it's held down.
4. **Run the season**, read the report, and drag along the timeline to see any day on the map.
5. In the report, **Compare changes** finds which single changes are worth their price, and what
   they'd come to together.

**Select** inspects and moves things, and shows a pipe from the side. A part lists its pipes, for
those that are hard to click. The map zooms, and `?` lists the rules and the keys. Plans and medals
are kept in the browser. Undo and Redo reach all of a village's changes, however many there were,
until the page is reloaded, or another tab changes that village, which also cancels a drag.
**Clear the plan** is one such change, and doesn't ask first.

## The rules

**Water flows only where there is enough height to drive it.** A pipe runs from its higher end to
its lower one, and can't cross ground that's more than 2 m above its start. Friction takes 1 m of
fall in every 100 m. Air takes all the fall behind each hump of 3 m or more, unless the pipe has
valves. The fall that's left sets how much it carries in a night, or in a day.

**Every whole liter collected is stored, used or spilled.** Tanks start empty. At night a net fills
the nearest tank below it and then the next, and the rest is spilled. By day the taps draw on the
nearest tanks above them, and the lowest tap goes first.

**The nearest tank is the one with the fewest meters of pipe on the way.** Add up the lengths that
the page shows for the pipes, bends included. Water takes the shortest route that can still carry
any in that night or day. When its tank is full (or, for a tap, empty), or one of its pipes reaches
its limit, the next shortest is used. The order in which things were built changes nothing.

- Nets take their turns from the lowest up. Of two at one height, the lower number goes first.
- Of two tanks that are equally near, the one with the lower number goes first.
- Of two equally long routes to one tank, follow both from the net or the tap to where they part.
  Water takes the one that goes on to a net before a tank, to a tank before a tap, and otherwise to
  the lower number. Taps count in the order that the timeline lists them.

**A dry tap is blamed on plumbing only if a tank connected to it still held water.** Otherwise it's
storage if no tank lies between the tap and its nets, or they had already overflowed enough to cover
the shortage. Anything else is collection. A liter of overflow covers only one missing liter, and is
taken first from the net that's the fewest pipes from the tap, then from the lower number, and then
from the earliest night.

**Water that no open route could take to a tap's tanks is never called their overflow.** If tanks
lie between a net and a tap, but the net has no open route to any of them, its spill counts as lost
by a blocked pipe, even when they're full. That's the first blocked one on the way to whichever of
those tanks is the fewest pipes from the net, and then has the lower number. Two routes with as few
pipes go by water's tie rule. A pipe that's only at its limit is still open.

**A plumbing story names one connected tank that held water,** of the first kind that there is:

1. One with pipes leading down to the tap, blocked or not. The story tells which pipe held it back.
2. One that stands higher than the tap. The advice is to pipe it down.
3. Any other. Only then does the story say that water can't climb.

Within a kind it's the tank that's the fewest pipes from the tap, and then the lower number. For the
first kind, only pipes that lead down to the tap are counted. For the other two, **Show** selects
the tank.

**Where too little was caught, the story may name a net that spilled it all,** having no open route
to any tank. It's the lowest number for which one of these is so:

- No pipes lead down from it to any tank. The advice is to give it one.
- Pipes lead down from it, through a tank, to this tap. The story names a blocked pipe and its
  remedy, and **Show** selects that pipe. It's the first blocked one on the way to the tank that's
  the fewest pipes from the net, and then has the lower number. Of two routes to it with as few
  pipes, the one is taken that water's tie rule gives.

With no such net, the story is that the nets hadn't caught enough.

**A tap whose every route from a tank is blocked is never told to buy more tank room or add a net.**
Its stories that the tanks ran out after overflowing, and that the nets hadn't caught enough, keep
their cause and their words. Their advice is that no water can reach it, with a blocked pipe and its
remedy, and **Show** selects that pipe. It's the first blocked one going up from the tap, toward the
tank that's the fewest pipes above it, and then has the lower number. Two routes with as few pipes
go by water's tie rule. The tap's other stories are the same as any tap's.

**Taps can't be moved,** so a pipe between two of them has other remedies, in the report and the
inspector. With too little fall, the advice is to give each tap its own pipe from a tank. Over high
ground, it's that or a bend.

**Compare changes tries each of these alone,** over a whole season of the report's year. Only a
finished, up-to-date report has the button.

1. Each other size of each tank.
2. Facing each net into the usual wind, to the nearest 15°.
3. Each pipe's other bore.
4. Switching the valves of each pipe with humps.
5. Each new pipe that's allowed, from a net to a lower tank, or from a tank to a lower tank or tap.
   It's thin and straight, with valves if it has humps. Lower is by the whole meters that are shown.
6. Removing each net or tank, with its pipes.
7. Removing each pipe.

**Every offer helps, and none raises the price to over the budget.** If a tap ran dry, a change
helps if the village goes without fewer liters. Otherwise it helps if it saves money and still no
tap runs dry. The best three are offered, counting only each tank's best size. Best means fewest
liters missing, then lowest price, then the order above, then by part: nets, tanks, taps, each by
number, and a pipe's upper end before its lower. An offer names each tap that would be worse off,
and says if the plan would no longer last the other year. A figure and its "L" stay on one line.

**Taking the offers together makes each of the listed changes, and no other.** Two or three offers
are followed by one that makes them all, measured against the plan as it stands. Removals win: what
one change alters and another removes is removed, and a new pipe goes with a part that it would have
joined. The progress counts only single changes.

- It's an offer like any other, so it's left out if the changes together wouldn't help, or would
  raise the price to over the budget. Removing any one of three nets may be safe, but not all three.
- It's left out too if the plan would end up with over 60 pipes. Pipes that it removes don't count.

**Applying an offer and running the season gives exactly the price and the missing liters that it
stated.** **Apply** makes just the offer's changes, and one Undo takes all of them back. It selects
what a single change altered or laid. After a removal, or several changes, nothing is selected. It
doesn't run the season, or set the size or the facing of the next tank or net.

**Comparing never changes the plan, the Undo steps or the medals.** **Stop**, running a season, or
any change of plan, village or year ends it and clears its offers, even if it's another tab that
changes the plan. Undoing the change doesn't bring them back, and nor does canceling a drag.

Where the brief was silent, these were decided:

- The ground under a pipe is surveyed, in whole meters, at its ends, at each bend, at each crest and
  at least every 10 m between. The rules go by that survey, which is what the side view shows.
- A pipe's length is measured on the map, so it can be less than its fall.
- A wake robs a net whatever their heights.
- Damaged medals are all lost, with no notice.
- Turning a net in the middle of its drag saves the drag so far.
- A tap is dry on any day that it gives less than people need.
- A tank is connected if any chain of pipes leads to it, even a blocked or an uphill one, and even
  if it's below the tap. What it still held is measured in the evening, after every tap has drawn.
- A pipe between two parts at one height carries nothing. For tracing a shortage, its upper end is
  a net before a tank, a tank before a tap, and otherwise the lower number.
- A blocked pipe above an empty tank can't be called plumbing, by the third rule. It counts as
  collection. The report names the pipe that lost the most, if what such pipes lost would have
  covered the shortage, with any overflow to make it up. That too covers only one missing liter.
- A net's spill is overflow, for a tap, if every tank between the two was full that night, and it
  has an open route to one. Tanks that can't feed the tap don't count. With no tank between them
  it's overflow too. The report tells of whichever lost the most: the full tanks, or one such net.
  So such a net's spill, which isn't the tanks' own, can help to cover a shortage in their story.
- A plan may go over budget and still be run, but it wins no medal. It can have 40 nets and tanks,
  and 60 pipes.

**Damage to one village's saved plan never loses another's.** Each plan that can be read opens as it
was saved, and one that can't opens empty, with a notice that stays until it's dismissed. At the
next change in any village, the old text is kept under `waterworks.unread` in the browser's storage.

- A save that's no longer JSON is cut into villages where the page wrote their names.
- "Your saved plans couldn't be read." is said if any of the save can't be put down to one village,
  as when it's cut short, or has an unknown name or two plans for one village. The plans that can be
  read still open, and of two for one village, the first does.
- A tab that's open when the damage comes says so too, but keeps its own copy of a damaged plan.

## What's proved

`stet prove` proves these for every plan, on any land and in any weather. They all have three gaps:

- They take as given the ground's height, what things cost, and how much a net catches, which
  includes what upwind nets rob from it. Working those out is only tested.
- They're about the game's rules. That the page gives the rules the right plan and year, and shows
  and saves their answers, is only tested.
- They hold once a calculation has finished. Nothing rules out an endless loop, and only the last
  item rules out a crash.

**Height**

- Every net, tank and tap is built, and stands at the height of the ground at its spot. Each pipe
  whose ends exist is laid once, and is surveyed at both ends and at every bend. That the other
  surveyed points are on the line that was drawn and at most 10 m apart, and the pipe's length, are
  only tested.
- Water passes from one part to another only through a pipe, and within that pipe's limit. A pipe
  that carries any ends on lower ground than it starts on, by more than 1 m in 100, and no bend or
  other surveyed point is over 2 m above its start.
- A pipe is open just when it clears the ground and has fall left after friction and air. One with
  valves, or one that never climbs, loses nothing to air. Each hump that's counted is a real one,
  and if there are any, at least one is found. Finding them all, at their full size, and the size of
  the limit, are only tested.

**Water**

- Over a season, what was collected equals what's stored, used and spilled. The same goes for each
  night and each day, counting the water that the tanks began it with. The totals that are worked
  out for the page are those same sums.
- Only nets collect water. Tanks start empty, and each keeps its water from night to day, and from
  day to night.
- At night no tank loses water, and a net spills only if no route could still take any to a tank
  with room. By day no tank gains water, none is spilled, and a tap goes short only if no route
  could still bring it any. At dawn and in the evening no tank is over its size and nothing else
  holds water. No tap gives more than its need.
- When a net fills a tank or a tap draws on one, it uses the shortest route that could serve it, and
  a tie goes to the tank with the lower number. Water goes through just that route's pipes, until
  its source is empty, its end wants no more or a pipe is at its limit. Three things are only
  tested: that a season moves water in no other way, which net or tap goes first, and the tie
  between two routes to one tank.

**Blame**

- Each tap that goes short on a day is listed once for that day, by the right amount, and nothing
  else is.
- It's blamed on plumbing just when a chain of pipes leads from it to a tank that still held water
  that evening. Otherwise it's said to have no net above it, or no tank between it and its nets,
  just when that's so.
- It's put down to a spill only if a net above it had spilled on some night by then. If the report
  says that the tanks overflowed, every tank between that net and the tap was full that night, and
  the net had an open route to one of them.
- A net that's named for having no tank between it and the tap has none. A pipe that's named for a
  spill was blocked or at its limit, on the way from the net to a tank above the tap that had room.
  If the net has no open route to any such tank, full or not, it's instead the pipe that the rule
  above gives. The tie between two routes to one tank is only tested.
- The choice between storage and collection is only tested, including whether the spills were large
  enough to cover the shortage, and which spill is named.
- The report has every shortage under its own tap and its own cause, and no others. Each story opens
  by giving its reason. The stories' liters add up to the total that was missing, but each story's
  share of that total, and how its days are written, are only tested.
- A plumbing story opens with the name of a connected tank that held water on every day that it
  lists, and no other such tank comes before it by kind, count of pipes and number. If pipes lead
  down from it to the tap, the story points to one of them that's blocked or was at its limit.
  Otherwise it points to the tank, and says that water can't climb just when that's no higher than
  the tap.
- The advice to keep water in a tank above the tap is never given while a connected tank that's
  higher than the tap holds any.
- Where too little was caught, a net is named for spilling it all just when the rule above gives
  one. If it's piped down to a tank, the story points to the first blocked pipe on a route to a tank
  above the tap, with that pipe's remedy. That the lowest such number is named, which tank and route
  are taken, and the words for each fault and remedy are only tested.
- The advice to buy more tank room, and both forms of the advice to add a net, are given only to a
  tap with an open route from a tank. For any other, the stories that the tanks overflowed and that
  the nets hadn't caught enough point to the pipe that the rule above gives, and end with its
  remedy. The tie between two routes to one tank, and the remedy's words, are only tested.
- A net with pipes down to a tank is never told "Give it a pipe". The rest of each story, and of the
  advice, is only tested.

**Comparing**

- A single offer's plan is the player's with just that change. Building any offer's plan and running
  the season gives its price, its missing liters and each tap's share of them. Putting those figures
  into words, the two warnings, and that **Apply** saves that plan, are only tested.
- Taking offers together makes each of their changes and no other, with removals winning, and can't
  take a plan past 60 pipes. The rest is only tested: that the offers taken are the listed ones,
  that no two of them set one thing differently, that this offer is left out only for the reasons
  above, and that one Undo takes it all back.
- Every offer helps, and none raises the price to over the budget, including the one that makes all
  the changes. Which changes are tried, and that every one that helps is found, are only tested.
- Of the single changes that are found, at most three are offered, by fewest liters missing and then
  by price, and never two sizes of one tank. One is left out only for as good a size of its tank, or
  for three that are as good. Which goes first in a tie is only tested.
- Nothing in a comparison but **Apply** writes to the browser's storage, where plans and medals are
  kept. That the Undo steps stay as they were, and when a comparison ends, are only tested.

**The game**

- A season earns a medal just when no tap was ever short, in that medal's year and within its price.
  A new result replaces a year's best price only if it's lower. Keeping medals from one season to
  the next is only tested.
- Adding a net, a tank or a pipe adds just that, or is refused and changes nothing. It can't take a
  plan past 40 nets and tanks or 60 pipes. Removing a net or a tank removes just it and its pipes.
  Which spots and which pipes are refused, moving a part and removing a pipe are only tested.
- Moving the water, tracing the shortages and wording the report's stories can't crash, unless a
  total passes 9 × 10^18. Surveying, pricing, working out the catches, comparing, the page's totals
  and drawing are only tested for that.

## What's only tested

Besides what's named above:

- Whole seasons on generated plans are compared with a model that lists every route, and each dry
  tap's cause with a plain reading of the rules. So are the tank, the net and the pipe that the
  report chooses, on scattered plans in the four villages. Its names and figures are read back.
  No tap's overflow is more than was spilled by the nets that weren't cut off from its tanks.
  With one tap, its nets are said to have caught too little only if they caught less than it needed.
- The offers for generated plans, in short seasons, are compared word for word with a model that
  tries every change as a player would, and then the best together.
- The claims and the code read a tank's size and a tap's need through the same two functions. They
  also share the one that says whether two offers resize the same tank.
- Placing the same parts or pipes in another order, or drawing the pipes from their other ends,
  gives the same shortages and the same report.
- The survey finds each crest. It looks every meter, and where the four villages were sampled, no
  ground stands more than 2 cm above the higher of two such points.
- That every medal can be won.
- That Undo and Redo reach every change, which is tried with 1,001 of them.
- That damage to one saved plan loses no other, on generated plans and damage.
- All that the page draws and does, which includes showing the report's words. Its tests use a
  mouse, fingers and keys, and most of them need Chromium.

A comparison runs in a worker, one change at a time. The largest plans, with about 1,000 changes to
try, took some 5 seconds. If the worker's script can't be loaded, the page does the work itself,
between clicks, which took 22. Those times and that fallback were only tried by hand.

A saved plan is checked as it's read, for spots that are off the map and the like. One that was
edited by hand isn't held to the limits on parts and pipes, and a field that the page doesn't know
is skipped without a notice. A browser that's killed may lose its last minute of saves.

## The code

| In site/src | |
|-|-|
| rules/ | The game, with no page in it. All of the claims but one are here |
| drawing/ | The map's projection, its contours, and what's under the pointer |
| state/ | The plan and its history, the tools, the keys, playback and medals |
| views/ | The markup, each file with its styles. A comparison is kept in its view, and ends with it |

The page uses Stet's look, icons, tabs, dialog, toasts, tooltips and shortcuts, and
extra/data_table, zoomable and undo. It leaves out extra/panes, since the map has a fixed shape and
the sidebar gains nothing from being resized, and widgets/menus, since every choice is small enough
to show as a row of buttons.

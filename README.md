# Water Combed From Fog

This is a puzzle in practical engineering. On a dry coast, you raise mesh nets on a ridge, pipe
their drips downhill and size the tanks, so that a village's taps keep running through clear
weather. A season of 60 days then plays out, and a report traces each dry tap to collection, storage
or plumbing. The weather is the same on every run, so only your plan changes the result. The figures
are a game's, and are no guide to building a real waterworks.

Each of the four villages has three medals, and each medal needs a season in which no tap runs dry.

- **Running water** is for an ordinary year, with a plan that costs no more than the budget.
- **Thrifty** is for an ordinary year, with a plan that costs no more than the thrifty price.
- **Drought-proof** is for the drought year, with a plan that costs no more than the budget.

| Village | Budget | Thrifty price |
|-|-|-|
| Caleta Sola | $6,000 | $3,400 |
| Las Jorobas | $7,500 | $5,600 |
| El Cuchillo | $9,000 | $6,000 |
| Dos Pueblos | $11,000 | $7,300 |

## How to start it and play it

You need Stet, and Node 22.15 or later. Run this, and open http://127.0.0.1:8080.

    stet run --watch

To host the game, run `stet release`, which writes the site to site/dist. Stet's pages are
experimental, and this one has been tried only in Chromium.

### Win your first two medals

1. In Caleta Sola, click **Start from an example**. It has three nets and a tank of 2,500 L, and
   costs $2,904.
2. Click **Run the season**, and wait or click **Skip to the end**. The report says "Taps ran dry on
   6 days". Plaza was 1,500 L short and Quay was 450 L short, and both are put down to Storage. The
   nets collected 38,504 L, but 11,429 L of that was spilled.
3. Click **Compare changes**. It offers "Make Tank 1 hold 5,000 L. Costs $350. No tap would run
   dry."
4. Click **Apply**. The plan now costs $3,254.
5. Run the season again. The report says "Every tap ran, every day", and you win **Running water**
   and **Thrifty**.
6. Click **Now plan for the drought**, and run that season. Taps run dry on 5 days, so
   **Drought-proof** is still yours to win.

### Build your own plan

1. With **Net**, click the green ground, and turn each net to face the wind. Keep it out of the
   brown wakes of the others.
2. With **Tank**, click the slope below them, and choose a size.
3. With **Pipe**, click one part and then another. Clicks on the ground between them add bends.
4. Run the season, read the report, and drag along the timeline to see any day on the map. A
   finding's **Show** button goes to its first day, and selects any part or pipe that's to blame.

**Select** inspects and moves things, and shows a pipe from the side. A part lists its pipes, for
those that are hard to click. The map zooms, and `?` lists the main rules and the keys.

## What's proved, and what's only tested

### The short answer

`stet prove` proves these for every plan, on any land and in any weather:

- Water flows only where there is enough height to drive it.
- Every whole liter collected is stored, used or spilled.
- Every dry tap is reported, and it's blamed on plumbing just when a tank connected to it still held
  water.
- A tap that no water can reach is never told to buy tank room or add a net.
- Every offer from **Compare changes** helps, and its plan gives the price and the missing liters
  that were worked out for it.
- A season earns a medal just when no tap was short, in that medal's year and within its price.

The ground's height, the prices and the nets' catches are only tested. So are the choice between
storage and collection, most ties, most of the report's words, and all that the page draws and does.
`stet test` compares seasons, reports and offers on generated plans with slow, plain models. It also
plays the page with a mouse, fingers and keys, which mostly needs Chromium.

### The exact limits

All the proofs have three gaps.

- They take as given the ground's height, what things cost, and how much a net catches, which
  includes what upwind nets rob from it.
- They're about the game's rules. They don't show that the page gives the rules the right plan and
  year, or that it shows and saves their answers.
- They hold once a calculation has finished. Nothing rules out an endless loop, and only the last
  item under "The game" rules out a crash.

Each list below is proved, and the paragraph after it says what's left to tests.

#### Height

- Every net, tank and tap is built, at the height of the ground at its spot. Each pipe whose ends
  exist is laid once, and is surveyed at both ends and at every bend.
- Water moves only through pipes, and within their limits. A pipe that carries any falls by more
  than 1 m in 100, and has no surveyed point over 2 m above its start.
- A pipe is open just when it clears the ground and has fall left after friction and air. One that
  has valves, or never climbs, loses nothing to air. Each hump that's counted is real, and if there
  are any, at least one is found.

Tests cover a pipe's length and limit, finding every hump at its full size, and the survey's other
points. It looks for crests every meter, which missed at most 2 cm where the villages were sampled.

#### Water

- What was collected equals what's stored, used and spilled, over a season and in each night and
  day, counting what the tanks began with. The totals worked out for the page are those sums.
- Only nets collect water. Tanks start empty, never lose water at night or gain it by day, and keep
  it in between. At dawn and in the evening, none is over its size and nothing else holds water.
- A net spills only at night, and only if no route could still take any to a tank with room. A tap
  never gives more than its need, and goes short only if no route could still bring it any.
- A net or a tap uses the shortest route that could serve it, and a tie goes to the tank with the
  lower number. Water goes through just that route's pipes, until its source is empty, its end wants
  no more or a pipe is at its limit.

Tests cover that a season moves water in no other way, which net or tap goes first, the tie between
two routes to one tank, and that the order of building changes nothing. They also cover reading a
tank's size and a tap's need, since the claims and the code share those two functions.

#### Blame

- Each tap that goes short on a day is listed once, by the right amount, and nothing else is.
- It's blamed on plumbing just when a connected tank held water that evening. Otherwise it's said to
  have no net above it, or no tank between it and its nets, just when that's so.
- It's put down to a spill only if a net above it had spilled on some night by then. If the tanks
  are said to have overflowed, all those between the two were full that night, and the net had an
  open route to one. A net that's named for having no tank between has none.
- A pipe that's named for a spill is the net's first block, if the net is cut off. Otherwise it was
  blocked or at its limit, on the way from the net to a tank above the tap that had room.

Tests cover the choice between storage and collection, including whether the spills were large
enough, and which spill is named. Wherever a first block is named, its tank is proved, and the
choice between two routes to it is tested.

#### The report

- It has every shortage under its own tap and cause, and no others. Each story opens with its
  reason, and their liters add up to the total that was missing.
- A plumbing story opens with the tank that the rules choose, which held water on every day that it
  lists. It points to a pipe down from that tank that's blocked or was at its limit. With no pipes
  down, it points to the tank, and says that water can't climb just when that's no higher than the
  tap.
- The advice to keep water above the tap is never given while a connected, higher tank holds any.
- Where too little was caught, a wasted net is named just when there is one. If it's piped down to a
  tank, the story points to its first block, with that pipe's remedy, and never says "Give it a
  pipe".
- Tank room and more nets are advised only for a tap with an open route from a tank. For any other,
  the stories that would have advised them point to its first block, and end with that remedy.

Tests cover each story's share of the liters, how its days are written, which of several wasted nets
is named, and the rest of the words, including each fault and remedy.

#### Comparing

- A single offer's plan is the player's with just that change. Offers taken together make each of
  their changes and no other, with removals winning, and can't take a plan past 60 pipes.
- Every offer helps, and none raises the price to over the budget. Building its plan and running the
  season gives its price, its missing liters and each tap's share of them.
- Of the single changes that are found, at most three are offered, by fewest liters missing and then
  by price, and never two sizes of one tank. One is left out only for as good a size of its tank, or
  for three that are as good.
- Nothing in a comparison but **Apply** writes to the browser's storage.

Tests cover which changes are tried, that every helpful one is found, ties, an offer's words and
warnings, what **Apply** saves, Undo, and when a comparison ends. They cover that the offers taken
together are the listed ones, that no two set one thing differently, and when that offer is left
out. They also cover the helper, shared by claims and code, that says if two offers resize one tank.

#### The game

- A season earns a medal just when no tap was ever short, in that medal's year and within its price.
  A new result replaces a year's best price only if it's lower.
- Adding a net, a tank or a pipe adds just that, or is refused and changes nothing. It can't take a
  plan past 40 nets and tanks or 60 pipes. Removing a net or a tank removes just it and its pipes.
- Moving the water, tracing the shortages and wording the report's stories can't crash, unless a
  total passes 9 × 10^18.

Tests cover that every medal can be won and is kept, which spots and pipes are refused, moving a
part, removing a pipe, undoing 1,001 changes, damaged saves, and that nothing else crashes.

The worker that runs a comparison was timed only by hand. The largest plans, with about 1,000
changes to try, took some 5 seconds. If its script can't be loaded, the page does the work itself
between clicks. That took 22, and was also tried only by hand.

## The rules

### Nets and pipes

A wake robs a net that stands in it, whatever the two nets' heights.

A pipe runs from its higher end to its lower one, and can't cross ground that's more than 2 m above
its start. Friction takes 1 m of fall in every 100 m. Air takes all the fall behind each hump of 3 m
or more, unless the pipe has valves. The fall that's left sets the pipe's limit, which is how much
it carries in a night, or in a day. A pipe that can carry nothing is **blocked**. Any other is
**open**, even when it's at its limit, and a route is open if all its pipes are.

- A pipe's length is measured on the map, bends included, so it can be less than its fall.
- The ground under a pipe is surveyed, in whole meters, at its ends, at each bend, at each crest and
  at least every 10 m between. The rules go by that survey, which is what the side view shows.
- A pipe between two parts at one height is blocked. For tracing a shortage, its upper end is the
  one that comes first in part order.

**Part order** puts a net before a tank, a tank before a tap, and otherwise the lower number first.
Taps count in the order that the timeline lists them.

### Where the water goes

Tanks start empty. At night the nets take their turns from the lowest up, and of two at one height,
the lower number goes first. Each fills the nearest tank below it and then the next, and the rest is
spilled. By day the taps draw on the nearest tanks above them, and the lowest tap goes first. A tap
is dry on any day that it gives less than people need.

The nearest tank is the one with the fewest meters of pipe on the way, by the lengths that the page
shows. Water takes the shortest route that can still carry any in that night or day. When its tank
is full (or, for a tap, empty), or one of its pipes reaches its limit, the next shortest is used.
The order in which things were built changes nothing.

- Of two tanks that are equally near, the one with the lower number goes first.
- Of two equally long routes to one tank, follow both from the net or the tap to where they part.
  Water takes the one whose next stop comes first in part order.

### Why a tap ran dry

The first of these that fits gives the cause.

1. It's **plumbing** if a connected tank still held water in the evening, after every tap had drawn.
   A tank is connected if any chain of pipes leads to it, even a blocked or an uphill one, and even
   if it's below the tap.
2. It's **storage** if nets are piped down to the tap, and either no tank lies between it and any of
   them, or they had already overflowed enough to cover the shortage.
3. Anything else is **collection**, even a blocked pipe above an empty tank. If what pipes lost
   would have covered the shortage, with any overflow to make it up, the report names the pipe that
   lost the most.

A spilled liter covers only one missing liter. It's taken first from the net that's the fewest pipes
from the tap, then from the lower number, and then from the earliest night.

### What counts as overflow

For any one tap, only the tanks between it and a net count, since no other could feed it. What that
net spills on a night is one of these.

- If there's no tank between them, it's overflow.
- If every tank between them was full, and the net has an open route to one, it's overflow.
- Otherwise it was lost by a pipe. If the net is cut off, that's its first block, even when the
  tanks were full.

A story of overflow tells of whichever lost the most: the full tanks, or one net with no tank
between. So such a net's spill, which isn't the tanks' own, can help to cover a shortage in their
story.

### Being cut off, and the first block

A tap is **cut off** if pipes lead down to it from a tank, but no such route is open. A net is cut
off, for a tap, if tanks lie between the two and it has no open route to any of them.

To find the net's or the tap's **first block**, take whichever of those tanks is the fewest pipes
from it, and then has the lower number. Take the route to that tank with the fewest pipes, and
settle a tie between two routes as water does. The first block is the first blocked pipe on that
route, going from the net or the tap.

### What the report says

A plumbing story names one connected tank that held water, of the first kind that there is.

1. If pipes lead down from it to the tap, blocked or not, the story tells which one held it back.
2. If it stands higher than the tap, the advice is to pipe it down.
3. For any other, and only then, the story says that water can't climb.

Within a kind, it's the tank that's the fewest pipes from the tap, and then has the lower number.
For the first kind, only pipes that lead down to the tap are counted. For the other two, **Show**
selects the tank.

Where too little was caught, the story names the **wasted net** with the lowest number. That's a net
that caught water and spilled it all, having no open route to any tank, in one of two ways.

- No pipes lead down from it to any tank. The advice is to give it one.
- It's cut off for this tap. The story names its first block and that pipe's remedy, and **Show**
  selects the pipe.

With no wasted net, the story is that the nets hadn't caught enough. It names the tap's net that was
robbed of the most, if that was over a tenth of what it could have caught.

A tap that's cut off is never told to buy more tank room or add a net. Its stories that the tanks
ran out after overflowing, and that the nets hadn't caught enough, keep their cause and their words.
Their advice is that no water can reach it, with its first block and that pipe's remedy, and
**Show** selects the pipe. Its other stories are the same as any tap's.

Taps can't be moved, so a pipe between two of them has other remedies, in the report and the
inspector. With too little fall, the advice is to give each tap its own pipe from a tank. Over high
ground, it's that or a bend.

### Comparing changes

Only a finished, up-to-date report has **Compare changes**. It tries each of these changes alone,
over a whole season of the report's year.

1. It gives each tank each other size.
2. It faces each net into the usual wind, to the nearest 15°.
3. It gives each pipe the other bore.
4. It switches the valves of each pipe with humps.
5. It lays each new pipe that's allowed, from a net to a lower tank, or from a tank to a lower tank
   or tap. The pipe is thin and straight, with valves if it has humps. Lower is by the whole meters
   that are shown.
6. It removes each net or tank, with its pipes.
7. It removes each pipe.

Every offer helps, and none raises the price to over the budget. If a tap ran dry, a change helps if
the village goes without fewer liters. Otherwise it helps if it saves money and still no tap runs
dry. The best three are offered, counting only each tank's best size. Best means fewest liters
missing, then lowest price, then the order above, and then part order, going by a pipe's upper end
before its lower. An offer names each tap that would be worse off, and says if the plan would no
longer last the other year. A figure and its "L" stay on one line.

Two or three offers are followed by one that makes them all and no other change, measured against
the plan as it stands. Removals win: what one change alters and another removes is removed, and a
new pipe goes with a part that it would have joined. The progress counts only single changes. This
offer is left out if the changes together wouldn't help or would raise the price to over the budget.
Removing any one of three nets may be safe, but not all three. It's left out too if the plan would
end up with over 60 pipes, not counting those that it removes.

**Apply** makes just the offer's changes, and one Undo takes all of them back. Running the season
then gives exactly the price and the missing liters that the offer stated. **Apply** selects what a
single change altered or laid. After a removal, or several changes, nothing is selected. It doesn't
run the season, or set the size or the facing of the next tank or net.

Comparing never changes the plan, the Undo steps or the medals. **Stop**, running a season, or any
change of plan, village or year ends it and clears its offers, even if it's another tab that changes
the plan. Undoing the change doesn't bring them back, and nor does canceling a drag.

### Building and undoing

- A plan can have 40 nets and tanks, and 60 pipes. It may go over budget and still be run, but then
  it wins no medal.
- While a pipe is half laid, Backspace or Delete takes back its last bend, or drops it if it has
  none. Neither changes the plan or the selection, even if it's held down.
- Undo and Redo reach all of a village's changes, however many there were, until the page is
  reloaded or another tab changes that village. Such a change also cancels a drag.
- **Clear the plan** doesn't ask first, and can be undone like any other change.
- Turning a net in the middle of its drag saves the drag so far.

### Saved plans and medals

Plans and medals are kept in the browser, which may lose its last minute of saves if it's killed. A
saved plan is checked as it's read, for spots that are off the map and the like. One that was edited
by hand isn't held to the limits on parts and pipes, and a field that the page doesn't know is
skipped without a notice.

Damage to one village's saved plan never loses another's. Each plan that can be read opens as it was
saved, and one that can't opens empty, with a notice that stays until it's dismissed. At the next
change in any village, the old text is kept under `waterworks.unread` in the browser's storage.

- A save that's no longer JSON is cut into villages where the page wrote their names.
- The page says "Your saved plans couldn't be read." if any of the save can't be put down to one
  village, as when it's cut short, or has an unknown name or two plans for one village. The plans
  that can be read still open, and of two for one village, the first does.
- A tab that's open when the damage comes says so too, but keeps its own copy of a damaged plan.
- Damaged medals are all lost, with no notice.

## The code

The page is HTML and SVG, written in Stet.

| In site/src | What it has |
|-|-|
| rules/ | The game, with no page in it, and all of the claims but one |
| drawing/ | The map's projection, its contours, and what's under the pointer |
| state/ | The plan and its history, the tools, the keys, playback and medals |
| views/ | The markup, each file with its styles, and a comparison, which ends with its view |

In rules/, blame.stet finds why a tap ran dry, diagnosis.stet puts that into words, and
findings.stet gathers those for the report. tank_routes.stet says what's cut off, and by which pipe.
The slow models are in the files that end in _model.tests, and follow pipes with walks.tests.

The page uses Stet's look, icons, tabs, dialog, toasts, tooltips and shortcuts, and
extra/data_table, zoomable and undo. It leaves out extra/panes, since the map has a fixed shape and
the sidebar gains nothing from being resized, and widgets/menus, since every choice is small enough
to show as a row of buttons.

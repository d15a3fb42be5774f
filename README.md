# Water Combed From Fog

A puzzle in practical engineering. On a dry coast, you raise mesh nets on a ridge, pipe their drips
downhill and size the tanks, so that a village's taps keep running through clear weather. Then a
season of 60 days plays out, and a report traces each dry tap to collection, storage or plumbing.

There are four villages, each with an ordinary year, a drought year and three medals. The weather is
the same on every run, so only your plan changes the result. The figures are a game's, and are no
guide to building a real waterworks.

The page is HTML and SVG, written in Stet. Stet's pages are experimental, and this one has been
tried only in Chromium.

    stet run --watch    # serves it at http://127.0.0.1:8080, and needs Node 22.15 or later
    stet release        # writes the site to site/dist

## How to play

1. With **Net**, click the green ground, and turn each net to face the wind. Keep it out of the
   brown wakes of the others.
2. With **Tank**, click the slope below them, and choose a size.
3. With **Pipe**, click one part and then another. Clicks on the ground between them add bends.
4. **Run the season**, read the report, and drag along the timeline to see any day on the map.

**Select** inspects and moves things, and shows a pipe from the side. The map zooms, every change
can be undone, and `?` lists the rules and the keys. Plans and medals are kept in the browser.

## The rules

**Water flows only where there is enough height to drive it.** A pipe runs from its higher end to
its lower one, and can't cross ground that's more than 2 m above its start. Friction takes 1 m of
fall in every 100 m. Air takes all the fall behind each hump of 3 m or more, unless the pipe has
valves. The fall that's left sets how much it carries in a night, or in a day.

**Every whole liter collected is stored, used or spilled.** Tanks start empty. At night a net fills
the nearest tank below it and then the next, and the rest is spilled. By day the taps draw on the
nearest tanks above them, and the lowest tap goes first.

**The nearest tank is the one with the fewest meters of pipe on the way.** Add up the lengths that
the page shows for the pipes, bends included. Water takes the shortest route that can still carry
any in that night or day. When its tank is full (or, for a tap, empty), or one of its pipes reaches
its limit, the next shortest is used. The order in which the pipes were laid changes nothing.

- Of two tanks that are equally near, the one with the lower number goes first.
- Of two equally long routes to one tank, follow both from the net or the tap to where they part.
  Water takes the one that goes on to a net before a tank, to a tank before a tap, and otherwise to
  the lower number. Taps count in the order that the timeline lists them.

**A dry tap is blamed on plumbing only if a tank connected to it still held water.** Otherwise it's
storage if its nets had no tank, or had already overflowed enough to cover the shortage. Anything
else is collection. A liter of overflow covers only one missing liter, and is taken first from the
net that's the fewest pipes from the tap, and then from the lower number.

Where the brief was silent, these were decided:

- A tap is dry on any day that it gives less than people need.
- A tank is connected if any chain of pipes leads to it, even a blocked or an uphill one. What it
  still held is measured in the evening, after every tap has drawn.
- A pipe between two parts at one height carries nothing. For tracing a shortage, its upper end is
  a net before a tank, a tank before a tap, and otherwise the lower number.
- A blocked pipe above an empty tank can't be called plumbing, by the third rule. It counts as
  collection, and the report names the pipe.
- A plan may go over budget and still be run, but it wins no medal. It can have 40 nets and tanks,
  and 60 pipes.

## What's proved

`stet prove` proves these for every network and every run of catches. They're about calls that
return, so they don't rule out a panic or an endless loop.

- Water passes from one part to another only through a pipe, and within that pipe's limit. A pipe
  that carries any ends lower than it starts, by more than 1 m in 100, and no surveyed point on it
  is over 2 m above its start. Surveying the ground, which is done every 10 m, is only tested.
- A pipe is open just when it clears the ground and has fall left after friction and air. One with
  valves, or one that never climbs, loses nothing to air. Finding the humps, and the size of the
  limit, are only tested.
- Each time a route is chosen for a net or a tap, it can still carry water, and its end has room
  or has water. No other such route is shorter, or as short and to a tank with a lower number, and
  one is chosen whenever there is one. Sending the water along it, and the tie between two routes
  to one tank, are only tested.
- In each night and each day, and over a season, what was collected equals what's stored, used and
  spilled. The totals that are worked out for the page are those same sums. At the end of a day no
  tank is over its size, nothing else holds water, and no tap has given more than its need.
- Each shortage that's listed is a real one, of the right size, and as many are listed as there
  were. One that's blamed on plumbing has a chain of pipes from its tap to a tank that still held
  water that evening.
- Noting a result never makes a best price worse.

## What's only tested

- Water isn't spilled or held back while a pipe could take it where it's wanted, and plumbing is
  always blamed when a connected tank has water. Both are compared with plain models on generated
  networks.
- The order in which nets and taps take their turns, how much goes by each route, and that each tank
  starts a day with its own water. Whole seasons on generated plans are compared with a model that
  lists every route.
- That laying the same pipes in another order gives the same season and the same report.
- The choice between storage and collection.
- What a net catches, what things cost, the report's wording, and that every medal can be won.
- All that the page draws and does. Its tests use a mouse, fingers and keys, and most of them need
  Chromium.

## The code

| In site/src | |
|-|-|
| rules/ | The game, with no page in it. The claims are in hydraulics, network, shift, season, blame and outcome |
| drawing/ | The map's projection, its contours, and what's under the pointer |
| state/ | The plan and its history, the tools, the keys, playback and medals |
| views/ | The markup, each file with its styles |

The page uses Stet's look, icons, tabs, dialog, toasts, tooltips and shortcuts, and extra/data_table,
zoomable and undo. It leaves out extra/panes, since the map has a fixed shape and the sidebar gains
nothing from being resized, and widgets/menus, since every choice is small enough to show as a row
of buttons.

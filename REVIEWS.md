# Reviews

## 2027-01-09, at cfe6cf9

**No bug was found.** The cases under "For the owner" are ones that README.md allows, or is silent
on, but that could hurt a player.

### What was tried

- The built page in Chromium, with its worker. The ticket's seven cases gave its words and prices.
  Each offer was applied, double-clicked and undone, and three of the cases were done by touch too.
- Two tabs, Back after another tab had built, a frozen tab, drags that leave the map, keys during a
  drag, full and refused storage, a worker that won't start, and saves that were cut short or altered.
- 3,000 generated plans, in all four villages and both years. Every season's liters added up. On 600
  of them, changes were compared, and each offer of them all had the price and liters of its season.
- Plans of 40 parts and 59 pipes. A season took 0.3 s. Comparing took 7 s, or 16 s with three long
  bends in each pipe.
- A write to storage, planted in a copy of the comparison, was refused by its claim.

### For the owner, worst first

Spots are meters east and south. Pipes are thin and straight, with no valves.

1. **A blocked net's spill counts as overflow whenever the tank is full, so the report can blame only
   storage and never mention the pipes.** Caleta Sola, drought year. Nets at (605, 100), (712, 386),
   (660, 189), (794, 484) and (582, 170) face 240°, and each is piped to a tank of 1,000 L at
   (515, 245), which is piped to both taps. The pipes from Nets 1, 3 and 4 are blocked, and lose
   21,340 L. The report puts all 12,525 missing liters down to Storage: "Buy more tank room, to keep
   what was spilled." A tank of 20,000 L costs $2,300 more, and still leaves 10,029 L missing. Only
   then are the pipes named, though the map marks them all along. Should a spill be overflow if no
   tank could have kept it?
2. **A tap whose own pipe is blocked is told to buy tank room or nets, on days when the tank is
   empty.** Las Jorobas, ordinary year. Nets at (850, 150) and (860, 250) face 285°, and are piped to
   a tank of 2,500 L at (790, 280). That's piped to Market with valves, and to School without, so
   School never gets any water. Besides its Plumbing story, School gets "Buy more tank room" for
   750 L, and "Add a net" for 750 L. Neither can help it. SPEC.md rules out calling those days
   plumbing, but the advice could still name the pipe.
3. **The offer of all the changes can be left out, and the report doesn't say why.** TICKET.md has
   it follow any two or three offers, and README.md makes exceptions. Take the example, with Tank 1
   of 10,000 L, a wide pipe from it to Plaza, and Net 4 (720, 420) piped to it. Removing Net 4, 2 or 3
   is offered, each with "No tap would run dry", and nothing follows. So the player isn't told that
   together they'd leave taps dry. It was left out for 16 of the 141 generated plans that had two or
   three offers.
4. **Some damage to a save loses work with no notice.** Each of these needs the browser's storage to
   be altered. After the next save, the old text is still in storage, but the page doesn't say so.
   - In the example's save, change `"nets"` to `"nfts"`. It opens with no nets, at $892. Change
     `"plans"` to `"plams"`, and it opens empty. The old text goes to `waterworks.replaced`.
   - Set `medals` to `{"bests":[["cuchillo",{"ordinary":5000}],["jorobas",{"ordinary":"x"}]]}`.
     El Cuchillo's medals vanish along with Las Jorobas's. The old text goes to `medals.unread`.
5. **Turning a net in the middle of its drag saves the drag so far.** In the example, drag Net 1,
   press E, drag on, and press Escape. The net stays where it was at the E, and doesn't go back to
   where the drag began. Undo brings it back.

## 2027-01-09, at 179cd32

This review looked where the one above didn't. **It found two small bugs,** and no wrong liter, price
or cause. Spots are meters east and south. Pipes are thin and straight, with no valves, unless said,
and the year is the ordinary one.

### What was tried

All of it was in Chromium, on the site that `stet release` writes.

- 600 generated plans, with bends, valves, wide pipes and both years, against a separate model in
  Python. The price, the ledger, and each tap's liters and days under each cause all agreed. The model
  took its land and catch formulas from the code, so it doesn't check those.
- Whether the advice in those plans' 2,271 findings could be followed, for widening, valves, more
  fall, a new pipe and tank room. Tank room couldn't help the tap in 14 of the 45 findings that
  advised it. Each of those plans had a blocked pipe, as in cases 1 and 2 of the review above.
- 4,500 random clicks, drags, pinches and keys, by mouse and by touch. Nothing panicked, the price
  shown was always that of the saved plan, and Undo led back to the first plan.
- Double clicks on buttons that vanish, keys while the timeline has the focus, each of the timeline's
  days at two widths, sorting the table of nets, dark mode, a phone 320 px wide, and the end of Undo.
- 40 parts and 60 pipes. A drag took 20 ms a move, or 130 ms with six long bends in each pipe, and
  the season played at its usual speed.

### Bugs, worst first

1. **The advice for a pipe between two taps is to move a tap, which can't be done.**
   - Input: Las Jorobas. Nets at (850, 150), (860, 250) and (870, 350) face 285°, and each is piped to
     a tank of 5,000 L at (790, 280). That's piped to Market with valves, and Market is piped to
     School, as the example chains its two taps. Run the season.
   - Right answer: advice that the player can follow, such as piping a tank to School. Both taps are
     4 m up and are fixed, so no pipe between them can ever carry water.
   - What it did: the only finding is School, Plumbing, 15,000 L short on days 1–60. "Tank 1 still
     held water, but the pipe from Market to School has too little fall. Raise its upper end, or lower
     the other." The pipe's inspector gives the same advice. Dragging either tap does nothing.
2. **Undo forgets all but the last 1,000 changes, with no notice, so a cleared plan can be lost.**
   - Input: start from the example, click **Clear the plan**, and raise a net. Hold E until it has
     turned 999 times, which is about half a minute at a usual rate of repeat. Then undo all the way.
   - Right answer: the example comes back. README.md says "A village's changes can be undone until the
     page is reloaded", and names no limit. **Clear the plan** doesn't ask first, and relies on that.
   - What it did: Undo stops at the empty map, and the example is gone. After 998 turns it comes back.
     Each nudge with Shift and an arrow is a change too.

### For the owner, worst first

1. **Backspace, while a pipe is half laid, removes whatever was selected before.** In the example,
   select Tank 1, choose **Pipe**, click Net 2 and then the ground, and press Backspace to take back
   that bend. Tank 1 and its four pipes go. Undo brings them back.
2. **The report can advise a pipe that couldn't carry anything.** Caleta Sola. A net at (620, 250)
   faces 240°, and is piped with valves to a tank of 2,500 L at (335, 540). That's piped to Quay, and
   Quay to Plaza. Plaza is told "Pipe it down to Plaza, round any high ground." But the tank is 1 m
   above Plaza and 215 m away, so that pipe is blocked, and Plaza still misses all 18,000 L. README.md
   asks only that the tank is higher.
3. **A season that collected nothing can be blamed on storage.** Caleta Sola. A net at (400, 330),
   below the fog, is piped to Plaza, and Plaza to Quay. The report says "0 L collected", and puts all
   27,000 L down to Storage: "no tank on the way kept the water. Put a tank between the nets and the
   tap." README.md's rule gives this, but no tank could help.
4. **A net below the fog robs one that's far above it.** El Cuchillo. A net at (520, 312), 251 m up,
   faces 270° and catches 11,026 L. Add one like it at (380, 318), 97 m up. That catches 0 L, and yet
   robs the first of 3,382 L. The help says that a wake robs any net that stands in it.
5. **A pipe can be shorter than its own fall.** In the example, Net 1 to Tank 1 is "149 m long", and
   has "188 m fall". Lengths are measured on the map, which neither README.md nor the help says. They
   set the price and the limit, and decide which tank is nearest.

# Reviews

## 2027-01-09, at cfe6cf9

**No bug was found.** The cases under "For the owner" are ones that README.md allows, or is silent
on, but that could hurt a player.

### What was tried

- The built page in Chromium, with its worker. The ticket's seven cases gave its words and prices.
  Each offer was applied, double-clicked and undone, and three of the cases were done by touch too.
- Two tabs, Back after another tab had built, a frozen tab, drags that leave the map, keys during a
  drag, full and refused storage, a worker that won't start, and saves that were cut short or altered.
- 3,000 generated plans, in all four villages and both years. Every season's liters added up. On 600
  of them, changes were compared, and each offer of them all had the price and liters of its season.
- Plans of 40 parts and 59 pipes. A season took 0.3 s. Comparing took 7 s, or 16 s with three long
  bends in each pipe.
- A write to storage, planted in a copy of the comparison, was refused by its claim.

### For the owner, worst first

Spots are meters east and south. Pipes are thin and straight, with no valves.

1. **A blocked net's spill counts as overflow whenever the tank is full, so the report can blame only
   storage and never mention the pipes.** Caleta Sola, drought year. Nets at (605, 100), (712, 386),
   (660, 189), (794, 484) and (582, 170) face 240°, and each is piped to a tank of 1,000 L at
   (515, 245), which is piped to both taps. The pipes from Nets 1, 3 and 4 are blocked, and lose
   21,340 L. The report puts all 12,525 missing liters down to Storage: "Buy more tank room, to keep
   what was spilled." A tank of 20,000 L costs $2,300 more, and still leaves 10,029 L missing. Only
   then are the pipes named, though the map marks them all along. Should a spill be overflow if no
   tank could have kept it?
2. **A tap whose own pipe is blocked is told to buy tank room or nets, on days when the tank is
   empty.** Las Jorobas, ordinary year. Nets at (850, 150) and (860, 250) face 285°, and are piped to
   a tank of 2,500 L at (790, 280). That's piped to Market with valves, and to School without, so
   School never gets any water. Besides its Plumbing story, School gets "Buy more tank room" for
   750 L, and "Add a net" for 750 L. Neither can help it. SPEC.md rules out calling those days
   plumbing, but the advice could still name the pipe.
3. **The offer of all the changes can be left out, and the report doesn't say why.** TICKET.md has
   it follow any two or three offers, and README.md makes exceptions. Take the example, with Tank 1
   of 10,000 L, a wide pipe from it to Plaza, and Net 4 (720, 420) piped to it. Removing Net 4, 2 or 3
   is offered, each with "No tap would run dry", and nothing follows. So the player isn't told that
   together they'd leave taps dry. It was left out for 16 of the 141 generated plans that had two or
   three offers.
4. **Some damage to a save loses work with no notice.** Each of these needs the browser's storage to
   be altered. After the next save, the old text is still in storage, but the page doesn't say so.
   - In the example's save, change `"nets"` to `"nfts"`. It opens with no nets, at $892. Change
     `"plans"` to `"plams"`, and it opens empty. The old text goes to `waterworks.replaced`.
   - Set `medals` to `{"bests":[["cuchillo",{"ordinary":5000}],["jorobas",{"ordinary":"x"}]]}`.
     El Cuchillo's medals vanish along with Las Jorobas's. The old text goes to `medals.unread`.
5. **Turning a net in the middle of its drag saves the drag so far.** In the example, drag Net 1,
   press E, drag on, and press Escape. The net stays where it was at the E, and doesn't go back to
   where the drag began. Undo brings it back.

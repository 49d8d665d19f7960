# Reviews

## 2027-01-08, of f2e31fb: no bug found

### What I tried

- **The built page, in Chromium,** by mouse, touch and keyboard, at eleven sizes from 320×568 to
  1280×800. I tried double clicks, double taps and a held Enter on purchases, Escape and shortcuts
  inside lists and dialogs, sorted Trades, and a warehouse's list changing as plates are cleared.
- **Saves.** A whole dinner of random presses looked the same after a reload at each pause. A tab that
  was frozen, or came back by Back, overwrote neither another tab's dinner nor its best score.
- **150 random dinners,** with every kind of order, crowded around the clearings. Nothing panicked,
  no ship got stuck, each save replayed to the same fleet and score, and no ship that was called home
  missed the coffee when the first mate's figure said that it had time.

### For the owner to decide

These follow the README, but could hurt a player. The worst is first. Times are in everyone's first
dinner.

1. **A working ship's undo lasts about 5 seconds, and not 20.** Route Butterwick, Breadford, Sugar
   Bowl, and refit at 31 s. By 40 s the captain has bought 16 butter, and the undo is refused. Over
   every moment in the first 90 s at which that refit is affordable, it was blocked after a median of
   4.9 s, and 98% of the time it stayed blocked. The ticket says that a call doesn't end the offer.
   Should a captain keep to the old hold while it's open?
2. **The first mate advises starting over when an undo would mend things.** Route Saltcombe (Load up
   to 4), Butterwick, Sugar Bowl, and refit at 15.9 s. The bowl holds 0, and the advice is "it may be
   best to start over", while the card offers "Undo refit · +800". That's the ticket's own slip.
3. **A summary promises earnings from a plate that's about to go.** At 110 s, Saltcombe to
   Soupthampton "Earns about 1,130 a minute". The soup goes 5 s later, and the ship spends 92 and
   stops. Only the tag on the dish warns of it.
4. **When an offer runs out, the next card's Refit slides under Cargo orders.** With Peppercorn
   refitted at 96 s, a click at 116.8 s where Caraway's Cargo orders had been spent 800 on a refit.
5. **"Your last ship is N s from home" ignores a pass that has been asked for.** At the last pause it
   said 8 s, while the Colonel was asking for the bowl, and two ships then took over 15 s.
6. **A ship that its orders keep from trading isn't pointed out.** On Saltcombe (Load nothing),
   Butterwick, it had made nothing after 80 s, and neither its card nor the advice said why.
7. **A save that can't be read gives a fresh dinner without a word,** as it would after a rollback.
   Full storage loses the best score, though the page does say that it couldn't save.
8. **A larger hold can be borrowed for free.** Route Saltcombe, Butterwick, Sugar Bowl, refit at
   71.8 s and undo at 87.5 s. That ends with 1,414, against 1,372 with no refit.
9. **The Log doesn't count stockpiling as a delivery, though a summary does.** Stockpile butter at
   Saltcombe, and route Butterwick, Saltcombe. The Log says "You never brought it a crumb" beside
   "Your warehouse at Saltcombe is lost, with 120 crumbs of cargo".

### What's called proved

The claims set limits on a captain, but don't make one obey. In a copy, I had every docking ship load
nothing, forget which goods it has orders to load, and skip unloading under Unload all. All 167 claims
were still proved. The real code does obey, and has tests for it.

## 2027-01-08, of 38cef3e: one small bug, in high contrast

The code is the same as in the review above, so I looked where that one didn't.

### What I tried

All of this was the built page in Chromium, with phones and display settings emulated.

- **Older saves.** 60 random dinners without undos, each of its own seed, showed the same score, fleet,
  warehouses and Log here as in a build from before undo. So did the 20 without cargo orders, in a
  build from before those.
- **Double clicks on eight buttons that aren't purchases,** at nine sizes. None abandoned a dinner or
  ended a call home.
- **Changes in mid-gesture.** I turned the phone while plotting, held a dish while it was cleared and
  through the coffee, put two fingers down, and removed a stop while moving it by keyboard.
- **The player's setup.** I tried high contrast, large type, small laptop windows, blocked storage and
  a processor six times slower. The dinner kept time, and a save of 4,500 orders loaded in a second.

With `stet eval`, I also checked 5,000 seeds' tables, and no two dishes came to rest together.

### The bug

**In high contrast, the selected ship's card has no name.** Turn on forced colors, as a Windows
contrast theme does (I used Chromium's `forced-colors: active`), and press Take command. The card
should say "Peppercorn", since the advice and the plotting panel call a ship by its name. The name is
black on black in a dark theme, and white on white in a light one. With two ships, the one that isn't
selected has a box around its name, so it looks like the selected one. The game can still be played.

### For the owner to decide

The worst is first. Times are in everyone's first dinner. In 1 to 3, Peppercorn is routed Saltcombe,
Soupthampton, Breadford, Sugar Bowl at 0 s.

1. **Following the first mate sells most of a stockpile at a quarter of its price.** At 70 s, stockpile
   soup at Breadford, and route a new ship Soupthampton, Breadford. At 241 s there are 24, and the
   advice is "Roastock is begging for soup". Press Open it, and route Peppercorn Breadford, Roastock.
   Roastock gets 8 for 1,172, and Breadford gets 16 for 552, while Roastock would pay 150 a crumb. The
   README says that an open warehouse supplies its own market under any orders, so the player can't
   stop it. That route's summary also says "Earns nothing", since the soup is gone before the laps that
   count.
2. **Only one warehouse is warned of before a clearing.** At 240 s, stockpile crumbs at Breadford and
   salt at Saltcombe, and route between them. Open Breadford's at 329 s. The warning names only
   Breadford, while the captain goes on buying for Saltcombe, which is lost with 64 crumbs. Advice on
   a warehouse also hides "needs a route", and "is begging for" can stay up for 90 s.
3. **A stockpile that's left filling through dessert costs score without a word.** At 240 s, stockpile
   berries at Canterberry, and route Canterberry, Sugar Bowl. The captain spends 1,080 of the bowl on it
   during dessert, though three dishes want berries then. Nothing says to open it, and the reckoning
   doesn't list the 120 crumbs that are left.
4. **In a small desktop window, the table turns or shrinks in mid-plot.** At 960×800, pick Saltcombe,
   Soupthampton and Breadford. The third pick turns the table from upright to sideways, so every dish
   moves. At 960×950, opening the orders of a route of four does the same. At 900×560, eight stops
   with one's orders open leave the table 161 pixels wide.
5. **A finger can't bring up Refit's tip.** Neither a tap nor a long press showed it. So on a phone,
   nothing says what a refit does, or that it can be undone, until it has been bought.
6. **A double click can fall through to a dish.** At 320×568, a double tap on Save orders at 400 s
   also picked Tartmouth. That starts a new route, and the dinner waits until it's canceled.

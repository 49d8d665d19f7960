# Reviews

## 2027-01-08, of f2e31fb: no bug found

### What I tried

- **The built page, in Chromium,** by mouse, touch and keyboard, at eleven sizes from 320×568 to
  1280×800. I tried double clicks, double taps and a held Enter on purchases, Escape and shortcuts
  inside lists and dialogs, sorted Trades, and a warehouse's list changing as plates are cleared.
- **Saves.** A whole dinner of random presses looked the same after a reload at each pause. A tab that
  was frozen, or came back by Back, overwrote neither another tab's dinner nor its best score.
- **150 random dinners,** with every kind of order, crowded around the clearings. Nothing panicked,
  no ship got stuck, each save replayed to the same fleet and score, and no ship that was called home
  missed the coffee when the first mate's figure said that it had time.

### For the owner to decide

These follow the README, but could hurt a player. The worst is first. Times are in everyone's first
dinner.

1. **A working ship's undo lasts about 5 seconds, and not 20.** Route Butterwick, Breadford, Sugar
   Bowl, and refit at 31 s. By 40 s the captain has bought 16 butter, and the undo is refused. Over
   every moment in the first 90 s at which that refit is affordable, it was blocked after a median of
   4.9 s, and 98% of the time it stayed blocked. The ticket says that a call doesn't end the offer.
   Should a captain keep to the old hold while it's open?
2. **The first mate advises starting over when an undo would mend things.** Route Saltcombe (Load up
   to 4), Butterwick, Sugar Bowl, and refit at 15.9 s. The bowl holds 0, and the advice is "it may be
   best to start over", while the card offers "Undo refit · +800". That's the ticket's own slip.
3. **A summary promises earnings from a plate that's about to go.** At 110 s, Saltcombe to
   Soupthampton "Earns about 1,130 a minute". The soup goes 5 s later, and the ship spends 92 and
   stops. Only the tag on the dish warns of it.
4. **When an offer runs out, the next card's Refit slides under Cargo orders.** With Peppercorn
   refitted at 96 s, a click at 116.8 s where Caraway's Cargo orders had been spent 800 on a refit.
5. **"Your last ship is N s from home" ignores a pass that has been asked for.** At the last pause it
   said 8 s, while the Colonel was asking for the bowl, and two ships then took over 15 s.
6. **A ship that its orders keep from trading isn't pointed out.** On Saltcombe (Load nothing),
   Butterwick, it had made nothing after 80 s, and neither its card nor the advice said why.
7. **A save that can't be read gives a fresh dinner without a word,** as it would after a rollback.
   Full storage loses the best score, though the page does say that it couldn't save.
8. **A larger hold can be borrowed for free.** Route Saltcombe, Butterwick, Sugar Bowl, refit at
   71.8 s and undo at 87.5 s. That ends with 1,414, against 1,372 with no refit.
9. **The Log doesn't count stockpiling as a delivery, though a summary does.** Stockpile butter at
   Saltcombe, and route Butterwick, Saltcombe. The Log says "You never brought it a crumb" beside
   "Your warehouse at Saltcombe is lost, with 120 crumbs of cargo".

### What's called proved

The claims set limits on a captain, but don't make one obey. In a copy, I had every docking ship load
nothing, forget which goods it has orders to load, and skip unloading under Unload all. All 167 claims
were still proved. The real code does obey, and has tests for it.

# Reviews

## 2027-01-08, of aa793b0

Two bugs, both seen on the page in Chromium. Towers are listed from the bottom up.

### Bugs

**1. Same again can leave him with part of the tower, though nothing is touched.**

- Input: press Clear, load eight feathers under three melons, press Send, press Clear, and wait 3 s.
  Drag eight feathers and then three melons from their buttons into one pile on the ground. Start it
  1.15 m to his right, and put each basket 1 cm nearer to him than the one below. (With the helper
  `point_to`, basket `n` from 0 goes to `(115 - n, 18 + 27n)`.) Wait 10 s. The pile stands still, the
  page shows 11 grounded, and Same again is enabled. Press it, and wait 40 s.
- Right answer: he carries eight feathers under three melons, or the press does nothing. The ticket
  and README.md both say that left alone, it gives the whole tower, in its order, or does nothing.
- What it did: he ends with **four feathers under three melons**, with 4 grounded and no warning.
  With the pile at 1.10 m, he ends with five under three. An exactly upright pile worked.
- Run without the page, the rules failed in the same way with other towers, and with piles from
  0.9 to 1.4 m away. Every failure had a pile that was built by hand, and none followed a mere spill.

**2. On an upright phone whose window is under 520 px high, Clear and Restack are off the screen.**

- Input: open the page on a touch screen at 360×512, which is about what a 360×640 phone has left
  under its browser's bars. 320×454 and 375×519 lose the same buttons, and 375×520 doesn't.
- Right answer: every control can be reached, and nothing covers the tower. The last two tickets
  say that it must fit a phone without hiding the tower.
- What it did: Prod to the right, Restack and Clear start at 406, 462 and 537 px, in a window
  that's 360 wide and doesn't scroll. Wallop is cut off, and so is the line that gives an errand's
  seconds, coins and report. The counts lie over the top basket, the title and Help. Clear has no
  key, so at that size only a reload calls off an errand or empties the yard. A window of 500×450
  loses Clear too.

### For the owner to decide

1. **Should an errand end while its tower is still toppling?** Load ten feathers under melons, aim
   at the bottom, Send, and half a second later wallop it to the left. The report says "All spilled:
   0 of 11 sold", but he catches one, and is left with 1 stacked and no cart. Same again is then
   disabled. A pile counts as grounded once its base lands, as README.md says. This ended about one
   in eighty errands that were prodded until they spilled.
2. **Should a safe overhang make him too late?** Load bread and melons, and press C, up, left five
   times, and C. The melons stand 17 cm to the left, with "14° to spare". Send him in a Breeze, and
   he creeps 3 m in the 60 seconds, and gets "Too late: 0 of 2 sold". Off an errand, the same tower
   has him stand 1.07 m from home. Nothing tells the player why.
3. **Should the cart stay long enough to show the last sale?** It goes as that's made. So with one
   basket, the cart is empty to the end, which is the blemish that the ticket names.
4. **May two tabs lose a best?** README.md names this gap. I earned 2 in a Breeze, and then wrote
   the storage as a second tab would if it saved at the same moment. The page still showed 2, but 0
   after a reload. I staged that write, and didn't see two real tabs collide.

### What else was tried, and held

- The rules, without the page: over 2,000 random errands in every weather, with prods, Clear and
  repeated spills, each followed by Same again. No errand hung, and no tower came back wrong. Four
  sessions of some 1,100 left it disabled by a standing pile, which is README.md's second question.
- Over 800 random sessions of loading, carrying, prodding and freezing, each followed by Restack.
  No basket stuck in the air or sank into the ground, and Restack always stacked them all. In 4,000
  more, he never kept on running once he was left alone.
- The false "Tipping!" of melons across two baskets, which the owner has accepted. He keeps them.
- The page: 480 random steps with reloads, Send pressed twice, loading just after A, a tab hidden
  on the road, keys with Ctrl or with the help open, Send while a finger holds a load's button, and
  twelve window sizes, including the ticket's two.

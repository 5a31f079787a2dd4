# Reviews

These are as they were written. Since then, both bugs of the first have been fixed, as have bugs 1,
2 and 4 of the second, its questions 1 and 2, and Clear at 568×320. The owner has let the rest stand.

## 2027-01-08, of aa793b0

Two bugs, both seen on the page in Chromium. Towers are listed from the bottom up.

### Bugs

**1. Same again can leave him with part of the tower, though nothing is touched.**

- Input: press Clear, load eight feathers under three melons, press Send, press Clear, and wait 3 s.
  Drag eight feathers and then three melons from their buttons into one pile on the ground. Start it
  1.15 m to his right, and put each basket 1 cm nearer to him than the one below. (With the helper
  `point_to`, basket `n` from 0 goes to `(115 - n, 18 + 27n)`.) Wait 10 s. The pile stands still, the
  page shows 11 grounded, and Same again is enabled. Press it, and wait 40 s.
- Right answer: he carries eight feathers under three melons, or the press does nothing. The ticket
  and README.md both say that left alone, it gives the whole tower, in its order, or does nothing.
- What it did: he ends with **four feathers under three melons**, with 4 grounded and no warning.
  With the pile at 1.10 m, he ends with five under three. An exactly upright pile worked.
- Run without the page, the rules failed in the same way with other towers, and with piles from
  0.9 to 1.4 m away. Every failure had a pile that was built by hand, and none followed a mere spill.

**2. On an upright phone whose window is under 520 px high, Clear and Restack are off the screen.**

- Input: open the page on a touch screen at 360×512, which is about what a 360×640 phone has left
  under its browser's bars. 320×454 and 375×519 lose the same buttons, and 375×520 doesn't.
- Right answer: every control can be reached, and nothing covers the tower. The last two tickets
  say that it must fit a phone without hiding the tower.
- What it did: Prod to the right, Restack and Clear start at 406, 462 and 537 px, in a window
  that's 360 wide and doesn't scroll. Wallop is cut off, and so is the line that gives an errand's
  seconds, coins and report. The counts lie over the top basket, the title and Help. Clear has no
  key, so at that size only a reload calls off an errand or empties the yard. A window of 500×450
  loses Clear too.

### For the owner to decide

1. **Should an errand end while its tower is still toppling?** Load ten feathers under melons, aim
   at the bottom, Send, and half a second later wallop it to the left. The report says "All spilled:
   0 of 11 sold", but he catches one, and is left with 1 stacked and no cart. Same again is then
   disabled. A pile counts as grounded once its base lands, as README.md says. This ended about one
   in eighty errands that were prodded until they spilled.
2. **Should a safe overhang make him too late?** Load bread and melons, and press C, up, left five
   times, and C. The melons stand 17 cm to the left, with "14° to spare". Send him in a Breeze, and
   he creeps 3 m in the 60 seconds, and gets "Too late: 0 of 2 sold". Off an errand, the same tower
   has him stand 1.07 m from home. Nothing tells the player why.
3. **Should the cart stay long enough to show the last sale?** It goes as that's made. So with one
   basket, the cart is empty to the end, which is the blemish that the ticket names.
4. **May two tabs lose a best?** README.md names this gap. I earned 2 in a Breeze, and then wrote
   the storage as a second tab would if it saved at the same moment. The page still showed 2, but 0
   after a reload. I staged that write, and didn't see two real tabs collide.

### What else was tried, and held

- The rules, without the page: over 2,000 random errands in every weather, with prods, Clear and
  repeated spills, each followed by Same again. No errand hung, and no tower came back wrong. Four
  sessions of some 1,100 left it disabled by a standing pile, which is README.md's second question.
- Over 800 random sessions of loading, carrying, prodding and freezing, each followed by Restack.
  No basket stuck in the air or sank into the ground, and Restack always stacked them all. In 4,000
  more, he never kept on running once he was left alone.
- The false "Tipping!" of melons across two baskets, which the owner has accepted. He keeps them.
- The page: 480 random steps with reloads, Send pressed twice, loading just after A, a tab hidden
  on the road, keys with Ctrl or with the help open, Send while a finger holds a load's button, and
  twelve window sizes, including the ticket's two.

## 2027-01-08, of cf6d801

A second review, of what the first left out. Four more bugs, all seen on the built page in Chromium
at 1280×800. The code hasn't changed since the first, so its two bugs still stand.

### Bugs

**1. The keys can't carry two baskets much over a meter, however slowly they're pressed.**

- Input: open the page, and press up twice and C. That holds the bread that's under the top
  feathers. Press up twice more, and then left 26 times, a second apart.
- Right answer: the feathers ride along. README.md says that the hand carries any basket with
  whatever rides on it, and the ticket that asked for that says "by pointer or by keys". A jerk may
  spill them, but the keys have no gentler move than this.
- What it did: **the feathers fall off** at the 26th press. With two bread, each press leaves the
  upper one 9 mm farther behind, and it falls at the 27th. A mouse carried those two for 2 m, and
  they slipped under 1 cm.
- Run without the page, all nine pairs of loads spilled within 50 presses, at every pace from one
  press in two seconds to five a second. So did two of four piles of three. Taller piles didn't.

**2. An errand can report "2 of 1 sold".**

- Input: press Clear, and load ten bread. Press down five times, C, up, right 75 times, down 43
  times and C, with the arrows about 0.3 s apart. That stands the pile on the road, 3 m to his right.
  Load melons, and Send him in a Breeze.
- Right answer: at most 1 of 1. The errands' ticket asks for "the baskets sold out of those that he
  set off with". Whether one that he picks up on the way should earn anything is for the owner.
- What it did: he walks into the pile, and one of its baskets lands on his tower. The page says
  **"Delivered: 2 of 1 sold 3 coins New best!"**, and the Breeze's best becomes 3. With the pile at
  2.4 m it's the same.
- Run without the page, 18 of 1,500 errands past a tall pile sold more than he set off with. In
  others he lost his own basket and sold one from the pile, which counts as 1 of 1.

**3. Restack can wait forever for the pile that it was asked to fetch.**

- Input: open the page, and add bread, to make eight. Drag the bottom basket gently up and to the
  right, and stand the whole tower on the ground with its middle 44 cm from his. Press Restack.
- Right answer: he carries all eight. README.md says that the rope waits for anything in its way,
  but also that if a pile is left standing right beside him, you can "press Restack".
- What it did: **90 s later, one basket still hangs over his head** and seven are grounded. Restack
  and Send are disabled, and a new load never comes. It's the same on his left. Walloping the pile
  away from him freed the rope.
- It takes a close pile: at 45 cm it worked. Run without the page, piles that lean toward him by
  1 or 2 cm a basket hung from as far as 64 cm.

**4. He can take a spill for a save.**

- Input: press Clear, load four bread, and choose Wallop. Press left four times, 0.3 s apart. The
  timing matters: it showed in 6 of 14 tries with gaps from 0.27 to 0.31 s.
- Right answer: he laments the bread, and the saves in a row go back to 0, as after any other spill.
- What it did: two baskets fall from his tower to the ground, and he laments neither. He says **"Ha!
  Not a crumb."**, and the page shows "1 save in a row". With two saves beforehand, it shows 3.
- It's rare otherwise. Without the page, it was one of some 1,800 spills from random wallops.

### For the owner to decide

1. **Should a prod that costs him a basket also earn him a save?** On the opening tower, wallop the
   top basket once. He loses the feathers and says so, but then wobbles again by himself, says
   "Ha! Not a crumb.", and has "1 save in a row". Unlike bug 4, he does notice the spill.
2. **Should holding down an arrow key spill what you carry?** README.md calls over ten presses a
   second a jerk under ten melons. But a held key repeats at about 30, and without the page, that
   spilled piles of four and five too, and the opening tower.
3. **Should clicking Bread drop what the keys are carrying?** Press C, up five times, and click
   Bread. The four held baskets are let go.
4. **Should it fit a phone with larger text?** At 390×700, with the browser's font at 20 px and not
   16, the controls cover his feet and most of each grounded basket. And beside the first review's
   bug 2, Clear is half off the screen at 568×320, as are four buttons at 280×600.

### What else was tried, and held

- Left alone: six towers, five of them of eleven, each stood for an hour of the yard's time, frozen
  or not, without creeping. The rope loaded 1,500 random towers of eleven whole and in order, half
  of them on a frozen porter.
- Errands, without the page: some 4,400 with straight towers, overhangs or a pile on the road, in
  every weather. None hung, and none was left waiting for him to come back to the cart.
- The page: letting go of a drag over a disabled button, Caps Lock, keys after the help or Clear,
  storage that throws when it's touched, sound on through an errand, and fifteen window and font
  sizes. With eleven baskets and the processor slowed six times, it drew 48 frames a second.

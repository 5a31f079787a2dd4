# Eleven Baskets High

This is a desk toy for people who can't resist nudging a stack. A porter carries up to eleven loose
baskets on his head. You prod them, and he leans, bends his knees and runs to keep them there. None
of it is scripted, so he really can lose them. You can also send him through the wind to sell his
tower at a cart.

## Your first game

It's a web page of HTML and SVG, written in Stet, whose pages are experimental. To run it, you need
Stet and Node 22.15 or later.

1. Run `stet run` in this folder, and open http://127.0.0.1:8080. The porter stands under seven
   baskets, and says "Go on. Give it a prod."
2. Press the right arrow key once. A finger shoves the tower, and he cries "Whoa!" and runs to get
   under it.
3. Wait about three seconds. He says "Ha! Not a crumb.", and the page shows "1 save in a row".
4. Press the Send button, and touch nothing else. He carries the tower through a Breeze to a cart,
   where a rope takes the baskets off one at a time.
5. Wait about 25 seconds. The page shows "Delivered: 7 of 7 sold", "14 coins" and "New best!", and
   he says "My best day yet!"

## What's proved, and what's only tested

The proofs are about the simulated yard, and they hold whatever you do in it.

- Every basket is in exactly one place: stacked, held, falling or grounded.
- Unless you freeze him, the porter answers the joint that's judged nearest to tipping, from all the
  weight above it.
- He moves the baskets only through contact, and nothing glues them together.
- He never runs for more than 15 seconds on end.
- A spill ends his run of saves, and nothing else but Clear does.
- He's paid only for baskets that he set off with, and only once for each.
- Same again orders the whole of the last errand's tower, or nothing.
- Recording an errand never lowers a best.

The rest is only tested. That includes the page itself, finding where things touch, and how true to
life the physics is. It's also only tested that his moves do save towers, that the rope brings
what's ordered, that he says the right thing, and that the bests are stored.
[The rules](#the-rules) say just where each proof stops.

## More to try

- **Prod.** Tap one side of a basket, or press in the air and drag your finger into the tower. He
  usually saves a nudge or a shove, and a wallop is anyone's guess. The arrow keys aim and prod too.
- **Load.** Press Bread, Melons or Feathers, and a rope drops a basket on top. To place one
  yourself, drag it from its button, the tower or the ground. Or press C to pick up the one that
  you're aiming at, carry it with the arrow keys, and press C again. Restack fetches the spilled ones.
- **Watch.** The dashed line is the weakest joint. The dot is the center of the weight above it,
  and the arrow is where that's heading. Try slow motion, or freeze him to see how much he helps.
- **Send.** Choose Breeze, Squall or Gale, or press W, and then press Send, or E. He carries the
  tower through three gusts to a cart, where it's sold. Try to beat your best in each weather.
- **Repeat.** After an errand, press Same again, or A, and the rope loads the tower that he set off
  with. If he still carries anything, press Clear first.
- **Find.** A marker at the window's edge gives the distance to a cart that's out of view, to the
  nearest meter. Another counts the grounded baskets that lie out of view that way.

## Known limits

- **Small windows.** The page fits any window of at least 320×450, or at least 568×320, with text of
  the normal size. That's only tested, at 68 sizes, with a touch screen and without.
- **A false "Tipping!"** Melons that bridge two baskets of feathers can read "Tipping!" while they
  stand still, since their weight is counted on just one of those.
- **An overhang can make him late.** With an off-center tower he can stop a meter or more short of
  home, or creep so slowly on an errand that he's too late.
- **He may never be still.** He may go on rocking gently under an overhang.
- **The rope can be kept waiting.** A tall pile right beside him can block it, even at Restack,
  until that's prodded over or cleared.
- **A click drops what the keys carry.** Clicking Bread, Melons or Feathers lets go of it, though
  pressing B, M or F doesn't.
- **An errand can end mid-topple.** A toppling pile counts as grounded, so he may still catch a
  basket once the errand has ended.
- **The last sale never shows in the cart.** The cart goes as soon as that's made.
- **Two tabs can lose a best.** If they save within a few milliseconds of each other, one's best can
  be missing from the storage until that tab's next errand ends.

## The rules

Time moves in ticks of 1/240 s. All seconds below are the yard's, so slow motion stretches them and
a hidden tab stops them. Two things are *in contact* if they face each other across 3 cm or less as
a tick begins.

Each rule says which part of it is proved. Three things are only tested, for all of the rules:

- **The page.** The proofs are about the simulated yard. They don't cover the buttons, keys and
  gestures, the clock that runs the ticks, or anything that's drawn or written on the screen.
- **Finding contacts.** The proofs trust `touch.between` to say where two things touch. It's tested
  against a slow measurement.
- **That positions and speeds stay finite.** A NaN would get past the proved limits.

**Every basket is in exactly one place: stacked, held, falling or grounded.** A basket's place is
that of whatever it rests on, so those that ride on a held basket, or on your finger, are held too.
One that you let go is held until the next tick, and one that bounces less than 3 cm is still
stacked. A toppling pile is grounded as soon as its base lands. A tower doesn't outlast a reload or
Clear.

- Proved: the four counts add up to the number of baskets, which is never over eleven. As time
  passes, no basket vanishes unless it's sold, and none appears unless it's on order. Your hand and
  the rope never grip the same one.
- Proved: a gripped basket is held. After each tick, any other that isn't falling is in contact with
  what it's said to rest on. It's stacked exactly when that chain ends on his head, and grounded
  when it ends on the ground. A basket isn't falling if it lies, at a slope of up to 60°, on
  something that isn't.
- Only tested: which support is chosen when there are several, and when a basket counts as wedged.
  One that it presses on comes before one that's only near.

**The porter answers the joint that's nearest to tipping, judged from all the weight above it.**
That's the joint whose weight could lean the fewest degrees more, allowing for its swing. A basket
that lies across two others counts wholly on the one that's under its middle.

- Proved: there's a joint under every stacked basket and no other, where that basket touches its
  support. It's judged by the formulas in tipping.stet, from the weight, position, speed and spin of
  every basket that bears on it. Those are the same weights that the physics moves.
- Proved: unless you freeze him, the joint that he's given to answer is always the one with the
  least to spare, even when he's out of breath or on an errand. If any joint is judged to be
  tipping, so is that one.
- Only tested: what he does about that joint, that it saves towers, the speed that's found for a
  joint's support, and that the formulas foretell a fall. They take a pile for one rigid pendulum,
  so they're an estimate when it slides or bends.

**He never runs for more than 15 seconds on end.** Anything over 0.8 m/s is a run, and after 10
seconds of it he's out of breath. He says so, and slows by at least 1.5 m/s², whatever that does to
the tower. Once he has stopped he can run again.

- Proved: no run lasts over 15 seconds, whatever he carries and whatever you do. Not even Send or
  Clear gives him his breath back. He's out of breath after exactly 10 seconds of one run, and then
  slows on every tick until he has stopped. Meanwhile he leans and bends as usual.
- Only tested: that he can run at full speed until then, and that he says he's out of breath. No
  other remark cuts that short, and he laments a spill afterward.

**Wherever he pulls up more than 3 m from home, that spot becomes his home.** From nearer, he
strolls back. He has pulled up once he's under 0.02 m/s, even if he's frozen or only turning round.
On an errand, though, the cart is his home wherever he pulls up.

- Proved: off an errand, home moves then and only then, to where he is, and Clear doesn't move it.
  All through an errand it's the cart, and as that ends it's where he is.
- Only tested: that he strolls home and stays there, under a straight tower.

**He influences the baskets only through contact, and they rest by friction alone.**

- Proved: unless it's on the rope, a basket is moved only by its own momentum, gravity, a gust, the
  things that it's in contact with, and your hand if that grips it. A contact never pulls, and never
  rubs harder than a friction of 0.9 allows. Ordering, prodding, picking up, letting go and Send
  don't themselves move any basket.
- Proved: the rope takes only the basket that's next on order, or next for the cart.
- Only tested: how hard a contact pushes. So it's only tested that a contact pushes once its gap has
  closed and not before, that he doesn't disturb a pile that he isn't touching, and that baskets
  slide, rock and collide as the textbook says.
- Only tested: that his head moves at the speed that the baskets feel, that Restack orders just the
  spilled baskets, and that nothing turns solid inside anything else.

Only the pad on his head is solid, so fallen baskets pass in front of his body. The rope is your
tool and not his, and follows him because it aims as your hand would. Its basket is proved to touch
nothing until it's let go, and it waits for anything that's in its way. A basket on the tower counts
as spilled once it, or one below it, has rolled too far to rock back. Restack takes all of those off
before it puts any back.

**Your hand lifts and carries any basket with whatever rides on it,** up to feathers under ten
melons. The riders rest by friction alone, so a jerk of the pointer can spill them.

**The keys carry any straight pile through clear air without spilling it,** at any pace, even with
an arrow held down. A press is 4 cm. The pile glides along the way that you've pressed, and the
taller it is, the more it lags. C lets go of it wherever it has got to.

- Proved: the hand acts on no basket but the one that it grips.
- Only tested: that it's strong and steady enough, that a heavy pile doesn't let it crush him,
  how a lone basket follows it, and all that's said here of the keys.

**A spill always ends his run of saves, and never earns one.** Any basket that gets from his tower
to the ground is a spill, unless you picked up that basket or one beneath it, or the rope took it.
One that touches down on the tower again is his again. He laments a spill, and his saves go to 0.
He then earns none until you next prod, load, pick up or Restack, or a gust starts, and none for
the wobble that he spilled in. Same again counts as loading, and a drag is one prod.

- Proved: a basket is his from when it's stacked until it's grounded, taken by the rope, or in the
  pile that you pick up. If one of his is grounded, his saves are 0, and they stay so until he's
  provoked. Nothing else but Clear lowers them. He knows each basket by a number that no other has,
  and that no sale changes.
- Only tested: which of your doings provoke him, his lament, and when a wobble earns a save.

### Errands

**Send needs a stacked basket, with none held, falling or on order, and no errand under way.** A
cart, which isn't solid, then stands 10 m to his right. Until the errand ends you can prod and
freeze him, but you can't load, pick up, Restack or change the weather.

- Proved: Send starts an errand whenever those conditions hold, and otherwise changes nothing. On an
  errand, nothing is in your hand or on order. Loading, picking up and Restack do nothing, and no
  tick changes the errand's weather or moves its cart.

**Gusts start 3, 7 and 11 seconds after Send, and last a second each.** They blow left, right and
left, and push every basket at its center: 6 N in a Breeze, 9 N in a Squall and 14 N in a Gale. They
don't push him, and there are none once he has arrived. Leaves blow from a second beforehand.

- Proved: those are the wind's times, directions and forces, on every basket that isn't on the rope.
  There's none at any other time, and it has no part in how he moves, except through the baskets.
- Only tested: the leaves, and which towers come through.

**Every coin is for a basket that he set off with, which the rope took from his tower at the cart,
and none is paid for twice.** He has arrived once he's within 1.5 m of the cart and under 0.1 m/s.
The rope then takes the stacked baskets one at a time, from the top, even if they're overturned. It
waits while he's over 1.5 m from the cart, however long that takes. The clock has stopped by then,
so if you freeze him out there, the errand lasts until you unfreeze him or press Clear.

Each of his own baskets, including one that he dropped and caught, is held until it reaches the
cart. It's then sold, leaves the yard and lies heaped in the cart. Melons earn 1 coin, bread 2 and
feathers 3. The rope sets any other basket on the ground behind the cart, and it earns nothing.
Apart from Clear, only a sale removes a basket.

- Proved: he arrives at that distance and speed, and not before. On an errand, the rope takes only
  the highest stacked basket, and only after he has arrived and while he's within 1.5 m of the cart.
- Proved: a basket is sold only when it's on the rope and at the cart. It then leaves the yard, and
  earns its price once. Nothing else earns a coin.
- Proved: Send marks just the stacked baskets as his, and each mark stays with its basket until
  that's sold. Only a marked basket is sold, and never more than he set off with.
- Only tested: that the rope does take each basket, overturned or not, and gets it to the cart, or
  to the ground if it isn't his.

**An errand ends when no basket is stacked, held or falling, at Clear, or if he hasn't arrived 60
seconds after Send.** It earns just what was sold, so a basket that's still on the rope at Clear
earns nothing. If he's left with no basket and has sold none of his own, the ending is "All
spilled". The cart goes, and his home is where he is. How it ended shows until the next Send, even
through Clear, and he remarks on it.

- Proved: it ends then and only then, with what was sold, and nothing is added afterward.
- Only tested: which ending is reported, the seconds that are shown, and his remark. The remark
  waits if he's out of breath, and takes the place of a lament.

**A best never goes down.** It's the most coins that one finished errand has earned in that weather,
and a tie doesn't beat it. Bests outlast Clear and a reload, and a browser's tabs share them. An
errand and the choice of weather don't outlast a reload. If the browser can't store the bests, they
last until the page is closed, and if what's stored is unreadable, they start from 0.

- Proved: recording an errand raises its weather's best if it beats it, and changes no other.
  Neither recording nor merging in the stored bests ever lowers one.
- Only tested: that the page records each finished errand, and the saving and loading.

### Same again

**Left alone, Same again gives the whole tower that he last set off with, in its order, or does
nothing.** That's the loads that were stacked at Send, from the bottom up, however the errand ended.
They're remembered until the next errand begins, which outlasts Clear but not a reload. The rope
drops them as it drops any load, so an overhang isn't copied, and Clear cancels any that haven't
come. There are never over eleven baskets, so when there's no room for new ones, the rope fetches
just enough grounded ones of the right loads. The rest stay where they lie.

- Proved: what's ordered, but not what arrives. Send remembers every stacked load from the bottom
  up, and nothing else changes that. Same again orders exactly those loads in that order, or changes
  nothing. Each order is for a new basket that there's room for, or for a grounded one with the
  right load, and none is ordered twice.
- Only tested: that the rope then brings each in turn, that each lands and stays on him, and which
  grounded baskets are chosen.

**It's enabled just when all of these hold.**

1. An errand has ended, and none is under way.
2. His head is bare, and nothing is held, falling or on order.
3. New baskets and grounded ones can make up the whole tower. If they can't, press Clear.
4. No pile looms over him. One does while any basket whose middle is over 1.36 m up, as a pile's
   sixth is, stands within 4 m to either side of him or of his home. After a spill that's usually
   over in a second. If a pile is left standing, prod it over or press Clear.

- Proved: it orders the tower whenever all those conditions hold, and never otherwise.
- Only tested: finding the baskets that loom, and that no other can spoil the tower.

**It earns no coin, and changes neither a best nor the last errand's report.** Nor does it send him
or change the weather.

- Proved: it changes nothing in the yard but what's on order, and the count of your doings that
  provoke him. Until the next Send, no tick earns a coin or changes how the last errand ended.
- Only tested: that the page's bests, report and weather stay as they were.

### The picture

The dashed line lies along whichever face bears the other, so it stays level when a basket rocks on
a level rim. His speech is beside the tower and above his arms, and changes sides if it's cramped.
The view keeps the tower out from under the readouts, and on an errand it looks toward the cart.

The page is tested in a simulated browser and in Chromium. The tests check that sound can be
switched on, and not how it sounds. They check that confetti appears for a new best, and not that
it falls.

## The code

    stet run --watch    # serves the page, and rebuilds it after each change
    stet test           # some of the tests need Chromium
    stet prove --thorough

It's all in site/src. The rules have no vars or views.

| Job | Files |
|-|-|
| Physics | body, touch, physics |
| The rules | places, bearing, basket, joints, reflex, porter, finger, errand, saves, bests, and yard, which has the state of play and what's always true of it |
| The rules that are parts of yard | hand, hoist (the rope), prodding, sending, sale, again (Same again), ticking |
| What the claims compare the rules with, which never runs | laws, tipping, and ticking_laws, which is a part of yard |
| Presentation | camera, gesture, figure, patter, bubble, seam, scraps, drawing |
| State | play, commands, records, sound |
| Views | app, stage, scenery, basket_view, porter_view, cart_view, leaves, markers, readouts, controls, errand_view, heading |

A file's tests are beside it, and those of yard's parts run together. The tests share the helpers in
helpers.tests, which run a yard, and in screen.tests, which work the page and read it back.

The page uses Stet's look, icons, dialog, tooltips and shortcuts. It leaves out extra/gestures,
which is for panning and zooming, and extra/sortable, since the baskets are moved by forces and not
put in order. The porter's remarks aren't toasts, because they have to follow him about. Nor is
an errand's report, which has to stay until the next Send, and would cover a phone's controls.

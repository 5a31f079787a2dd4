# Eleven Baskets High

A porter carries up to eleven loose baskets on his head. Prod them, and he leans, bends his knees
and runs to keep them there. None of it is scripted: the baskets are rigid bodies that slide and
rock, and he really can lose them.

It's a web page of HTML and SVG, written in Stet. Stet's pages are experimental.

    stet run --watch    # serves the page, with Node 22.15 or later
    stet test           # some of the tests need Chromium
    stet prove

## Using it

- **Prod.** Tap one side of a basket, or press in the air and drag your finger into the tower. He
  usually saves a nudge or a shove, and a wallop is anyone's guess. The arrow keys aim and prod too.
- **Load.** Press Bread, Melons or Feathers, and a rope drops a basket on top. To place one
  yourself, drag it from its button, the tower or the ground. Restack fetches the spilled ones.
- **Watch.** The dashed line is the weakest joint. The dot is the center of the weight above it,
  and the arrow is where that's heading. Try slow motion, or freeze him to see how much he helps.

## The rules

**Every basket is in exactly one place: stacked, held, falling or grounded.** A basket's place is
that of whatever it rests on, so those that ride on a held basket are held too.

- Proved: the four counts add up to the number of baskets, which is never over eleven. No basket
  vanishes as time passes. A basket is stacked exactly when the pile that it's in stands on his
  head. Your hand and the rope never grip the same one.
- Only tested: working out from the contacts what each basket rests on.

**The porter answers the joint that's nearest to tipping, judged from all the weight above it.**
That's the joint whose weight could lean the fewest degrees more, allowing for its swing.

- Proved: there's a joint under every stacked basket and no other, and its weight is that of all
  the baskets that bear on it. Unless you freeze him, each of his moves is his answer to the joint
  with the least to spare. If any joint is judged to be tipping, so is the one that he answers.
- Only tested: the sums for a joint's center, swing and angle, and that his answers save towers.

**He influences the baskets only through contact, and they rest by friction alone.**

- Proved: in each step of the physics, a basket that's in contact with nothing moves by its own
  momentum and gravity, whatever he does. The impulse that's worked out for a contact never pulls,
  and never rubs harder than friction allows. The proof counts a gap of under 3 cm as contact,
  though the physics pushes only as the gap closes.
- Only tested: finding the contacts, that he does nothing to a basket between those steps, and that
  bodies slide, rock and fall as the textbook says.

Only the pad on his head is solid, so fallen baskets pass in front of his body. The rope is your
tool and not his: it aims for the top of the tower, and its basket touches nothing until it's let go.

The controls, gestures, drawing and layout are only tested, in a simulated browser and in Chromium.
The tests check that sound can be switched on, and not how it sounds.

## The code

It's all in site/src. The rules have no vars or views.

| Job | Files |
|-|-|
| Physics | body, touch, physics |
| The rules | places, bearing, basket, joints, reflex, porter, finger, hoist, and yard, which joins them |
| Presentation | camera, gesture, figure, patter, scraps, drawing |
| State | play, commands, sound |
| Views | app, stage, scenery, basket_view, porter_view, readouts, controls, heading |

The page uses Stet's look, icons, dialog, tooltips and shortcuts. It leaves out extra/gestures,
which is for panning and zooming, and extra/sortable, since the baskets are moved by forces and not
put in order. The porter's remarks aren't toasts, because they have to follow him about.

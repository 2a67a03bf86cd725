# The Museum Skeleton

This is a web page where a child invents a dinosaur. She stretches its bones and swaps its skull,
armor and tail club. The page estimates the flesh, finds the balance point, chooses two legs or four,
and thickens the bones to suit. It draws the labeled skeleton with a visitor for scale, and she can
keep it in her own museum hall or print it to color in.

It's written in Stet, whose pages are experimental, and it has been tried only in Chromium.

## Try it

Run `stet run --watch`, and open the address that it prints.

1. Under **Ideas**, choose **Plate back**. The plaque says "Stands on four legs", since its balance
   point is 8 cm too far forward, and the see-saw under the plaque says "Tips forward".
2. Press **Help it stand on two legs**, and then the first offer, **Tail bones: 26 → 30**. The beast
   rears up, the plaque says "Stands on two legs", and the see-saw is "Level".
3. Type Ada under **Name your beast**, and press **Add to my hall**. Ada appears at the foot of the
   page, at "9.3 m long, 5,553 kg".

The sliders are under **Stretch** and **Body**, and the swaps are under **Parts**. Below the picture,
you can show the flesh, count the backbones or zoom in.

## Work on it

    stet test           # runs the tests, some of them in Chromium
    stet test --scripts # also checks the printout's colors
    stet prove          # proves the claims

In site/src, `rules/` goes from a design to a mounted beast, its see-saw and Help's advice, and has the
hall's rules. `drawing/` turns a beast into shapes. Neither has vars or views. `bench.stet` holds the
beast that's being designed, `hall.stet` holds the hall, and `views/` paints them. To follow a press,
start at `views/slider.stet`. Tests sit beside their code, and share `helpers.tests`.

The page uses Stet's look, tabs, toasts, icons, zoomable and undo. It leaves data_table, since the
see-saw's list is at most seven sentences in a fixed order.

## What is proved, and what is only tested

Each subject below lists its proved rules, and then those that are only tested. The proofs hold for
every design, and cover the numbers, shapes and lists that the page works from. That the screen shows
them, that a button acts on the right beast, and that the browser keeps the hall, are only tested. So
are Undo, and whatever else the labels and the plaque say.

It's proved that no index, sum or division in the page's own code can fail, unless the hall runs out
of its 64-bit ids. That leaves out Stet's libraries.

The prover can't follow sines and powers, so the proofs rely on a check at run time. It panics if an
estimated weight or place isn't a number or is absurdly large, if a slice of flesh weighs nothing, or
if the hips are below the floor. That's proved to be the only way in which mounting or posing a beast
can panic. That it never happens is only tested, on random designs and with every slider at either
end. A design is mounted and posed before it's saved, so a bad one can't come back after a reload.

## The stance

These rules are proved.

- **A beast stands on two legs only if its balance point is over the middle of its hind feet.** Those
  are within a step of its hips, which is a quarter of the leg's length forward, or 15% back.
- It goes on four only if none of 25 poses brings that point within a step. They run from a fully
  curled tail to a back that's raised 28°. Its *miss* is how far off the closest pose is.
- A beast that balances as it is doesn't lean. If the plaque calls one on two legs front-heavy or
  tail-heavy, that's the side of its hips on which it balanced before it leaned.
- The balance point is where the estimated weights would balance, to the millimeter.
- On four legs, there's a footprint or a red post on each side of the balance point. There's a post
  exactly when the label says that the point is behind the feet or past them. Hind toes that reach
  past the front ones count.
- The label says "over the hind feet" exactly when the beast stands on two legs. On four, a point on
  that footprint is at the "front of the hind feet" if it's ahead of the middle, and else at the "back
  of the hind feet".
- The legs carry the whole weight, even with a post, and arms in the air carry none. Four legs share
  it by the law of the lever. But if the balance point is on the hind footprint, and at or ahead of
  the middle of the front feet, the hind legs carry it all.
- A pair of legs carries some weight whenever the label puts the balance point on its feet.
- Every leg on the floor is thick enough for both its load and its *least share*, and no thicker than
  those or its length call for. That share is half the weight for the hind pair and a quarter for the
  front pair, rounded down to the gram. Arms in the air have none. The plaque says that a pair is
  "still built for" its share exactly when it carries less.
- Of two legs of the same length, the one that's built for more weight is never the thinner.

These are only tested.

- The flesh is an oval slice around each backbone, and a cone for each leg, weighed at its socket.
  This is a toy model. Its densities, its poses, the strength of bone and the thickening of the
  backbones are picked to give believable animals.
- A beast leans no further than it has to, and carries its front load ahead of its hind one.
- The plaque gives the real loads, and feet that the label names carry enough to show in kilograms.
- If a beast on four legs balances on its hind feet, the plaque says that two legs need their middle.

## The drawing

These rules are proved.

- **It has exactly the backbones requested,** in the neck, the back, the hips and the tail, in that
  order.
- **Each pair of ribs belongs to one backbone,** and has its root at that bone's center. Every bone
  of the back has one pair, and no other bone has any.
- Its legs have the thicknesses that the stance gave them, and it has a post only where the stance
  has one.
- At rest, its backbones lie where they were weighed, and its mark is on the balance point's plumb
  line. On two legs, its arms are tucked up and its near hind leg is aimed at the floor under that
  mark. On four, that leg and both arms are aimed at their footprints.

These are only tested.

- A leg reaches the place that it's aimed at, the far hind foot is on the floor too, and a tucked arm
  is clear of it. Each footprint runs from the ball of one foot to the claws of the other, and a post
  reaches the bone above it.
- A move into a new stance takes about half a second, and ends within one. The rule about two legs
  holds at rest, while those about backbones and ribs hold in every frame.
- Every backbone can be seen, with the labels on or off. They're painted over the near legs, the
  labels and the plumb line. Only the number tag covers one, and none covers another's center.
- The balance sign slides along its plumb line to keep clear of the backbones, and comes off with the
  labels.
- The body stays above the floor and in the picture, at the visitor's scale. On the most extreme
  beasts, a leg bone dips up to 5 cm behind the floor's edge, and a leg's flesh about 22 cm.

## The see-saw

These rules are proved.

- It's level exactly when the beast stands on two legs. On four, it tips to the side of the miss.
- The kilograms in its list add up to the beast's rounded weight, since Body gets whatever is left.

These are only tested.

- It shows the two-legged pose, or the one that came closest. Its pivot is the middle of the hind
  feet, stepped as near to the balance point as they can go.
- The plank tips as the plaque says, by the same angle whatever the miss, so that 2 cm shows.
- Each part is at its own balance point, and the farthest is near the plank's end. Parts that are too
  close are piled up, each on a peg at its own place, so that none covers another.
- The list has Skull, Neck, Body, Legs, any armor, Tail and any tail tip, in that order, to the
  kilogram and the tenth of a meter. Body is within 3.5 kg of its real weight.
- Each part has a bar for its weight times its distance. They're all at one scale, and the strongest
  fills its row.

## Help

Help tries every swap and every slider setting, but only multiples of 10 cm for the skull, ribs and
legs. These rules are proved.

- An offer changes one slider or one part, and nothing else. One that's said to work puts the beast on
  two legs, and a "closer" one makes its miss smaller.
- Help says that no one change is enough only if none that it tries works. It then offers the setting
  that leaves the smallest miss, and gives up only if none makes the miss smaller.

These are only tested, and the choice of offers is compared with a slow model.

- After "Any one of these is enough:", it offers up to three sliders, each at its nearest setting that
  works. They're the ones that move least, as a share of their range. Then it offers the swap that
  works and changes the weight least.
- It compares misses in millimeters and weights in grams. A tie between settings goes to the smaller
  share, then the page's order, then the lower setting. One between swaps goes to the first under Parts.
- The offers are for the beast on the bench. They aren't saved, and they vanish when the design
  changes, in another tab too. Taking one is one step of Undo, and leaves the hall alone.
- Help works by keyboard, and its button stays while the offers show.

No beast is known that makes Help give up, so that answer is tested on made-up figures, and its
sentence isn't tested on the page. The search takes about half a second, in a worker. If that can't be
loaded, the page does the search itself and pauses, which was only tried by hand.

## The hall

These rules are proved.

- No two beasts share an id or a design, even in a save that was edited by hand.
- Adding, renaming, removing or putting back one beast leaves the others as they were, in their order.
- Saving changes gives one beast its new design, in its old place. The others stay as they were, and
  no beast comes or goes.
- The hall refuses those changes only if another beast has that design, or this one has just been
  changed or removed elsewhere. Then nothing changes.
- "Put back" offers each design on the tab's list of removed beasts once, unless it's in the hall.
- Saving changes leaves a removed beast on that list, with its name, unless it has been put back or
  its design added again. Changes that are saved to that returned beast take it off the list.

These are only tested.

- A child is *working on* the beast that she last opened, added or renamed in this tab, say Ada.
  Sliders, parts, Help's offers, Undo, Redo and saving carry the work on. Opening or renaming Ada
  again doesn't move its start.
- The work ends at any idea, even the one that's on the bench, and at "Surprise me", a reload, another
  tab's change to the bench, Ada's removal, or an Undo that goes back past its start. No Undo, Redo or
  "Put back" starts it again.
- While she's working on Ada and the bench's design differs, "Save changes to Ada" shows under "Add
  to my hall", which still makes a separate beast. That button works by keyboard and fits a phone.
- Saving gives Ada the bench's design, and leaves the bench and the name box alone. Ada keeps its
  name, unless that was just its species, when it takes the new species' name. If another beast has
  that design, a notice names it.
- Saving isn't a step of Undo, and only Undo keeps the old design. A rename is final.
- Each beast that's removed goes on that tab's list, and has a "Put back" button under the hall, latest
  first. The button has the name that its beast had last, even if another tab added it and removed it
  again. If its design is saved to another beast, the button goes until that design is free.
- A beast that's put back returns to its old place. If the browser's storage was cleared meanwhile and
  a newcomer has that place, it goes first.
- The hall and the bench are shared between tabs, and outlast a killed browser, in Stet's `:unsent`
  area. Undo and the "Put back" buttons end at a reload. If the storage is full, the page warns that
  it couldn't keep a change.
- Earlier versions saved in `:local`, which is read until there's a new save, and never written.
- A saved beast that can't be read is left out without a message, and the others are kept. A save that
  isn't even JSON is passed over. The browser keeps the damaged text, as `hall.replaced` or
  `hall.unread`.

## Fingers and the mouse

These rules are only tested, on Chromium's emulated touch screen and not on a real phone. A real
glide, and a double-click slower than half a second, were only tried by hand.

- Scrolling never changes a beast, or Undo and Redo, whichever slider the swipe starts on. Nor does a
  finger that joins a swipe, or one that stops the page while it glides on afterward.
- A tap sets a slider as the finger lifts, however long it rested. A drag takes hold once it has gone
  20 px, more sideways than up or down. Each is one step of Undo.
- The second half of a double-tap or double-click never moves a slider that wasn't under the first, so
  Open gives exactly the beast in the hall. A second half is a press within half a second and 40 px of
  the end of the one before, or any that the browser counts as a double-click.

## Screens and paper

These rules are only tested.

- Beside the picture, the sliders' panel follows the child down the page to the see-saw. On a short
  screen it scrolls by itself, so that every control can be reached, clear of Stet's warning about
  full storage.
- There, the hall's notices never cover that panel. They go in the top left corner, away from the
  hall's buttons.
- A long name wraps, so that a notice's words and buttons fit the screen. If more notices show at once
  than the screen can hold, the oldest run off it.
- On a phone, the notices are at the bottom, and the verdict stays in sight over the sliders. The zoom
  buttons would cover the labels there, so they're hidden, and the child pinches instead.
- A printout shows the whole picture at any zoom, and leaves the screen's zoom alone. It has the plaque
  and the see-saw, but no Help and no Save button.
- Every bone, tooth, horn, piece of armor and tail tip prints white, or light gray on the far side,
  even a backbone that's lit. Outlines, eye holes and the visitor keep their colors.

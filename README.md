# The Museum Skeleton

A web page where a child invents a dinosaur. It estimates the flesh around the bones, finds the
balance point, chooses two legs or four, thickens the bones to suit, and draws the mounted skeleton
with labels and a visitor for scale.

Drag the sliders under **Stretch** and **Body**, swap skulls, armor and clubs under **Parts**, or
start from one of the **Ideas**. Under the picture, you can show the flesh, count the backbones or
zoom in. The see-saw under the plaque shows why a beast stands as it does, and on four legs, **Help it
stand on two legs** offers changes to try. Name a beast to add it to your hall, which is kept in your
browser, or print it to color in. Open one from the hall, and you can save changes to it.

It's written in Stet, whose pages are experimental. It has been tried only in Chromium.

    stet run --watch    # serves the page
    stet test           # runs the tests, some of them in Chromium
    stet test --scripts # also checks the printout's colors
    stet prove          # proves the claims

## The rules

These rules are proved for every design, as long as it passes the check under "Checked at run time".
The proofs cover the numbers, shapes and lists that the page works from. That the screen shows them,
that a button acts on the right beast, and that the browser keeps the hall, are only tested.

**The stance**

- **A beast stands on two legs only if its balance point is over the middle of its hind feet.** Those
  are within a step of its hips: a quarter of the leg's length forward, or 15% back.
- It goes on four only if none of 25 poses brings that point within a step. They run from a fully
  curled tail to a back that's raised 28°. Its *miss* is how far off the closest pose is.
- A beast that balances as it is doesn't lean. If the plaque calls one on two legs front-heavy or
  tail-heavy, that's the side of its hips on which it balanced before it leaned.
- The balance point is where the estimated weights would balance on a see-saw, to the millimeter.
- On four legs, there's a footprint or a post on each side of the balance point. There's a post
  exactly when the label says that the point is behind the feet or past them. That the footprints
  match the feet is only tested.
- **The label says "over the hind feet" exactly when the beast stands on two legs.** On four, a point
  on that footprint is at the "front of the hind feet" if it's ahead of the middle, and else at the
  "back of the hind feet".
- The legs' loads add up to the whole weight. Arms in the air carry none, and four legs share it by
  the law of the lever, with one exception. **If the balance point is on the hind footprint, and at or
  ahead of the middle of the front feet, the hind legs carry the whole weight.**
- **A pair of legs carries some weight whenever the label puts the balance point on its feet.** That
  it's enough to show in the plaque's kilograms is only tested.
- **Every leg on the floor is thick enough for both its load and its least share,** and no thicker
  than those or its length call for. The hind pair's share is half of the beast's weight, and the
  front pair's a quarter, rounded down to the gram, with or without a post. Arms in the air have none.
- Of two legs of the same length, the one that's built for more weight is never the thinner.
- The plaque says that a pair is "still built for" its share exactly when it carries less than that.

**The drawing**

- **It has exactly the backbones requested,** in the neck, the back, the hips and the tail, in that
  order.
- **Each pair of ribs belongs to one backbone,** and has its root at that bone's center. Every bone
  of the back has one pair, and no other bone has any.
- Its legs have the thicknesses that the stance gave them, and it has a post only where the stance
  has one.
- At rest, its backbones lie where they were weighed, and its mark is on the balance point's plumb
  line. On two legs, its arms are tucked up and its near hind leg is aimed at the floor under that
  mark. On four, that leg and both arms are aimed at their footprints.

**The see-saw and Help**

- **The see-saw is level exactly when the beast stands on two legs.** On four, it tips to the side
  that the beast misses on. That the plank is drawn so, and the plaque words it so, is only tested.
- **The kilograms in its list add up to the beast's weight,** rounded to the kilogram, since Body
  gets whatever is left. Each part's own weight is only tested.
- **An offer that's said to work puts the beast on two legs, and a "closer" one makes its miss
  smaller.** Each changes one slider or one part, and nothing else. That the offers on the page are
  for the beast that's on the bench is only tested.
- Help says that no one change is enough only if no swap and no slider setting works. It then offers
  the setting that gets closest, and gives up only if none makes the miss smaller. For the skull, ribs
  and legs, this covers only multiples of 10 cm.

**The hall**

- No two beasts share an id or a design, even in a save that was edited by hand.
- Adding, renaming, removing or putting back one beast leaves the others as they were, in their order.
- **Saving changes gives one beast its new design, in its old place. The others keep their names,
  designs and order, and no beast comes or goes.** That it gets the bench's design and the right name
  is only tested.
- The hall refuses those changes only if another beast has that design, or this one has just been
  changed or removed elsewhere. Then nothing changes. A browser whose storage is full can still fail
  to keep them, and the page warns of that.
- "Put back" never offers a design twice, or one that's in the hall. It offers every other design on
  the tab's list of removed beasts.
- Saving changes leaves a removed beast on that list, with its name, unless it has been put back or
  its design added again. Changes that are saved to that returned beast take it off the list. That
  every removal reaches the list is only tested.

**Panics**

- No index, sum or division in the page's own code can fail, in its views and handlers too. That
  leaves out Stet's libraries, and the hall running out of its 64-bit ids.

### Checked at run time

The prover can't follow sines and powers. So each estimated weight and place is checked as it's
rounded, and panics if it isn't a number, or is absurdly large, or if a slice of flesh weighs nothing
or the hips are below the floor. That's proved to be the only way in which mounting or posing a beast
can panic. That it never happens is only tested, on random designs and with every slider at either
end. A design is mounted and posed before it's saved, so one that failed wouldn't come back after a
reload.

### Only tested

- The estimates of weight, where a pose puts each bone, the figure for a bone's strength, and the
  thickening of the backbones.
- That a beast leans no further than it has to, and carries its front load ahead of its hind one.
- That each footprint runs from the ball of one foot to the claws of the other.
- That a leg reaches the place it's aimed at, that the far hind foot is on the floor too, and that a
  tucked arm is clear of it.
- That a move comes to rest in the new stance within a second.
- That the SVG shows those values: the backbones, each rib starting inside its own, the feet on their
  footprints, the balance mark, and a post that reaches the bone above it.
- **That every backbone can be seen, with the labels on or off.** No shape but the number tag covers
  one, and none covers another's center.
- That the balance sign is on its plumb line and clear of the backbones.
- That the body stays above the floor and in the picture, at the visitor's scale. On the most extreme
  beasts, a leg bone dips up to 5 cm behind the floor's edge, and a leg's flesh about 22 cm.
- The see-saw's parts, their places and their bars, that Body's remainder is within 3.5 kg of its
  real weight, and that no part in the drawing covers another.
- Which of the changes that work are offered, their order, their words and every tie. These are
  compared with a slow model. No beast is known that no slider brings closer, so that answer is
  tested on made-up figures, and its sentence isn't tested on the page.
- That the offers vanish at any change, that Help works by keyboard, and that the verdict stays in
  sight on a phone.
- Which beast the child is working on, and when that ends. That the Save button shows just then,
  works by keyboard, fits a phone and isn't printed.
- That the sliders follow the page to the see-saw, and that every control under Parts can be reached
  on a short screen.
- All that's under "Fingers and the mouse". That's tried on Chromium's emulated touch screen, and not
  on a real phone. A real glide, and a double-click slower than half a second, were only tried by hand.
- The printout's zoom and colors.
- That notices fit the screen, and keep off the sliders' panel.
- The rest of the labels, the plaque, Undo and the browser's storage.
- That the hall's buttons work in two tabs, and that reading a save loses no beast that can be read.
- That the "Put back" buttons come latest first, with the names that their beasts had last.

## The see-saw and Help

- The see-saw shows the two-legged pose, or on four legs the one that came closest. Its pivot is the
  middle of the hind feet, stepped as near to the balance point as they can go.
- Each part is at its own balance point: Skull, Neck, Body, Legs, any armor, Tail and any tail tip.
  They're listed in that order, to the kilogram and the tenth of a meter, and Body gets what's left
  after rounding. Each has a bar for its weight times its distance, all at one scale.
- Help tries every setting of each slider, but only multiples of 10 cm for the skull, ribs and legs.
  It takes each slider's nearest setting that works, the lower on a tie, and offers the three that
  move least, as a share of the slider's range. Ties go in the page's order.
- After those it offers the swap that works and changes the weight least, the first under Parts on a
  tie.
- If nothing works alone, it offers the setting that leaves the smallest miss, or says that none
  makes it smaller. Ties go to the smaller share, then the page's order, then the lower setting.
- An offer is one step of Undo, and leaves the hall alone. Offers aren't saved, and they vanish when
  the design changes, in another tab too.
- A printout has the see-saw, but no Help. On a phone, the verdict stays in sight over the sliders.
- Where the sliders are beside the picture, they follow the child down the page to the see-saw. Every
  control stays within reach on a short screen.

## Saving changes to a beast

- A child is working on the beast that she last opened, added or renamed in this tab, say Ada.
  Sliders, parts, Help's offers, Undo and Redo carry that on.
- An idea, "Surprise me", a reload, another tab's change to the bench, or Ada's removal ends it. So
  does an Undo that goes back to before she began.
- While she's working on Ada and the bench's design differs from Ada's, "Save changes to Ada" shows
  under "Add to my hall", which still makes a separate beast. It isn't printed.
- Saving gives Ada the bench's design. Ada keeps its place and its name, whatever is in the name box,
  but a beast whose name was just its species takes its new species' name.
- Saving changes no other beast, and never adds one to the hall or takes one out.
- She's still working on Ada afterward. Saving isn't a step of Undo, and leaves the bench alone.
- **If another beast in the hall already has the bench's design, nothing is saved,** and a notice
  names that beast. The ticket doesn't cover this, and no two beasts may share a design.

## Fingers and the mouse

- **Scrolling never changes a beast,** or Undo and Redo, whichever slider the swipe starts on. Nor
  does a finger that joins a swipe, or one that stops the page while it glides on afterward.
- A tap sets a slider as the finger lifts, however long it rested. A drag takes hold once it has gone
  20 px, more sideways than up or down. Each is one step of Undo.
- **The second half of a double-tap or double-click never moves a slider that wasn't under the
  first,** so Open gives exactly the beast in the hall. A second half is a press within half a second
  and 40 px of the end of the one before, or any that the browser counts as a double-click.

## What was decided

- The flesh is an oval slice around each backbone, and a cone for each leg, weighed at its socket.
  The densities and the strength of bone are picked to give believable animals. It's a toy model.
- A beast that would tip over even on four legs gets a red post. Its legs still carry its whole
  weight. If its hind toes reach past its front ones, they count toward holding it up.
- The plaque gives the real loads, and says so when a pair is built for a share that's more. If a
  beast on four legs has its balance point on the hind feet, it says that two legs need their middle.
- Until the page is reloaded, each beast that was removed in that tab has a "Put back" button under
  the hall, latest first. A design has one at most, with the name that it had last, and none while
  it's in the hall. If another tab adds that design and removes it again, the button comes back with
  the newer name.
- Work that has ended doesn't start again at an Undo, a Redo or a "Put back". Any idea ends it, even
  the one that's on the bench. Opening or renaming the beast that she's already working on doesn't
  move the start, so an Undo of earlier changes to it carries the work on.
- Saving leaves what's typed in the name box. It keeps no copy of the old design, except in Undo.
- A beast that was put back and then changed has no "Put back" button for its old design. If a removed
  beast's design is saved to another beast, its button goes until that design is free again.
- There's no saved bin. Undo and the "Put back" buttons end at a reload, and a rename is final.
- A beast that's put back in the hall returns to its old place. If the browser's storage was cleared
  meanwhile and a newcomer has that place, it goes first.
- A saved beast that can't be read is left out of the hall without a message, and a save that isn't
  even JSON is passed over. The browser keeps the damaged text, as `hall.replaced` or `hall.unread`.
- The hall and the bench are saved in Stet's `:unsent` area, which outlasts a killed browser. Earlier
  versions used `:local`, which is read until there's a new save, and never written.
- The backbones are painted over the near legs, the labels and the plumb line, so that every one can
  be counted. Where the spine is in its way, the balance sign slides up or down its plumb line. It
  comes off with the labels.
- The picture takes about half a second to move into a new stance. The rule about two legs is about
  where it comes to rest, while the rules about backbones and ribs hold in every frame.
- The plank tips by the same angle whatever the miss, so that 2 cm shows. Parts that are too close
  to stand side by side are piled up, each on a peg at its own place. The plank's scale and the
  bars' follow the beast: the farthest part is near the end, and the strongest pull fills its row.
- Help compares misses in millimeters and weights in grams, before they're rounded for the plaque.
  Its button stays while the offers show, and those that work come after "Any one of these is
  enough:".
- The search takes about half a second, in a worker. If the worker can't be loaded, as when the
  network has gone, the page does the search itself and pauses for that long.
- Beside the picture, a panel of controls that's too tall for the screen scrolls by itself. It stops
  short of the bottom, so that its buttons can be scrolled clear of Stet's warning about full storage.
- **Where the sliders are beside the picture, the hall's notices never cover their panel.** They go in
  the top left corner, away from the hall's buttons at the foot of the page. On a phone they're at the
  bottom. A long name wraps, so that a notice's words and buttons fit the screen. If more show at once
  than the screen can hold, the oldest run off it.
- **A printout shows the whole picture at any zoom,** and leaves the screen's zoom alone. Every bone,
  tooth, horn, piece of armor and tail tip prints white, or light gray on the far side, even a backbone
  that's lit. Outlines, eye holes and the visitor keep their colors.
- The see-saw's list is seven sentences at most, in a fixed order, so it doesn't use data_table.
- The page uses Stet's look, tabs, toasts, icons, zoomable and undo. The zoom buttons are hidden on
  a phone, where they'd cover the labels, so pinch there.

## The code

In site/src, `rules/` goes from a design to a mounted beast, its see-saw and Help's advice, and has
the hall's roster. `drawing/` turns a beast into shapes. Neither has vars or views. `bench.stet` and
`hall.stet` hold the state, and `views/` paints it. `presses.stet` knows which presses a slider should
ignore.

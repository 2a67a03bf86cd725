# The Museum Skeleton

A web page where a child invents a dinosaur. It estimates the flesh around the bones, finds the
balance point, chooses two legs or four, thickens the bones to suit, and draws the mounted skeleton
with labels and a visitor for scale.

Drag the sliders under **Stretch** and **Body**, swap skulls, armor and clubs under **Parts**, or
start from one of the **Ideas**. Under the picture, you can show the flesh, count the backbones or
zoom in. Name a beast to add it to your hall, which is kept in your browser, or print it to color in.

It's written in Stet, whose pages are experimental. It has been tried only in Chromium.

    stet run --watch    # serves the page
    stet test           # runs the tests, some of them in Chromium
    stet prove          # proves the claims

## The rules

These are proved for every design, of the values that the page draws from, whenever working them
out succeeds. That it always does is only tested.

- **A beast stands on two legs only if its balance point is over its hind feet,** which are within
  a step of its hips. It goes on four only if none of 25 poses, from rearing up to curling its tail,
  puts that point over the middle of those feet.
- The balance point is where the estimated weights would balance on a see-saw, to the millimeter.
- On four legs, there's a foot or a post on each side of the balance point.
- The legs' loads add up to the whole weight, and arms in the air carry none. Each pair is thick
  enough for its load, and more weight never thins a leg of the same length.
- **The drawing has exactly the backbones requested,** in the neck, the back, the hips and the tail.
- **Each pair of ribs belongs to one backbone,** and starts at its center. Every bone of the back
  has one pair, and no other bone has any.

These are only tested:

- the estimates of weight, and the thickening of the backbones;
- that the SVG shows those bones, with the feet and the balance mark where the rules put them;
- that the body stays above the floor and in the picture, at the visitor's scale;
- the labels, the plaque, Undo, saving and the hall.

## What was decided

- The flesh is an oval slice around each backbone, and a cone for each leg, weighed at its socket.
  The densities and the strength of bone are picked to give believable animals. It's a toy model.
- A beast that would tip over even on four legs gets a red post. Its legs are still sized for its
  whole weight.
- The picture takes about half a second to move into a new stance. The rule about two legs is about
  where it comes to rest, while the rules about backbones and ribs hold in every frame.
- The page uses Stet's look, tabs, toasts, icons, zoomable and undo. The zoom buttons are hidden on
  a phone, where they'd cover the labels, so pinch there.

## The code

In site/src, `rules/` goes from a design to a mounted beast, and `drawing/` turns that into shapes.
Neither has vars or views. `bench.stet` and `hall.stet` hold the state, and `views/` paints it.

# Reviews

## 2027-01-08, second review, of 0de658d

The code is the same as in the review below. This one looked at touch, real drags, printing, a killed
browser and odd beasts, with the released site in Chromium. It found one new bug.

### The bug

**A double-tap or double-click on Open can change the beast that it opens.**

- Input: on a touch screen of 390 by 800, add Plate back as Ada, and choose Big hunter. Scroll to the
  foot of the page, and tap the middle of Ada's Open button twice, 150 ms apart.
- Right answer: the bench has Ada as she is in the hall, at 9.6 m and 5,388 kg, with no Save button.
  The child never pointed at a slider.
- What it did: the second tap landed on "Length of each neck bone", and moved it from 15 to 27 cm. The
  plaque read 10.7 m and 5,509 kg, without Ada's name, and "Save changes to Ada" showed. One Undo
  mends it, but if she goes on and saves, Ada keeps that neck.
- On that screen, it happened to each beast in a hall of four. With a mouse, add Plate back as Ada,
  and then Trumpeter, Living tank and Three horns. At 1280 by 690, a double-click on Ada's Open took
  her front legs from 120 to 388 cm. It didn't happen at 1280 by 800 or 1366 by 650.

### On bugs 1 and 2 of the review below

Both appeared only when the two presses were sent as separate single clicks. Sent as a double-click,
with a click count of 2 on the second press, Ada kept her name and only Tru was removed. A double-tap
on Remove took out only Tru too. Stet drops such a press (`stet doc PAGES.unasked`), so those two are
harder to meet than they read. The bug above does happen with a true double-click.

### For the owner to decide

- **Scrolling on a phone can change the beast.** At 390 by 800, open Ada, and swipe straight up from
  the right part of the track of "Length of each neck bone". The page scrolls, and the slider jumps
  from 15 to 50 cm. Any plain slider does this in Chromium, but here they span the screen, and Undo
  scrolls out of sight.
- **A second tab can replace a beast that isn't in the hall yet.** Change Ada in one tab, and open Tru
  in another. The first tab now shows Tru, with Undo turned off and no notice. Only the second tab's
  Undo brings the changes back.
- **A drag that ends where it began is still a step.** Change Neck bones and undo. Then drag Tail
  bones away and back, and let go. Redo is gone, and the next Undo changes nothing.
- **Beasts with no name can't be told apart by name.** Add Plate back unnamed, set Tail bones to 28,
  add it again, and set 27. "Save changes to Placosaurus spinicauda" names both of them.
- **A damaged save loses beasts without a word,** as README.md says. With its last 20 characters cut,
  the hall was empty. The text is kept, but the page has no way to get it back.
- **The see-saw's words and bars can seem to disagree.** Give Little runner 400 cm legs, front and
  hind. "Legs 2,119 kg, over the pivot" has the second longest bar, though a bar is said to be weight
  times distance.
- **The plaque's size can fall short of the drawing.** Big hunter with the Giant club reads 12.7 m and
  measures 12.78 m. On extreme beasts, the length was up to 55 cm short, and the height 23 cm.
- **The printout isn't all blank to color in.** Plates, tail spikes and the pelvis print in tan. A
  zoomed picture prints cropped, without its skull or labels. The bars for the legs' loads are left
  out, and a name of 40 W's pushes the see-saw to a second sheet.

### What else was tried, and held

- 1,200 random designs on the page, half of them at phone size, and many with sliders at their ends:
  the backbones in each region, the ribs, the plumb line on two legs, labels that overlap or are cut
  off, and the side that the see-saw's bars favor. On 609 more, no skull, armor or club left the top
  or left of the picture, or went through the floor.
- 60,000 designs mounted in a scratch test, with no panic.
- Killing the browser 0.3, 2 and 7 seconds after a save, a removal and an addition. Nothing was lost.
  Nor was it by a reload at the moment of adding, 15 times over.
- Going away and Back, a frozen tab, and storage that's cleared or blocked. Two tabs removed different
  beasts 50 ms apart, and both removals held.
- One Undo for each drag or tap, by mouse and by touch. A double-click on Help's offers or "Put back",
  and a held Enter on Remove, each acted once.
- Help when its worker can't be loaded, and sliders beside a hall of 200 beasts.
- Eleven screens from 320 by 568 to 2560 by 1080, with no sideways scrolling. Printing on Letter and
  A4, in dark mode and while a notice shows.

## 2027-01-08, of b510dec

Three bugs were found, all seen in Chromium. None is in the stance, the drawing or Help.

Below, "Ada is open" means: add Plate back as Ada, add Trumpeter as Tru, choose Big hunter, and open
Ada. A double-click is two presses 150 ms apart, with the pointer still.

### Bugs, worst first

**1. A double-click on "Save changes to Ada" can rename Ada.**

- Input: on a screen of 1366 by 650, Ada is open. Set Tail bones to 30, and type Zed in the name box.
  Scroll the page down 100 px, and the panel to its end. Double-click the Save button's right end,
  under "Add to my hall".
- Right answer: the hall reads Tru, Ada. README.md says that Ada keeps its name "whatever is in the
  name box", and that a rename is final.
- What it did: the second press landed on "Rename it". The notices were "Saved the changes to Ada."
  and "Zed is in your hall." The hall reads Tru, Zed, after a reload too.
- The same happens at 1280 by 800, under Parts with the page down 100 px and the panel at its end, and
  under Stretch with the page down 600 px. It didn't under Stretch at the top of that screen, at 390
  by 800, or with an empty name box.

**2. A double-click on Remove can take out two beasts.**

- Input: at 1280 by 800, Ada is open. Double-click the middle of Tru's Remove button.
- Right answer: Tru leaves, and Ada stays. The child never pointed at Ada.
- What it did: the second press landed on Ada's Remove, and the hall was empty. Both had "Put back"
  buttons, so Ada is lost only if the child doesn't press hers before a reload.

**3. A long name pushes a notice's buttons off the screen.**

- Input: at 390 by 800, add Plate back with a name of 40 W's, as in the ticket's case 7. Change it and
  save, and then remove it.
- Right answer: each notice fits the screen, with its buttons, since the name box allows that name.
- What it did: the name ran off the right edge, and took the × with it. "Put it back" began at
  x = 589, and at x = 1479 on a screen 1280 wide. With SUPERMEGAULTRASTOMPOSAURUS, it began at
  x = 313, so the phone's edge cuts it. The "Put back" button under the hall is still there.

### For the owner to decide

- **A removed beast can lose its "Put back" button without having been put back.** With Ada open,
  remove Ada, add the bench's design as Rex, set Tail bones to 30, and save Rex. Ada's design is no
  longer in the hall, but it has no button. Is Rex a new beast, or Ada under a new name? README.md's
  "What was decided" reads as if the button should come back.
- **A removed beast's name and place can be lost.** Remove Ada, save Ada's design to Bo, and remove
  Bo. The only button is "Put back Bo". That follows the rule of one button for each design.
- **The old Ada can't always be saved back.** Save Ada with 30 tail bones, press "Surprise me", and
  undo twice. The old design is on the bench, with no Save button, and opening Ada and undoing brings
  none. She has to set the sliders again by hand, or add it as a separate beast.
- **Redo can offer to save an unrelated beast over Ada.** With Ada open, choose Tree topper, undo,
  open Ada and redo. "Save changes to Ada" shows for Tree topper. The ticket allows this.
- **The sliders can jump during a drag.** At 1280 by 800, ask for help with Plate back, scroll to the
  see-saw, and drag Tail bones to 32. As the offers go, the sliders move up by about 110 px.
- **When the browser's storage is full, the hall looks saved.** Ada's sign changes, the Save button
  goes, and adding Cy says "Cy is in your hall." A warning does stay on the page. Once there's room,
  nothing is stored until the hall next changes, so a reload before that loses both.

### What else was tried, and held

- 720 random steps of sliders, Undo, Redo, adding, renaming, opening, removing and saving, compared
  with a separate model of the ticket.
- 60 random designs set on the page, many with sliders at their ends: the counts of backbones and
  ribs, and that the verdict, the label and the see-saw agree. Some of Help's offers were pressed.
- Help's steps of 10 cm, on 300 surprises. For the 13 that no one change could help, no setting
  between the steps worked either.
- A save in a hall of 200 beasts, a save beside a removal in a second tab, and a tab that's hidden
  while another opens, reloads and closes.
- Names with markup, Arabic, emoji or just a wide space, a printout, and screens of 844 by 390 and
  820 by 1180.

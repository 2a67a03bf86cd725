# Reviews

## 2027-01-08, of b510dec

Three bugs were found, all seen in Chromium. None is in the stance, the drawing or Help.

Below, "Ada is open" means: add Plate back as Ada, add Trumpeter as Tru, choose Big hunter, and open
Ada. A double-click is two presses 150 ms apart, with the pointer still.

### Bugs, worst first

**1. A double-click on "Save changes to Ada" can rename Ada.**

- Input: on a screen of 1366 by 650, Ada is open. Set Tail bones to 30, and type Zed in the name box.
  Scroll the page down 100 px, and the panel to its end. Double-click the Save button's right end,
  under "Add to my hall".
- Right answer: the hall reads Tru, Ada. README.md says that Ada keeps its name "whatever is in the
  name box", and that a rename is final.
- What it did: the second press landed on "Rename it". The notices were "Saved the changes to Ada."
  and "Zed is in your hall." The hall reads Tru, Zed, after a reload too.
- The same happens at 1280 by 800, under Parts with the page down 100 px and the panel at its end, and
  under Stretch with the page down 600 px. It didn't under Stretch at the top of that screen, at 390
  by 800, or with an empty name box.

**2. A double-click on Remove can take out two beasts.**

- Input: at 1280 by 800, Ada is open. Double-click the middle of Tru's Remove button.
- Right answer: Tru leaves, and Ada stays. The child never pointed at Ada.
- What it did: the second press landed on Ada's Remove, and the hall was empty. Both had "Put back"
  buttons, so Ada is lost only if the child doesn't press hers before a reload.

**3. A long name pushes a notice's buttons off the screen.**

- Input: at 390 by 800, add Plate back with a name of 40 W's, as in the ticket's case 7. Change it and
  save, and then remove it.
- Right answer: each notice fits the screen, with its buttons, since the name box allows that name.
- What it did: the name ran off the right edge, and took the × with it. "Put it back" began at
  x = 589, and at x = 1479 on a screen 1280 wide. With SUPERMEGAULTRASTOMPOSAURUS, it began at
  x = 313, so the phone's edge cuts it. The "Put back" button under the hall is still there.

### For the owner to decide

- **A removed beast can lose its "Put back" button without having been put back.** With Ada open,
  remove Ada, add the bench's design as Rex, set Tail bones to 30, and save Rex. Ada's design is no
  longer in the hall, but it has no button. Is Rex a new beast, or Ada under a new name? README.md's
  "What was decided" reads as if the button should come back.
- **A removed beast's name and place can be lost.** Remove Ada, save Ada's design to Bo, and remove
  Bo. The only button is "Put back Bo". That follows the rule of one button for each design.
- **The old Ada can't always be saved back.** Save Ada with 30 tail bones, press "Surprise me", and
  undo twice. The old design is on the bench, with no Save button, and opening Ada and undoing brings
  none. She has to set the sliders again by hand, or add it as a separate beast.
- **Redo can offer to save an unrelated beast over Ada.** With Ada open, choose Tree topper, undo,
  open Ada and redo. "Save changes to Ada" shows for Tree topper. The ticket allows this.
- **The sliders can jump during a drag.** At 1280 by 800, ask for help with Plate back, scroll to the
  see-saw, and drag Tail bones to 32. As the offers go, the sliders move up by about 110 px.
- **When the browser's storage is full, the hall looks saved.** Ada's sign changes, the Save button
  goes, and adding Cy says "Cy is in your hall." A warning does stay on the page. Once there's room,
  nothing is stored until the hall next changes, so a reload before that loses both.

### What else was tried, and held

- 720 random steps of sliders, Undo, Redo, adding, renaming, opening, removing and saving, compared
  with a separate model of the ticket.
- 60 random designs set on the page, many with sliders at their ends: the counts of backbones and
  ribs, and that the verdict, the label and the see-saw agree. Some of Help's offers were pressed.
- Help's steps of 10 cm, on 300 surprises. For the 13 that no one change could help, no setting
  between the steps worked either.
- A save in a hall of 200 beasts, a save beside a removal in a second tab, and a tab that's hidden
  while another opens, reloads and closes.
- Names with markup, Arabic, emoji or just a wide space, a printout, and screens of 844 by 390 and
  820 by 1180.

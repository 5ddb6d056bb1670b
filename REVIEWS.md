# Reviews

## 2027-01-08, of 4973456

I drove the built site in Chromium, with a mouse, keys and touch, from 360 to 1920 pixels wide.

- I stepped through 116 random small elections, full of ties, under both rules, sealed or not, and
  watching a district or not. At every moment the tags, Next call's name, the desk's calls, the band's
  margins, the headline's verdict and "Certain at" agreed with a count of every way to cast the rest.
- The largest election, with twelve prints, took about half a second at most for a step, a shuffle or Undo.
- I also tried odd numbers and names in the form, links that were cut short or came during a question,
  an edit or a drag, two tabs, double clicks, Undo and Redo, and storage that was full or cut short.

I found no wrong count or call. These are the bugs, worst first.

### 1. A dragged batch is drawn far from the pointer, or off the screen, once the page is scrolled

- **Input:** on a first visit at 1280 by 900, scroll down 400 pixels, and drag Latent Moor town two
  frames to the right. Or press Space on its handle, and then the right arrow.
- **Right:** the frame stays under the pointer, or in the gap, as it does when the page isn't scrolled.
  Dragging is how students reorder a night, and they have to see what they're holding.
- **Seen:** the frame is drawn too high by as much as the page is scrolled. Here the pointer was at
  y = 290 and the frame's top at −170, so only a black gap showed. Scrolled by 200, it floats over
  the map. On a 390 by 800 phone, the film can't be reached without scrolling, and the frame vanished
  as a finger lifted it. The drop does give the right order.

### 2. With No peeking on, going back to an election can show its result at once

- **Input:** on a first visit, switch No peeking on. Open the form, change Halide Bay's town ballots
  for Marigold to 1, and cast them. Press Skip to the end, then Undo, then Redo.
- **Right:** 8:00 pm and "Nothing counted yet". README.md says that the count starts from nothing
  "whenever the election changes, even by Undo or in another tab".
- **Seen:** Undo gives 8:00 pm, but Redo gives 2:00 am, "Marigold wins" and 28,221 to 25,426.
- **It also spoils a projector's tab.** Skip to the end of the sample there, with No peeking off. In a
  second tab, cast a surprise and switch No peeking on, and the projector goes to 8:00 pm. Now open a
  sealed link to the sample in the second tab. That tab shows 8:00 pm, but the projector, which nobody
  has touched, shows 2:00 am and "Marigold wins".

### 3. Undo can swap the district that's being watched for another

- **Input:** in the sample's form, remove District 1, Halide Bay, and cast the ballots. Click
  Grainford's label, and then Undo.
- **Right:** "Grainford only", since Grainford is still there, or else the whole election.
- **Seen:** "Dodgeburn only", with Dodgeburn's count. Nobody chose that district.

### 4. At 360 pixels, a frame's two six-figure counts run together

- **Input:** any batch with six figures for each candidate, such as 595,129 and 850,713, on a phone
  that's 360 pixels wide.
- **Right:** two numbers with room between them, as at 390 pixels, or on two lines, as at 1280.
- **Seen:** "595,129850,713". They're under a pixel apart, so only color tells where one ends.

### 5. A right-to-left name changes places with the number in a trick shot

- **Input:** name a candidate in Hebrew or Arabic, as in דוד, and read Landslide or Comeback.
- **Right:** "Put", the name, and then "3 seats ahead", as for any other name.
- **Seen:** the number is drawn before the name, so it reads as "Put 3 David seats ahead".

### For the owner to decide

- **Should No peeking hold back tags and the time of the next call?** The ticket says that tags show
  ahead of the count, and that the button's name gives the time. With No peeking on, neither does.
  README.md says so, and it looks right to me, since both would give the result away.
- **Should Show me and Replay ask before they replace an order that isn't on the line?** A link asks,
  and they don't. Shuffle, press Show me and reload, and the student's order is gone, as is Undo.
- **Should the form say what a batch may hold?** It refuses 1000000, or 1 234, with only "This isn't
  valid." The limit of 999,999 isn't on the form.
- **Is color enough to tell two shortened tags apart?** For Alexandria Ocasio-Cortez and Alexandria
  Montgomery-Li, both read "Called for Alexandria…" at 360 pixels. The ticket allows shortening.

## 2027-01-08, a second look, of eeef661

The code is the same as above. I drove the built site in Chromium, and looked where that review didn't.

- **Trick shots and prints.** In 150 random elections of up to seven batches, under both rules, the
  shots offered and their goals were the best of every order. Show me met each goal, and the prints
  that I then hung had the right leads, lead changes, final margin and "Certain at".
- **The canvases.** I made 400 quick random moves, such as steps, shuffles, Undo and new elections.
  After every ten, the map, the bands, the prints and their words matched a freshly loaded page.
- **The map.** I laid out 4,000 islands of 5 to 12 districts. None panicked, and the middle of every
  district's number was inside that district.
- **Layout.** With the largest election, at every 12th width from 360 to 1500 pixels, no tag covered a
  frame's words and nothing scrolled sideways. Bug 4 above also shows at widths such as 720 and 960.
- I also tried Back with No peeking on, blocked storage, the first frames of a sealed link, sorting the
  desk through a change of rule, Undo and composed text in a title, and numbers such as 1.500 and 1e3.

I found no wrong count or call. These bugs are new, worst first.

### 6. A click or a touch on a frame's handle misses it

- **Input:** on a 390 by 800 phone, put a finger on the four dots of Latent Moor town's handle, and
  drag down one row without resting first. Or click or tap the dots, and then another frame.
- **Right:** the batch is lifted and moves. The dots are the only sign of where to take hold, and
  `stet doc extra/sortable` gives a tap on the handle, and then on a place, as the way without dragging.
- **Seen:** the finger scrolls the page by 145 pixels, and the order doesn't change. The click and the
  tap do nothing, and the handle doesn't get the focus. All three lift the batch if they land 12 pixels
  lower, where no handle is drawn. Dragging with a mouse and the keys are unaffected.

### 7. After the browser resets its graphics, the pictures go blank, and then the map is drawn wrong

- **Input:** on a first visit, have Chromium restart its GPU process, as a driver's reset does. I sent
  the DevTools command `Browser.crashGpuProcess`. Then press Next batch, and Skip to the end.
- **Right:** the same pictures as before. The browser gave all six canvases back, with `contextrestored`.
- **Seen:** the tray, the band and both prints' maps and bands are blank. As the count goes on, the
  island is drawn at half size in the tray's top left corner, away from its labels, with no paper and
  none of the earlier grains. Previous batch mends the map, but the prints stay blank. No work is lost.

### 8. In a short window, the teacher's form has no room for its fields, and loses its Cast button

- **Input:** press Invent an election in a window of 455 by 216 pixels, which is a small laptop's at
  300% zoom.
- **Right:** a whole field can be seen, and "Cast these ballots" can be scrolled to.
- **Seen:** the fields scroll in a slit 18 pixels high, less than one field. The button is cut off below
  the form, and the wheel doesn't reach it, though the keyboard does. On a phone on its side, under
  Most seats, the button shows, but the slit is 18 pixels at 568 by 270, and 42 at 640 by 280.

### For the owner to decide

- **Should the form ask before a new election replaces the teacher's own?** Press A surprise, and then
  Cast these ballots. Nothing asks, and the only warning is about the line, if it has prints. After a
  reload, the typed election is gone for good. A link asks before the same loss.
- **Should Undo go back more than 200 steps?** README.md gives no limit. A print that was taken down
  before 200 reorderings couldn't be brought back.
- **Should the film work in a high-contrast theme?** With forced colors, counted and uncounted frames
  look alike, and their outlines and bars vanish.
- **Should prints be easier to tell apart?** Hang "Night 3", take down an earlier print and hang
  another, and there are two of "Night 3". A title may also be cut off with no "…", as "Maximum
  Marigold, by Mohammed" is at 1280 pixels.

# The Elevator Is a Needle

An apartment block is printed on a length of wax-print cloth, and 431 residents cook, nap and rehearse in it. You sew its elevator through their homes and pull the cable, which pleats distant neighbors into each other's rooms. They make friends there, and the print slowly records your meddling.

## Running it

It's a 2D canvas page written in Stet, whose pages are experimental. The first command prints the address to open.

    stet run --watch    # serves the page
    stet prove          # proves the rules
    stet test           # runs the tests, some of them in Chromium
    stet test --scripts # also runs the scripts in test/, which need Python

## Your first introduction

An address is a floor and a letter. The bather in 5K, just right of the shaft on the fifth floor, wishes to meet the committee in 5P.

1. Press the wish **5K–5P**. Chalk rings both homes.
2. Drag the elevator out of its shaft, and put it down in 5K. It's now a needle, and it ties a knot there.
3. Drag it on to 5P, and put it down again. The chalk counts "9 doorways, 1 wish and 3 new encounters".
4. Press **Pull**. The cloth gathers until the two homes touch, and the hint says "9 doorways are open." Within a few seconds the bather walks through, and the wishes show "1 granted".
5. Press **Let go**. The cloth falls flat, and the stranded queue for the elevator home, wearing the motifs of those they met.

Now try another wish, or one of the 24 encounters in the sample book.

## Controls

Tap or click a home to open its card, which says who lives there and whom they know. Drag, pinch or scroll to look closer. You can pull by the needle's tassel as well as by the button.

On a keyboard, the arrows steer, K ties a knot, and P pulls or lets go. Shift and the arrows look in on the homes, and the view follows the keys. 1, 2 and 3 choose a wish. Escape closes a card, or else clears what's chosen, or else unpicks.

## The rules, proved and tested

Each rule is given once, as proved or as only tested. The proofs are about the block as the page keeps it, and not about what's drawn, so all the drawing and the controls are only tested. A test tries some cases, and not every detail. The proofs don't rule out a panic or a hang.

Time is what the frames count, in whole milliseconds. A frame counts for at most a second, and a hidden tab has none. The compiler checks that the page has no way but a frame to a crossing, a beat or an outing.

### Sewing

**Proved**

- Two knotted homes on any floors share a doorway when the cable is tight, if there's a column between them to fold. The shaft counts as one. That holds unless there's a knot between their columns, or a later knot is too close to either.
- Each stitch is next to the one before, and each pleat's knots are on the cable. None of them changes from the first tug until the cloth is flat again.
- The chalk's forecast is right. However you tug or let go after starting a pull on a flat cloth, a tight cloth has exactly the doorways that were forecast.

**Only tested**

- The needle stitches every home that it passes, and ties a knot where you put it down or pull. Putting it down in the shaft unpicks the seam. Beyond your knots, the seam gathers every few rooms.
- If two knots are too close, as 1D and 9D are, the later one holds. The earlier is drawn undone, with a tag that names the later one, and a line names the latest such pair.
- While a seam lies flat, chalk joins each pair of homes in the forecast, and a pull does open their doorways. A needle that's still on its way gets there at once. An open wish is gold, and an encounter that isn't in the book is green. A line counts the doorways, the wishes and the different new encounters.

### People cross a pleat exactly when its two sides touch, and nobody vanishes

**Proved**

- Someone who tries a wall gets through if and only if it's touching another room across a pleat, with no gap and no step. They end up in that room, and nobody else moves. Doorways open both ways, and never into a fold.
- Everyone else goes at most one place further in a frame, and enters or leaves a room only by its front door. They get on and off the elevator only at the floor that its timetable has reached.
- All the residents are always in the block, and keep their homes. Each frame's list of whom to draw has everyone once: on the front of the cloth, in an open fold, in the elevator, or at a shut seam. A face may also set off for the seam before its fold shuts.

**Only tested**

- Residents do try the doorways, and the walls are drawn touching just when those are open. No fold hides another before those in it pop out of pockets at the seam.
- On a tight cloth, the addresses by the doorways move up. No pocket covers those or a head, and neither the cabin nor another face in a pocket covers anyone's eyes. No guest stands still in the same place as someone of their own size.
- A pull leaves a knot in view, and every home outside the folds can be dragged into view.

### Everyone can eventually get home

The needle is *out* from the moment that you steer it, even within its shaft, until it has wound back. At any other time, the elevator is *running*. Journeys move on in *beats* of 1.1 seconds, which is how long it takes to walk past a home.

**Proved**

- The elevator runs until you take it out. In any 138 seconds of that, each resident is home at some time, whoever else goes out. With no new outings, they'd all be home together by then.
- While the needle is out, nobody queues for as long as 1.2 seconds, leaves a room by its front door, or gets on or off the elevator. Only then does anyone start on the stairs.
- Each beat takes someone on the stairs one floor nearer to the one that they want, where they step off, even if the elevator has come back.
- A needle that has counted 40 seconds unattended starts to wind back, and nothing can then interrupt that or lengthen the cable.

**Only tested**

- Any input starts those 40 seconds again, and a needle that winds back gets all the way.
- The stranded walk to the shaft and queue, even on their own floor. If the needle is out at the next beat, people and animals go on foot instead, whether home or on an outing. They take the stairs on their own side of the shaft, or just walk on if it's the right floor, and they do arrive.
- Those on the stairs count as on the way, and their cards say "taking the stairs", even if they're sneaking to a friend.
- People are drawn keeping to the floors, the stairs and the shaft, and are off the stairs before they count as home. None stands outdoors for over two seconds while the needle is out.
- Left alone, people run errands, and crazes spread from room to room: dancing sets the hens laying, eggs become cake, and cake finds a table for one.

### Friendships and wishes outlast the stitches

**Proved**

- Two residents from different homes become friends if and only if one crosses a pleat into a room where the other is, or this cloth's save lists them. So the front door and the stairs make no friends. Friendship is mutual, never ends, and is counted once. Each resident's outfit lists the pattern of every friend's home.
- Three different wishes are always open, or else every pair that could be. Each is for two homes that have no friendship between them, and a seam that's tied in just those two gives them a doorway when it's tight.
- An open wish is granted in the frame in which its homes make a friendship, wherever they meet, and no other frame closes it. A granted wish always has such a friendship. It stays granted, and is never listed twice.

**Only tested**

- People wear a band for each of three homes that they've met. Their walls get a patch for each home, and these fade as the wall fills. Later, they sneak back to visit.
- Every cloth begins with 5K–5P, 8C–2R and 9A–4T. The other wishes follow in an order that's shuffled by the cloth's number, so tabs with the same friendships have the same ones open. If none is left, the page says so.
- A granted wish is celebrated. Both homes keep a valance of gold embroidery, and their cards say whom they wished for. An open wish says so when none of those who live in one of its homes is in, even if a guest is.
- Choosing a wish rings its homes in chalk. A signpost at the screen's edge leads to one that's out of view, and pressing it goes there. A home that's in a fold has neither.
- Choosing an encounter closes the sample book, and rings one of its kinds of home in solid white and the other in dashed blue. Once a knot is tied in one, only that home and the partners that could be joined to it stay ringed, until the seam comes out. Of several such knots, the first that still holds counts.
- One thing is chosen at a time, until it comes about, and an encounter that's in the book has to happen again. To clear a choice, choose it again, or press Clear or Escape. None of that disturbs a seam.

### Saving, and fresh cloths

Friendships, wishes and the sample book are saved in the browser. What's promised of them lasts until you cut a fresh cloth from the sample book. Each cloth has a number, and the higher is the newer.

**Proved**

- Saving drops no friendship or granted wish, and invents none. Loading that save brings back just those.
- The page only cuts a fresh cloth after you've said yes, and it starts with no friendships, encounters or granted wishes.
- A cloth takes in nothing from another cloth's save. When one is saved over another, in either order, all that's left is the newer one's.

**Only tested**

- The page saves and loads when it should, and its tabs share the save. After a reload, everyone starts at home.
- A fresh cloth gets a higher number than the saved one, and every tab changes to it. Nothing else starts the block afresh. If an older cloth's tab writes over the save, or an older version's drops the granted wishes, a tab that has what was lost puts it back.
- If a save fails, the page says so, and tries again at the next friendship and as you leave.
- A save that can't be read is passed over with no message, but an encounter or a wish that can't be read costs it nothing else. One from before there were wishes begins with none granted.

### The screen

**Proved**

- Twenty frames in a row that each take a twentieth of a second or longer count as too slow. One at 30 a second or faster doesn't count toward that, and nor does one that's marked as following a hidden tab.

**Only tested**

- The page does mark those. In practice, 16 frames of over 45 milliseconds are enough, and each quick frame cancels one. The drawing then turns *coarse*: the breeze stops, the folds are rougher, and the canvas has one pixel for each of the window's.
- In any window from 512 by 300 up, the page fits, and the cloth has at least half the height. In a short one, the wishes go down the left, and scroll if they must.
- For someone who prefers reduced motion, there's no breeze and no automatic close-up. The residents still move, and the view shifts if the cloth or its knots would leave it.
- A tap on a home opens the same card as a click, and does nothing else.
- If the browser resets its graphics, the picture is back, pixel for pixel, as soon as the canvas is.

No test reads back the chalk's fading as the cloth gathers, or the patchwork that's worn after more than three homes. The sound has been run but not listened to. Only Chromium has been tried, with emulated phones.

## Limits

- K and P need a Latin keyboard layout. A pinch that begins on the shaft or the needle sews.
- At 568 by 320, the signpost to a low home on the left, such as 3D, covers the start of the chalk's counts.
- The notice of a failed save may cover the buttons until it's dismissed. A browser that's killed may lose its last minute of saves.
- If an older cloth's save lands after every window with the fresh cloth has closed, the older cloth opens next time.
- Two windows that each cut a cloth while the other's is missing from the save, as when the storage is full, may give them the same number, and then share them as one.
- Drawing again after a graphics reset may take as long as loading does.
- People overlap in a crowded room or on busy stairs, and a queue of over 60 bunches up at its end. A label, chalk, sequins or a craze's emblems can pass over them, and so can a seam's pockets and faces until it has shut.
- Someone at the back of a long queue runs for the stairs, and is drawn up to two seconds behind their card. When the shaft is in a shut fold, those on the stairs look out of each floor's pocket in turn.

## Where to find things

These are in site/src. A module's tests are beside it, and the page tests share the helpers in steps.tests.

| Where | What it has |
|-|-|
| rules/ | The rules, in whole rooms and beats. pleats.stet says which knots are far enough apart to fold. |
| life/ | Smooth motion, what people feel like doing and where they're shown, with no page in it. world.stet runs a frame. |
| life/proofs/ | What's proved about the world over many frames or a reload, and the lemmas for one frame. |
| draw/ | The painting of the canvas, which starts in scene.stet. artwork.stet holds all that's drawn once and kept. |
| play.stet | The page's state, and the ways to change it. |
| saving.stet | When the page reads and writes its save, and which cloth wins. |
| app.stet | The page, and the claims about what it may call. The other files beside it are its views. |

The scripts in test/, at the top of the project, try what a page test can't, such as restarting the browser's GPU process.

The page uses Stet's look, icons, dialog, shortcuts, extra/gestures and extra/zoomable's buttons. It leaves `Zoomable` itself, which enlarges markup and takes every drag, where the canvas has to be redrawn sharp and share its drags with the needle. It leaves toasts, since the gossip never stops and would cover the cloth, and a wish is celebrated on the cloth itself.

# The Elevator Is a Needle

An apartment block is printed on a length of wax-print cloth, and 431 residents cook, nap and rehearse in it. Sew its elevator through their homes, pull the cable, and pleat distant neighbors into each other's rooms. It's a 2D canvas page written in Stet, whose pages are experimental.

    stet run --watch    # serves the page
    stet prove          # proves the rules
    stet test           # runs the tests, some of them in Chromium
    stet test --scripts # also runs the script in test/, which needs Python

## How to play

1. **Drag the elevator sideways.** It stitches every home that it passes, and ties a knot in any home where you put it down. Putting it down in the shaft unpicks the whole seam. To choose who meets, put it down in one home and then in another, on any floors, with at least one column between them to fold. The shaft counts as a column. If two knots are in the same column or in neighboring ones, such as 1D and then 9D, the later one holds. The earlier is drawn undone, with a tag that names the later one, and a line names the latest two that are too close. With more knots, each meets the next one to its left and right. Beyond your knots, the seam gathers every few rooms.
2. **Pull the tassel,** or press Pull. When a pleat shuts, a doorway opens between every two rooms that face each other along it. Their addresses move up, clear of the pockets that those in the fold look out of.
3. **Let go.** The stranded queue for the elevator, wearing the motifs of every home that they've met: a band each for three, and then patchwork. Their walls get a patch for each home, which fade as the wall fills so that people stand out, and later they sneak back to visit. Someone who's stranded on their own floor walks to the shaft first. If you sew again while they're queuing, they take the stairs.

Tap or click a home to see who lives there and whom they know. Drag, pinch or scroll to look closer, though a pinch that begins on the shaft or the needle sews. The sample book has 24 encounters to bring about. By keyboard, the arrows steer, K ties a knot, and P pulls or lets go. K and P need a Latin keyboard layout. Shift and the arrows look in on the homes, and the view follows either. 1, 2 and 3 choose a wish. Escape closes a card, or else clears what's chosen, or else unpicks. After 40 seconds with no input at all, the cable slips and the elevator goes back to work.

Left alone, people run errands, and crazes spread from room to room: dancing sets the hens laying, eggs become cake, and cake finds a table for one. Friendships are saved in the browser, until you cut a fresh cloth from the sample book. If a save fails, the page says so, and tries again at the next friendship and as you leave. That notice may cover the buttons until it's dismissed. A save that can't be read is passed over with no message. A browser that's killed may lose its last minute of saves. After a reload, everyone starts at home.

In any window from 512 by 300 up, the page fits, and the cloth has at least half the height. In a short one, the wishes go down the left, and scroll if they must. At 568 by 320, the pointer to a low home on the left, such as 3D, covers the start of the chalk's counts.

### The stairs

- The needle is out as soon as it's steered, even within its shaft, until it has wound back into its shaft. In that time, anyone who's queuing, or who comes to a queue, takes the stairs instead. That goes for people and animals, heading home or on an outing. A queue sets off at the next beat, within 1.1 seconds, so it stays put if the needle is back before then.
- The stairs run up both sides of the shaft, where the queues stand, and everyone takes those on their own side. One floor takes as long as walking past one home. At the floor that they want, they go on along the gallery, as if they'd stepped out of the elevator. Someone who's already on that floor just walks on.
- Whoever has started on the stairs finishes on foot, even if the elevator comes back.
- Their card says that they're "taking the stairs home", or "taking the stairs to 1G", even if they're sneaking to a friend. They count as on the way, and make no friends there.
- Those in the needle hold on, and those in rooms stay. While the elevator runs, nobody starts on the stairs.

### Wishes

- Three wishes are open at a time, each for a different pair of homes that two knots can join and that have no friendship between them. If fewer such pairs remain, all are open, and if none does, the page says so.
- A fresh cloth begins with 5K–5P, 8C–2R and 9A–4T. The other pairs follow in an order that's shuffled by the cloth's number, so tabs with the same friendships have the same wishes.
- A wish is granted exactly when someone from one of its homes befriends someone from the other, wherever they meet. It never expires. Both homes keep a valance of gold embroidery, and their cards say whom they wished for.
- Open and granted wishes survive a reload, and tabs share them. Each counts once, until a fresh cloth forgets it. A save from before there were wishes begins with none granted.

### Finding the homes

- Choosing a wish rings its two homes in chalk. A pointer at the screen's edge leads to one that's out of view, and pressing it goes there. A home that's in a fold has neither. A wish says so when none of those who live in one of its homes is in, even if a guest is.
- Choosing an encounter closes the sample book, and rings one of its kinds in solid white and the other in dashed blue. Once a knot is tied in one, only that home and the partners that could be joined to it stay ringed, until the seam comes out. Of several such knots, the first that still holds counts.
- One thing is chosen at a time, until it's cleared or comes about. An encounter that's already in the book stays chosen until it happens again. To clear a choice, choose it again, or press Clear or Escape. None of that disturbs a seam.

### Before the pull

- While a seam lies flat, chalk joins every pair of homes that would share a doorway if you pulled now. That counts the knot that a pull ties where the needle is, and a needle that's still on its way gets there at once. The chalk fades as the cloth gathers.
- A pair is gold if it's an open wish, and green if it's an encounter that isn't in the book yet. A line counts the doorways, the wishes and the different new encounters.

## The rules

The proofs are about the block as the page keeps it, and not about what's drawn. They cover each frame, which is one call of `World.advance`, and the compiler checks that the page has no other way to a crossing, a beat or an outing. Three things apply throughout:

- **Time** is what the frames count, in whole milliseconds. A frame counts for at most a second, and a hidden tab has none. Journeys move on in *beats* of 1.1 seconds.
- **The elevator is either running, or out as a needle.** It's out from the moment that you steer it, even just up or down its shaft, until it has wound back.
- **A fresh cloth forgets everything,** in every tab, so what's promised of friendships and wishes lasts until then.

### People cross a pleat exactly when its two sides touch

- **Proved:** Someone who tries a wall gets through if and only if it's touching another room across a pleat, with no gap and no step. They end up in that room, and nobody else moves. Doorways open both ways. Everyone else goes at most one place further in a frame, by the galleries, the stairs or the elevator, and enters or leaves a room only by its front door. They get on and off the elevator only at the floor that its timetable has reached.
- **Proved of the cable:** Each stitch is next to the one before, and each pleat's knots are on the cable. The stitches and pleats don't change from the first tug until the cloth is flat again. Two knotted homes with at least one column between them share a doorway when it's tight, unless there's a knot in one of those columns, or a later knot is too close to either.
- **Only tested:** That the walls are drawn touching just then, that residents do choose to try the doorways, and where the seam gathers beyond your knots. That the stitches and knots follow the needle, which is put down in every pair of homes to see that just those far enough apart meet.

### Nobody vanishes in a fold

- **Proved:** All the residents are always in the block, and keep their homes. No doorway opens into a fold. Each frame's list of whom to draw has everyone just once: on the front of the cloth, in an open fold, in the elevator or at a shut seam. A face may also set off for the seam before its fold shuts. Nobody is listed inside a shut fold.
- **Only tested:** That the canvas shows that list, by reading some faces back from each of those four places. That on a tight cloth no pocket covers a head or the address of a home with a doorway, and no face in a pocket has its eyes covered by another. That the cabin covers nobody's eyes there, and that no fold hides another before the faces pop out. That no guest stands still in the same place as someone of their own size. That a pull leaves a knot in view, and every home outside the folds can be dragged into view.
- **Not promised:** People in a crowded room or on busy stairs overlap, a queue of over 60 bunches up at its end, and a label, chalk, a wish's sequins or a craze's emblems can pass over them. Until a seam has shut, its pockets and faces are still moving into place, and can too.

### Everyone can eventually get home

- **Proved:** If the elevator runs for 138 seconds, each resident is home at some time in them, wherever they were left and whoever else goes out. With no new outings, they'd all be home together by then. The elevator keeps running until you take it out. A needle that has counted 40 seconds unattended starts to wind back, and nothing can then interrupt that or lengthen the cable.
- **Only tested:** That the needle counts those 40 seconds, and starts again at any input. That the needle gets all the way back, both after them and when it's let go after a full pull. That people are drawn following their journeys, keeping to the floors, the stairs and the shaft.

### While the needle is out, people take the stairs

- **Proved:** While the needle is out, nobody queues for as long as 1.2 seconds, whatever you do with it. In that time, nobody leaves a room by its front door, or gets on or off the elevator. Nobody starts on the stairs while the elevator is running. Whether it's running or not, a beat takes someone on the stairs just one floor nearer to the one that they want, where they step off. The stairs make no friendships.
- **Only tested:** That people keep going while the needle is out, and get where they're heading. That someone who's already on their floor just walks on. The cards and the tally. That the stairs and a climber are drawn, by reading some pixels back. That people are drawn climbing a floor in each beat, that none stands outdoors for over two seconds while the needle is out, and that each is off the stairs before counting as home, even if all 431 queue on one floor.
- **Not promised:** Someone at the back of a long queue runs for the stairs, and is drawn up to two seconds behind their card. When the shaft is in a shut fold, so are the stairs, and those on them look out of each floor's pocket in turn.

### Friendships outlast the stitches

- **Proved:** Two residents from different homes become friends if and only if one crosses a pleat into a room where the other is, or this cloth's save lists them. So coming in by the front door makes no friends. Friendship is mutual, never ends, and is counted once. Saving drops none and invents none, and loading that save brings every one back. Each resident's outfit lists the pattern of every friend's home.
- **Only tested:** That the page saves and loads when it should, with another tab open or the storage full too. That a save keeps its friendships if it names an encounter that this version lacks, which is dropped. That the outfits are drawn, though no test reads patchwork back from the canvas. The patches, their fading and the visits.

### The chalk never lies

- **Proved:** The forecast that the chalk is drawn from is right. Start a pull on a flat cloth, wherever the needle is, and tug or let go as you like. Whenever the cloth is tight, it has exactly the doorways that were forecast.
- **Only tested:** That the chalk marks each of the forecast's doorways, and no other pair. That a pull does come tight when there's chalk. That the canvas shows the marks, by reading some back. The three counts, which pairs stand out, and which knots are undone. No test reads the fading back.

### A wish is for homes that one seam can join, and only their friendship grants it

- **Proved:** A seam that's tied in just a wish's two homes gives them a doorway when it's tight. Three different wishes are always open, or else every pair that could be. No open wish's homes have a friendship between them, and every granted one's do. An open wish is granted in the frame in which its homes make a friendship, and no other frame closes it.
- **Only tested:** The first three wishes, and the spread of the later ones. That a reload or another tab has the same ones open. The reasons, the celebration, the embroidery and the cards.

### A granted wish stays granted, and counts once

- **Proved:** A granted wish stays granted, and is never listed twice. Saving drops none and invents none. Loading that save brings every one back, and grants none that wasn't in it.
- **Only tested:** That the page shows that count, saves and loads it with two tabs open, and forgets it on a fresh cloth. That a wish which can't be read costs the save nothing else. An older version's tab drops the granted wishes when it saves, and a tab of this version that's open puts them back.

### Nothing from an older cloth comes onto a fresh one

Each cloth has a number, and the higher is the newer. A browser has no lock on its storage, so a window that hasn't heard of a fresh cloth can write over its save. A window that has the fresh cloth then writes it back.

- **Proved:** The page only cuts a fresh cloth after you've said yes, and a new cloth starts with no friendships, encounters or granted wishes. A cloth takes in nothing from a save that has another cloth's number. When one cloth's memories are added to another's save, in either order, all that's left is the newer cloth's.
- **Only tested:** That a fresh cloth gets a higher number than the saved one and keeps it, and that other windows change to it. That a save which was written over is put back. That nothing else starts the block afresh.
- **Not promised:** Only a window that has the fresh cloth can put it back. If an older save lands after the last of those has closed, the page can't know, and opens the older cloth. And two windows that each cut a cloth while the other's is missing from the save, as when the storage is full, may give them the same number, and then share them as one.

### A slow machine gets the coarser drawing

- **Proved:** Twenty frames in a row that each take a twentieth of a second or longer are counted as too slow. A frame that's marked as coming after a hidden tab doesn't count toward that, and nor does one at 30 a second or faster.
- **Only tested:** That the page marks those frames, and that the breeze stops and the canvas turns coarse just when frames are too slow.

### Where the proofs stop

They don't rule out a panic or a hang. Indexes and ranges that the compiler can't prove are checked as the page runs. The gestures, the camera, the crazes, the sample book, and choosing with its rings and pointers are only tested. The sound has been run in a test, but not listened to. These are only tested too, in Chromium:

- A tap on a home opens the same card as a click, and does nothing else. That's tried on the homes in view of two emulated phones.
- After a graphics reset, the canvas is as it was, pixel for pixel. test/graphics_reset.py restarts the browser's GPU process to see that.
- The page fits, and the cloth has half the height, in 72 sizes of window.

## The code

In site/src, rules/ has the rules, in whole rooms and beats. life/ turns them into smooth motion, and decides what people feel like doing and where they're shown, with no page in it. Its world.stet has the claims about a whole frame. draw/ paints the canvas. play.stet has the page's state, and the files beside it have the views.

The page uses Stet's look, icons, dialog, shortcuts, extra/gestures and extra/zoomable's buttons. It leaves `Zoomable` itself, which enlarges markup and takes every drag, where the canvas has to be redrawn sharp and share its drags with the needle. It leaves toasts, since the gossip never stops and would cover the cloth, and a wish is celebrated on the cloth itself.

What doesn't move is drawn once, on sheets that aren't on the page. If the browser resets its graphics, they're all drawn again in the first frame after the canvas comes back. That may take as long as loading does.

If frames are slow, as they are with no GPU, the breeze stops, the folds are drawn more coarsely, and the canvas has one pixel for each of the window's. That takes 16 frames of over 45 milliseconds, however long they are, and each quick frame cancels one. A gap in which the tab was hidden doesn't count. For someone who prefers reduced motion, there's no breeze and no automatic close-up, though the residents still move, and the view shifts if the cloth or its knots would leave it.

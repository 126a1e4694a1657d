# Reviews

## 2027-01-08, of bca36bf

I read the code and its claims, and played the built page in Chromium by mouse, keys and emulated touch. Besides the two bugs below, nothing went wrong with:

- keys and Escape while the sample book or its question is open, and letting go of the tassel outside the canvas;
- two tabs granting wishes at once, a fresh cloth cut while another tab was away, and a storage that's full and then freed;
- saves of up to all 92,175 friendships, the largest of which took 11 seconds to open with no GPU;
- 1,500 random presses, drags and scrolls;
- 36 runs, in a test that I didn't keep, of a long pull with up to ten knots and then a second seam. Nobody stood outdoors for over 1.1 seconds.

I didn't try a real phone, another browser or the sound.

### Bugs

**1. On a touch screen, tapping a home can open another home's card, or none.**

- **Input:** On a fresh cloth, with a touch screen of 390 by 800, put the needle down in 6H and then 6L. Pull for 15 seconds, and let go. Once the cloth is flat, tap the middle of 6H, at (98, 390) in the window.
- **Right answer:** The card of "6H · kitchen", which a mouse click at that point does open. README.md says "Tap a home to see who lives there and whom they know."
- **What it did:** It showed the card of "6L · tailor's shop", three times out of three. With about ten friends for each resident, 11 of the 54 homes from G to M opened another home's card.
- **With no friendships:** On a fresh cloth at 375 by 667, a tap on 9L at (271, 226) or on 9M at (313, 226) leaves no card open. Taps on 9K, 8L and 8M work.
- The taps were real touch events, sent by DevTools' `Input.dispatchTouchEvent`.

**2. After the browser resets its graphics, the cloth and the residents stay invisible until a reload.**

- **Input:** Open the page in Chromium with an accelerated canvas, and restart its GPU process, as a driver reset or a phone that's short of memory can. I used `--use-gl=angle --use-angle=swiftshader --enable-unsafe-swiftshader --ignore-gpu-blocklist`, and DevTools' `Browser.crashGpuProcess`.
- **Right answer:** The block is drawn again. The browser gives the canvas back by itself, and the page goes on running and drawing. SPEC.md has the block printed on cloth, and lively when left alone.
- **What it did:** The whole print, and everyone's heads and clothes, were gone, with no message. The elevator and bare arms and legs moved on a dark ground. It was still so a minute of play later, and a pull only added a few half-size rooms in the wrong places. A reload mended it, and kept the friendships.

### For the owner to decide

- **Should someone who comes in by the front door meet those who are there?** Only a crossing makes friends, and the stairs now bring people home during a pull. Strand Kojo in 1T, and six seconds after letting go, tie 5K and 5P and pull. In 18 of 30 runs he came home to a guest from 5P, and stood with them for up to 2.3 seconds with the wish still open. It's granted at the next crossing, so a player who lets go on seeing them together gets nothing.
- **Is the needle out when it's only been steered up or down the shaft?** With Kojo queuing, press Down once. The elevator stops in its shaft, and everyone in the queues takes the stairs. That fits "out from its first stitch", but looks like a breach of "Nobody starts on the stairs while the elevator is in its shaft."
- **Should a pinch that begins on the shaft or the stairs zoom?** On a phone they're in the middle of the screen, and are where one would pinch to watch the climbers. If the first finger lands there, it drags the needle out and ties a knot, and the second is ignored.
- **Should the page say when it can't read the save?** With a save that's cut short, it shows 0 friendships and no message. The old text is kept under `memories.unread`, which nothing offers to the player. I could only bring that about by hand.

## 2027-01-08, of 7db4997

The code is the same as in the review above, so I tried what that one didn't, on the built page in Chromium with no GPU. Besides the three bugs below, nothing went wrong with:

- windows from 320 by 568 to 1280 by 800, and turning a phone on its side during a pull;
- Caps Lock, the number pad, and keys after the focused button is disabled;
- the zoom buttons at their limits, and following a long card's list of friends;
- a cable that's dragged round the whole block 60 times, and then pulled and let go;
- playing, and cutting a fresh cloth, in a browser that blocks storage;
- the sound, which starts notes only while it's on. I counted them, and didn't listen.

Phones and keyboards were emulated, and I had no other browser.

### Bugs

**1. "Forget everything" can forget nothing, if another window is in the middle of a pull.**

- **Input:** Open the page in two windows of 1000 by 720, both in view, with no save. In the second, open the sample book and press "Cut a fresh cloth". In the first, put the needle down in 5K and then 5P, and press Pull. About five seconds later, while friendships are still being made, press "Forget everything" in the second.
- **Right answer:** Both windows show 0 friendships, "0 granted" and "Sample book 0/24". README.md says "A fresh cloth forgets everything, in every tab", and calls it proved "that a tab with an older cloth can't add to the new one's save."
- **What it did:** In 3 runs of 11, every old friendship was on the new cloth, with no message. In one, both windows showed 55 friendships, and after a reload the second still had those, "1 granted" and "Sample book 2/24". The save had `"cuts":1` and all the old pairs.
- With a seam from end to end, the friendships stayed in 5 runs of 14. When I let go two seconds before cutting, all 3 runs were right. It depends on timing, and frames took about 0.1 seconds here, so a faster machine may see it less often.

**2. The slowest machines never get the coarser drawing.**

- **Input:** With no GPU, open a fresh cloth in a window of 2560 by 1440, at a pixel ratio of 2, and leave it for a minute.
- **Right answer:** README.md says "If frames are slow, as they are with no GPU, the breeze stops and the folds are drawn more coarsely." At 1920 by 1080 that happens within 15 seconds, and the canvas drops to one pixel for each of the window's.
- **What it did:** Every frame took about 0.7 seconds, and after the minute the canvas was still 5,120 pixels wide. When I shrank the window for 15 seconds and then restored it, the coarser drawing had begun, and frames at the full size took 0.23 seconds.
- A phone of 390 by 800, with DevTools slowing its processor six times, also stayed at full detail and 0.7 seconds a frame for the 15 seconds that I watched.

**3. On a small phone on its side, the cloth is a strip that's too thin to play on.**

- **Input:** Open a fresh cloth on a touch screen of 568 by 320.
- **Right answer:** The page fits the screen, and leaves room to sew, as it does at 640 by 360, where the cloth is 212 pixels high.
- **What it did:** The cloth was 63 pixels high, which is under two floors, and the elevator was out of view. The title took four lines, and the page was 600 pixels wide, with most of the sound button off the screen. With a wish chosen and a seam sewn, the legend covered the end of the chalk's counts, and both pointers lay below the cloth, over the gossip and the hint.
- A desktop window of 512 by 300, as a browser that's zoomed far in has, left the cloth 53 pixels.

### For the owner to decide

- **Should the notice of a failed save keep clear of "Let go"?** At 390 by 800 with storage blocked, it comes up during the pull and covers that button, so the first tap there only dismisses it.
- **Should K and P work on a keyboard with no Latin letters?** With a Russian layout, the P key does nothing. The Pull button still works, but K is the only key that ties a knot without pulling.

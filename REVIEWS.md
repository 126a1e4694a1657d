# Reviews

## 2027-01-08, of bca36bf

I read the code and its claims, and played the built page in Chromium by mouse, keys and emulated touch. Besides the two bugs below, nothing went wrong with:

- keys and Escape while the sample book or its question is open, and letting go of the tassel outside the canvas;
- two tabs granting wishes at once, a fresh cloth cut while another tab was away, and a storage that's full and then freed;
- saves of up to all 92,175 friendships, the largest of which took 11 seconds to open with no GPU;
- 1,500 random presses, drags and scrolls;
- 36 runs, in a test that I didn't keep, of a long pull with up to ten knots and then a second seam. Nobody stood outdoors for over 1.1 seconds.

I didn't try a real phone, another browser or the sound.

### Bugs

**1. On a touch screen, tapping a home can open another home's card, or none.**

- **Input:** On a fresh cloth, with a touch screen of 390 by 800, put the needle down in 6H and then 6L. Pull for 15 seconds, and let go. Once the cloth is flat, tap the middle of 6H, at (98, 390) in the window.
- **Right answer:** The card of "6H · kitchen", which a mouse click at that point does open. README.md says "Tap a home to see who lives there and whom they know."
- **What it did:** It showed the card of "6L · tailor's shop", three times out of three. With about ten friends for each resident, 11 of the 54 homes from G to M opened another home's card.
- **With no friendships:** On a fresh cloth at 375 by 667, a tap on 9L at (271, 226) or on 9M at (313, 226) leaves no card open. Taps on 9K, 8L and 8M work.
- The taps were real touch events, sent by DevTools' `Input.dispatchTouchEvent`.

**2. After the browser resets its graphics, the cloth and the residents stay invisible until a reload.**

- **Input:** Open the page in Chromium with an accelerated canvas, and restart its GPU process, as a driver reset or a phone that's short of memory can. I used `--use-gl=angle --use-angle=swiftshader --enable-unsafe-swiftshader --ignore-gpu-blocklist`, and DevTools' `Browser.crashGpuProcess`.
- **Right answer:** The block is drawn again. The browser gives the canvas back by itself, and the page goes on running and drawing. SPEC.md has the block printed on cloth, and lively when left alone.
- **What it did:** The whole print, and everyone's heads and clothes, were gone, with no message. The elevator and bare arms and legs moved on a dark ground. It was still so a minute of play later, and a pull only added a few half-size rooms in the wrong places. A reload mended it, and kept the friendships.

### For the owner to decide

- **Should someone who comes in by the front door meet those who are there?** Only a crossing makes friends, and the stairs now bring people home during a pull. Strand Kojo in 1T, and six seconds after letting go, tie 5K and 5P and pull. In 18 of 30 runs he came home to a guest from 5P, and stood with them for up to 2.3 seconds with the wish still open. It's granted at the next crossing, so a player who lets go on seeing them together gets nothing.
- **Is the needle out when it's only been steered up or down the shaft?** With Kojo queuing, press Down once. The elevator stops in its shaft, and everyone in the queues takes the stairs. That fits "out from its first stitch", but looks like a breach of "Nobody starts on the stairs while the elevator is in its shaft."
- **Should a pinch that begins on the shaft or the stairs zoom?** On a phone they're in the middle of the screen, and are where one would pinch to watch the climbers. If the first finger lands there, it drags the needle out and ties a knot, and the second is ignored.
- **Should the page say when it can't read the save?** With a save that's cut short, it shows 0 friendships and no message. The old text is kept under `memories.unread`, which nothing offers to the player. I could only bring that about by hand.

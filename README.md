# The Elevator Is a Needle

An apartment block is printed on a length of wax-print cloth, and 431 residents cook, nap and rehearse in it. Sew its elevator through their homes, pull the cable, and pleat distant neighbors into each other's rooms. It's a 2D canvas page written in Stet, whose pages are experimental.

    stet run --watch    # serves the page
    stet prove          # proves the rules
    stet test           # runs the tests, some of them in Chromium

## How to play

1. **Drag the elevator sideways.** It stitches every home that it passes, and ties a knot wherever you put it down. To choose who meets, put it down in one home and then in another, on any floors, with at least one column between them to fold. The shaft counts as a column. If two knots are in the same column or in neighboring ones, such as 1D and then 9D, the later one holds and the earlier is dropped. With more knots, each meets the next one to its left and right. Beyond your knots, the seam gathers every few rooms.
2. **Pull the tassel,** or press Pull. When a pleat shuts, a doorway opens between every two rooms that face each other along it.
3. **Let go.** The stranded queue for the elevator, wearing the motifs of the last three homes that they met. Their walls get a patch for each home, and later they sneak back to visit.

Tap a home to see who lives there and whom they know. Drag, pinch or scroll to look closer. The sample book has 24 encounters to bring about. By keyboard, the arrows steer, K ties a knot, P pulls or lets go, and Escape unpicks.

Left alone, people run errands, and crazes spread from room to room: dancing sets the hens laying, eggs become cake, and cake finds a table for one. Friendships are saved in the browser, until you cut a fresh cloth from the sample book. After a reload, everyone starts at home.

## The rules

| Rule | Proved | Only tested |
|-|-|-|
| People cross a pleat exactly when its two sides touch. | Someone who tries a wall gets through if and only if it touches another room across a pleat, with no gap and no step. They end up in that room, and nobody else moves. Doorways open both ways. | That the walls are drawn touching just then, and that residents do choose to try the doorways. |
| Nobody vanishes in a fold. | No crossing, outing or passing of time removes a resident or changes their home. No doorway opens into a fold. | That everyone is accounted for in the picture: on the front of the cloth, in the elevator, or looking out of a pocket in the seam. |
| Everyone can eventually get home. | While the elevator is in its shaft, every beat counts down a limit on each traveler's way home, and nobody who's away is sent on another outing. So from any state, 125 beats with no new outings bring everyone home. A beat is 1.1 seconds. | That the needle winds back to its shaft when it's let go after a full pull, or left alone for 40 seconds, and that the figures follow the journeys. |
| Friendships outlast the stitches. | Whoever crosses befriends everyone from other homes in the room that they enter. Friendship is mutual, and no crossing, outing or passing of time ends one. Merging a save drops none. | Saving and loading, the clothes, the patches and the visits. |

It's also proved that each stitch is next to the one before. That the stitches follow the needle, the choice of knots, the gestures, the crazes and the sample book are only tested. The sound has been run in a test, but not listened to.

## The code

In site/src, rules/ has the proved rules, in whole rooms and beats. life/ turns them into smooth motion and decides what people feel like doing, with no page in it. draw/ paints the canvas. play.stet has the page's state, and the files beside it have the views.

The page uses Stet's look, icons, dialog, shortcuts, extra/gestures and extra/zoomable's buttons. It leaves `Zoomable` itself, which enlarges markup and takes every drag, where the canvas has to be redrawn sharp and share its drags with the needle. It leaves toasts, since the gossip never stops and would cover the cloth.

If frames are slow, as they are with no GPU, the breeze stops and the folds are drawn more coarsely. For someone who prefers reduced motion, there's no breeze and no automatic close-up, though the residents still move.

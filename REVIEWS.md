# Reviews

## 2027-01-07, at b985b65
I ran 6,000 random scenes on a small screen, each with and without a background: a video with mirrors, scrolls, other pictures, a pointer and keys. I compared how long keys waited, how long pixels stood still and whether refreshes became due, and rebuilt the worst at full size. I also tried README's examples, its figures for freezing, screens from 1 by 1 to 7680 by 4320, extreme options and arguments, and the CPU time of a thousand copies a frame. I saw no wrong picture, no panic and no minutes of work. Both bugs are about how long a key waits.

Below, the screen is 1920 by 1080, the piece size is 16,384, and the other options are the defaults. The link carries 1,250,000 bytes a second, in runs of 4 ms. A frame is put every 40 ms, numbered from 0, and each put has new colors. Unless a case says otherwise, there's no pointer, the video and the background are 100, 100, 640, 360 (921,600 bytes of pixels), and the key is a put of 1500, 900, 8, 16.

### Bugs
**1. A key that's typed where the video was copied to can wait for a whole frame, even at the pointer.**
- Input: after each of frames 0 to 18, copy the video to (1000, 600). After frame 19, close that mirror by filling 1000, 600, 640, 360, and put the key. The video plays on.
- Right answer: the key shows after the piece that has begun, as it does (in 4 ms) if the mirror is closed one frame sooner. The ticket says that a key outside the background doesn't wait for a whole frame. None of rule 10's exceptions applies, since no refresh is due and no copy reads the key's place. NOTES.md lets a covered copy stay queued, but doesn't say that a key then waits for it.
- What it did: the key took 700 ms, or 875,000 bytes, which is 95% of a frame. Of 150 moments at which to close the mirror, 62 took over 100 ms. It's the same without the fill. With a video of 0, 0, 960, 540 that's copied to (960, 540), it's up to 1.6 s.
- It can be more than a frame. Copy the video to (1000, 100) after every frame, copy it just once to (1000, 600) after frame 15, and put the key after frame 37. The key took 960,000 bytes.
- The pointer doesn't help. With it at (1500, 900), the first input takes 704 ms if the mirror is closed after frame 148, or with no background, after frame 102. Rule 8 says that a key at the pointer never waits for the whole of a far picture, and README.md that it waits for the piece that has begun and the other pieces under the pointer.

**2. A second video that's drawn as small blocks holds up a key for seconds.**
- Input: after each frame, draw a second video at 1400, 100, 512, 693, as 88 puts of 64 by 63, row by row. Put the key each second, unless the last one hasn't shown yet.
- Right answer: NOTES.md says that a second video only holds up a key until its next frame, or while the turn is its own. With the same rectangle as one put, the slowest key takes 376 ms, or 96 ms if the video and the background are 100, 100, 1280, 720.
- What it did: keys took up to 2.3 s with either background, which is 57 frames of the second video. The turn wasn't that video's own: 1.4 MB of the background went while the key waited, which is a frame and a half of the smaller one.

### Gaps for the owner to decide
NOTES.md or README.md names each of these, so I don't count them as bugs. A user would notice them all.
- **A busy window outside the background** (the first open question). Beside a log at 800, 100, 1000, 700 that scrolls by 16 rows with each frame, a key outside both took 2.1 s, against 4.4 s with no background. NOTES.md says that "as many bytes of the video go meanwhile", but with the pointer on the video it can be three times as many: bug 2's input then takes 4.4 s, with 4.1 MB of the video and 1.4 MB of the rest.
- **Typing just after a page with a video in it has scrolled** (rule 10's copy that reads the key's place). With a scroll of the whole screen by 48 rows before each key, the slowest took 1 s.
- **The pointer on a small video** (the second open question). With a video of 320 by 180, the first key took 312 ms, which is 1.7 frames.
- **A key away from the pointer during a refresh** took up to 6.4 s, with or without a background.
- **A 1280 by 720 background stands still for 12 s** beside a second video, or 24 s with the pointer on that. README's figures held, and a second video of 480 by 270 is enough.
- **`max_bytes` doesn't count the pieces' headers,** which only the code said. With a piece size of 17 and `max_bytes` of 100,000, a put of 150 by 150 leaves 382,500 bytes to send, and no refresh is due. It hardly matters at the piece sizes that README.md suggests.

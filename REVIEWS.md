# Reviews

## 2027-01-07, at b985b65
I ran 6,000 random scenes on a small screen, each with and without a background: a video with mirrors, scrolls, other pictures, a pointer and keys. I compared how long keys waited, how long pixels stood still and whether refreshes became due, and rebuilt the worst at full size. I also tried README's examples, its figures for freezing, screens from 1 by 1 to 7680 by 4320, extreme options and arguments, and the CPU time of a thousand copies a frame. I saw no wrong picture, no panic and no minutes of work. Both bugs are about how long a key waits.

Below, the screen is 1920 by 1080, the piece size is 16,384, and the other options are the defaults. The link carries 1,250,000 bytes a second, in runs of 4 ms. A frame is put every 40 ms, numbered from 0, and each put has new colors. Unless a case says otherwise, there's no pointer, the video and the background are 100, 100, 640, 360 (921,600 bytes of pixels), and the key is a put of 1500, 900, 8, 16.

### Bugs
**1. A key that's typed where the video was copied to can wait for a whole frame, even at the pointer.**
- Input: after each of frames 0 to 18, copy the video to (1000, 600). After frame 19, close that mirror by filling 1000, 600, 640, 360, and put the key. The video plays on.
- Right answer: the key shows after the piece that has begun, as it does (in 4 ms) if the mirror is closed one frame sooner. The ticket says that a key outside the background doesn't wait for a whole frame. None of rule 10's exceptions applies, since no refresh is due and no copy reads the key's place. NOTES.md lets a covered copy stay queued, but doesn't say that a key then waits for it.
- What it did: the key took 700 ms, or 875,000 bytes, which is 95% of a frame. Of 150 moments at which to close the mirror, 62 took over 100 ms. It's the same without the fill. With a video of 0, 0, 960, 540 that's copied to (960, 540), it's up to 1.6 s.
- It can be more than a frame. Copy the video to (1000, 100) after every frame, copy it just once to (1000, 600) after frame 15, and put the key after frame 37. The key took 960,000 bytes.
- The pointer doesn't help. With it at (1500, 900), the first input takes 704 ms if the mirror is closed after frame 148, or with no background, after frame 102. Rule 8 says that a key at the pointer never waits for the whole of a far picture, and README.md that it waits for the piece that has begun and the other pieces under the pointer.

**2. A second video that's drawn as small blocks holds up a key for seconds.**
- Input: after each frame, draw a second video at 1400, 100, 512, 693, as 88 puts of 64 by 63, row by row. Put the key each second, unless the last one hasn't shown yet.
- Right answer: NOTES.md says that a second video only holds up a key until its next frame, or while the turn is its own. With the same rectangle as one put, the slowest key takes 376 ms, or 96 ms if the video and the background are 100, 100, 1280, 720.
- What it did: keys took up to 2.3 s with either background, which is 57 frames of the second video. The turn wasn't that video's own: 1.4 MB of the background went while the key waited, which is a frame and a half of the smaller one.

### Gaps for the owner to decide
NOTES.md or README.md names each of these, so I don't count them as bugs. A user would notice them all.
- **A busy window outside the background** (the first open question). Beside a log at 800, 100, 1000, 700 that scrolls by 16 rows with each frame, a key outside both took 2.1 s, against 4.4 s with no background. NOTES.md says that "as many bytes of the video go meanwhile", but with the pointer on the video it can be three times as many: bug 2's input then takes 4.4 s, with 4.1 MB of the video and 1.4 MB of the rest.
- **Typing just after a page with a video in it has scrolled** (rule 10's copy that reads the key's place). With a scroll of the whole screen by 48 rows before each key, the slowest took 1 s.
- **The pointer on a small video** (the second open question). With a video of 320 by 180, the first key took 312 ms, which is 1.7 frames.
- **A key away from the pointer during a refresh** took up to 6.4 s, with or without a background.
- **A 1280 by 720 background stands still for 12 s** beside a second video, or 24 s with the pointer on that. README's figures held, and a second video of 480 by 270 is enough.
- **`max_bytes` doesn't count the pieces' headers,** which only the code said. With a piece size of 17 and `max_bytes` of 100,000, a put of 150 by 150 leaves 382,500 bytes to send, and no refresh is due. It hardly matters at the piece sizes that README.md suggests.

## 2027-01-07, at 4d5ed1b
This second review looked where the first didn't: keys at the pointer beside busy windows, text drawn a glyph at a time, dragged windows, a moving pointer and background, README's other piece sizes and rates, a larger `max_updates`, the link's rate and 20,000 damaged streams. I also ran 500 random scenes at full size, each plain, with a background and with a pointer. I saw no wrong picture and no panic. When all the other drawing was inside the background, no key in those scenes took over 20 ms. I didn't try the two bugs above again, since the code hasn't changed.

The screen, the piece size, the options and the link are as above. There's no pointer and no background unless a case says so. A glyph is a put of 8 by 16.

### Bugs
**3. A key at the pointer waits for the whole of a far picture, if a log has just scrolled beside it.** It's like typing in the box under a chat window.
- Input: with the pointer at (700, 900), put 100, 100, 1200, 700, which is all outside the pointer's area. Scroll once, by copying 100, 116, 1200, 768 to (100, 100). Draw a new line of 82 glyphs, from (100, 868) rightward. Put the key at 700, 900, 8, 16, and then run the link.
- Right answer: the key goes at once, as it does (in 4 ms) if the line has 81 glyphs. Nothing else draws on its place or reads it. Rule 8 says that a key at the pointer never waits for the whole of a far picture, rule 4 that it comes first, and README.md that with a piece size typing never waits for large pictures. NOTES.md says that only the 16 oldest updates near the pointer are tried, but neither rule has that exception.
- What it did: the key took 2.6 s, or 3.3 MB, which is all that was left of the picture.
- It needs no glyphs. Scroll 8 times, each followed by a put of 100, 868, 1200, 16, and the key takes 2.2 s, against 4 ms after 7 times. It's about the same with 40 ms of sending after each line, or with a background of 1400, 100, 400, 300. At 125,000 bytes a second, with pieces of 1,400, it takes 22 s against 8 ms.

**4. Redrawing a text window that was just dragged up and to the left takes minutes of CPU time,** if `max_updates` has room for its text.
- Input: `max_updates` is 65,536. Cover 640, 280, 1280, 800 with 8,000 glyphs, row by row. Then do this 100 times: copy the window 3 pixels left and 2 up, fill the two strips that it uncovered (3 by 800, then 1280 by 2), and run the link for 16 ms. Draw the 8,000 glyphs again, row by row, where the window is now.
- Right answer: seconds at most. The same window, dragged right and down from (0, 0), takes 5.5 s, and leaves the same 4,202,850 bytes to send. README.md's slowest glyph takes 17 µs, and it only warns of memory for a large `max_updates`.
- What it did: the 16,300 draws took 170 s, and one glyph of the redraw took 95 ms. A window of 960 by 800 in the same corner took 75 s, with or without pieces, and 22 s with a `max_updates` of 16,384.

**5. With the pointer on a video that fills the screen, parts of it stand still twice as long as README.md says.** This one is minor.
- Input: with the pointer at (960, 540), put the whole screen every 40 ms for a minute.
- Right answer: README.md says that such a video can stand still "for about twice as long as a refresh takes", which is 13 s. That holds with no pointer, but a pointer on this screen is always on the video.
- What it did: the pixel at (1792, 1071) stood still for 26 s. That's within the bound in README's table.

### Gaps for the owner to decide
NOTES.md or README.md names the rule behind each of these.
- **A key at the pointer inside a window that has just scrolled** waits for all of the window, since the scroll reads its place. Put 100, 100, 1200, 784, scroll as in bug 3, fill 100, 868, 1200, 16, and type at (700, 868) with the pointer at (700, 875). The key took 3 s. Rule 10 has that exception, but rule 8 doesn't.
- **Slices count as updates,** so with the defaults, bug 4's drag costs a refresh instead. A window of 80 by 24 glyphs in that corner, dragged 30 times and redrawn, left 8.8 MB to send. Dragged the other way, it left 1 MB.
- **With the default `max_bytes`, one scroll of the whole screen each second keeps a refresh due.** After one call of `refresh`, a refresh was due for all of the minute that I ran, and a background does nothing meanwhile. With README's doubled `max_bytes`, it ended in 6.6 s, even at 25 scrolls a second.
- **README's way to start a new connection leaves no room under `max_bytes`.** If one glyph is drawn after the put of the whole picture and before the first `send`, a refresh is due. With a 1280 by 720 video in the background, a key then took 5.2 s.
- **The limit of 64 rectangles:** put 1280 by 720, copy 50 scattered glyphs out of it, and cover it with a fill. That left 708 KB to send, where the copies need about 27 KB. With 200 copies it left 2.6 MB.
- **With no piece size, a video under the pointer** (640 by 360) held up a key elsewhere for 8 s.
- **The format has no checksum.** With one byte lost, 6% of short streams gave a wrong picture and no failure. The rest were refused, and so was the next byte.

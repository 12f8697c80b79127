# Notes

## Open questions about the spec
There are none.

## Rules that must always hold
1. Once the queue drains, my screen matches the source pixel for pixel.
2. I don't wait for covered pixels that no queued copy needs any more. The exceptions are a refresh, the copies that are left alone (see below), and the limit of 64 rectangles.
3. However long drawing goes on, no part of my screen stays frozen. README.md gives the bound.
4. What's near my pointer comes first, but only when that can't change the final picture.
5. An update that has begun sending is always finished, unchanged, before another begins.
6. A backlog that gets too large becomes one full refresh.
7. A queue takes all of its memory when it's made, however much is drawn later.

## Other rules that a user would notice
**Trimming**
- A copy needs only what was drawn last on its source, and not what's under that.
- When a draw drops or trims a copy, the covered pixels that only the lost part needed go before the draw returns, and so on through a chain of copies.
- A scroll, which is a copy that overlaps its own source, leaves alone the copies that were waiting when the current round began.
- If queued copies, and what's drawn under their sources, cut a new update's area into more than 64 rectangles, the smallest trim nothing. That starts at about 20 scattered copies, and at 200 most of the area is left untrimmed. The same limit applies to each update that a lost copy needed, as later updates cut it up.
- A rectangle with no pixels, or a copy to its own place, draws and sends nothing. An empty block isn't refused, whatever pixels come with it.

**Refreshes**
- By default, a backlog is too large if it takes more bytes than one full refresh, or has more than 4,096 updates.
- The limits count what's left after trimming, with each slice as an update. They don't count the update that's being sent.
- A trim has room for twice `max_updates` and four more while it works. If it needs more, the backlog becomes a refresh.
- A new update doesn't trim a refresh that's due. So blanking a 1920 by 1080 screen then takes 8 MB, and not 13 bytes.
- A refresh is one update, so nothing overtakes it once it has begun, and on a slow link the pointer's area waits for it.

**The pointer**
- By default, an update is near the pointer if it draws within 64 pixels of it, across and down. One that's only partly near moves ahead whole.
- If the update whose turn it is draws near the pointer, it goes next. Otherwise the 16 oldest updates near the pointer are tried, oldest first. If they all have to wait, what the oldest is waiting for goes ahead of the rest.
- The pointer's area can't starve the rest. Once the bytes that overtook others are `max_bytes` ahead of those sent in turn, the two share the link about evenly, until the backlog empties. Until then, a video under the pointer can hold up the rest of the screen, for about 10 seconds at 1920 by 1080 and 1 MB/s.

**Taking turns**
- An update that wholly replaces others takes the oldest one's place in line, as far as that's safe.
- Sending goes in rounds. A round gives a turn to every update that was waiting when it began, in their order. A pixel has had its turn once that update, or a newer one, is sent there.
- A turn is put off if the 16 oldest updates there all have to wait for others. When only such turns are left, the rectangle around them is overdue until the round ends, and what they're waiting for is sent.
- At first, every draw leaves alone the copies that were waiting to draw on the overdue area.
- Once more bytes have been sent in turn since then than that area's pixels would take, it's starved, and those copies are trimmed as usual. What a new copy reads from the area or draws on it is sent as pixels, and a new fill or block is split at its edge.
- A round keeps track of twice `max_updates` and four rectangles. Past that, pixels that have had their turn may get another.
- As a last resort, a draw makes a refresh due if a round has sent in turn twice the sum of `max_bytes` and a refresh's size. So does the 2^32nd draw since the backlog was last empty.

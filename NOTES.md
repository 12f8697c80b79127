# Notes

## Rules that must always hold
1. Once the queue drains, my screen matches the source pixel for pixel.
2. I don't wait for covered pixels that no queued copy needs any more. The exceptions are a refresh, the copies that are kept (see "Kept copies"), and the limit of 64 rectangles.
3. However long drawing and refreshing go on, no part of my screen stays frozen. README.md gives the bound, which a background doesn't change.
4. What's near my pointer comes first, but only when that can't change the final picture. An update there that can safely go first does, however many others there have to wait. So with a piece size, a key at my pointer never waits for the whole of a far picture, unless a copy has to read the key's place first.
5. An update that has begun sending is always finished, unchanged, before another begins. With a piece size, no update is larger than that, so it's only a piece that's finished, and the rest of its picture is still waiting.
6. A backlog that gets too large becomes one full refresh.
7. A queue takes all of its memory when it's made, however much is drawn later.
8. The count of unsent bytes is exact, however the pointer moves, and sending never makes a refresh due.
9. A key that I type outside the background doesn't wait for a whole frame of a video that plays in pieces inside it, even if the video was once copied to the key's place. The exceptions are a refresh, a copy that has to read the key's place first, and the waits that rules 3 and 4 call for (see "The background").
10. A refresh comes to an end while I scroll, if the link could easily carry the scrolling alone. The limits come first (rule 6), so they need room for a few scrolls, and with no piece size, for all that's drawn while one refresh is sent.

## Other rules that a user would notice
**Trimming.** The rectangles that are left of an update, once part of it has been trimmed or sent, are its *slices*.
- A copy needs only what was drawn last on its source, and not what's under that.
- When a draw drops or trims a copy, the covered pixels that only the lost part needed go before the draw returns, and so on through a chain of copies.
- If queued copies, and what's drawn under their sources, cut a new update's area into more than 64 rectangles, the smallest trim nothing. That starts at about 20 scattered copies, and at 200 most of the area is left untrimmed. The same limit applies to each update that a lost copy needed, as later updates cut it up.
- A rectangle with no pixels, or a copy to its own place, draws and sends nothing. An empty block isn't refused, whatever pixels come with it.

**The limits**
- They count what's left after trimming, with each slice as an update. They don't count the update that has begun, a refresh, or the extra headers of pieces that are still to be cut, so `unsent_bytes` can be more than `max_bytes`.
- A piece leaves slices behind, so sending can take a backlog past the limits. Only a draw that leaves it there makes a refresh due.
- A backlog has places for twice `max_updates` and four more. If a trim needs more while it works, the backlog becomes a refresh. A piece whose slices would take the last place is passed over, and if nothing else can go in its turn, the oldest update goes, from its top left corner.

**Pieces.** The screen is divided into *tiles* that are about square, and as large as the piece size allows: 64 by 63 for 16,384 bytes. A *piece* is the part of a block or a refresh that's on one tile.
- A block or a refresh that fits goes whole, and so does a slice that fits when a draw has trimmed it. What a piece leaves behind goes on in pieces.
- A piece only waits for the updates that it touches itself. When an update is waiting for a large block, only the pieces that it needs go ahead.

**Refreshes**
- With no piece size, a refresh is one update. It takes in what's drawn until it begins, and isn't trimmed, so blanking a 1920 by 1080 screen then takes 8 MB, and not 13 bytes. Once it has begun, even the pointer's area waits for it.
- With one, each piece of a refresh shows the source as it is when that piece begins. Draws are queued meanwhile. A draw drops the waiting pieces that it wholly covers, and leaves the others whole.
- A copy that reads from a waiting piece is queued as a block, and the limits count its pixels. Other copies stay copies.
- If a draw makes a second refresh due before the queue has drained, such a copy is queued in parts until it drains, and drops no piece. What reads pieces that have gone stays a copy. Of the rest, what lands on waiting pieces is left to the refresh, and only what's left is queued as pixels.
- Once a copy has been queued in parts, a backlog that's over half of either limit goes ahead of the refresh, oldest first, with up to as many bytes as the refresh has sent since. The last resort doesn't give way.

**Taking turns.** Sending goes in *rounds*. A round gives a *turn* to every update that was waiting when it began, in their order. A pixel has had its turn once that update, or a newer one, is sent there.
- An update that wholly replaces others takes the oldest one's place in line, as far as that's safe.
- A turn is put off if the 16 oldest updates there all have to wait for others. When only such turns are left, the rectangle around them is *overdue* until the round ends, and what they're waiting for is sent.
- Once more bytes have been sent in turn since then than that area's pixels would take, it's *starved*. What a new copy reads from the area or draws on it is sent as pixels, and a new fill or block is split at its edge.
- A round keeps track of as many rectangles as a backlog has places. Past that, pixels that have had their turn may get another.
- A refresh in pieces ends the round, and gives each tile a turn, row by row. If its piece has gone or was dropped, the turn goes to what's waiting there. Another refresh doesn't start that over: the tiles that were passed come after the last one.
- As a *last resort*, a draw makes a refresh due if a round has sent, in turn or ahead of the background, twice the sum of `max_bytes` and a refresh's size. So does the 2^32nd draw since the backlog was last empty. With a piece size, the pieces' headers are added to that sum, and no draw drops the pieces of that refresh, or of one that's asked for by then.

**Kept copies**
- A *scroll*, which is a copy that overlaps its own source, leaves alone the copies that were waiting when the current round began. Another draw that frees part of such a copy trims it, even where a scroll is what covers it.
- Until an overdue area is starved, a new copy leaves alone the copies that were waiting to draw on it. So does a fill or block that wholly covers one, unless there's a piece size and its pixels would fit in a piece. Any other trims them, since it may be a key.

**The pointer**
- The radius is measured across and down. An update that's only partly near moves ahead whole, unless it goes in pieces.
- If the update whose turn it is draws near the pointer, it goes next. Otherwise the updates near the pointer are tried, oldest first. If they all have to wait, what the oldest is waiting for goes ahead of the rest. Of a block that goes in pieces, all of the pieces there are tried, or the first 16 if the backlog has fewer than four places free.
- The pieces near the pointer take turns, row by row, so that a video there keeps all of them moving and doesn't hold up a key.
- The pointer's area has a *head start* of `max_bytes`. Once the bytes that overtook others are that far ahead of the rest, the two share the link about evenly, until the backlog empties. Until then, a video under the pointer can hold up the rest of the screen, for about 10 seconds at 1920 by 1080 and 1 MB/s.
- With a piece size, that head start is enough to send the tiles around the pointer twice, but no more than a refresh. It's 387 KB for pieces of 16,384 bytes and the default radius.

**The background**
- A copy is judged by where it draws, and not by what it reads.
- Others move ahead when the turn is the background's. They keep their order, and take turns among themselves, so a second video keeps all of its pieces moving. One that has to wait is passed over, however many do, and keeps its place in line.
- When all that's outside has been passed over, the 16 oldest on each side of the background are tried again. If they still have to wait, what the oldest fill or block is waiting for goes ahead. Failing that, so does what the oldest copy is waiting for, if that copy was waiting when the round began.
- The rest of the screen has a head start of the bytes of all its pixels, but no more than `max_bytes`, and what was waiting when the round began uses none of it. After that, it shares the link about evenly with the background, until the backlog empties. Naming a background doesn't renew the head start, and there's none while an area is starved.
- While drawing goes on, a turn outside lets a *straggler* go first, which is an update outside that goes whole and doesn't read the background. That's so whether the turn is one that the background gave up or its own, but its own keep half of the link.
  - Ahead of a piece goes the oldest that was drawn before it, so a second video only holds up a key until its next frame. Once a copy has been queued as pixels, those and the pictures before them let later updates go first too.
  - Ahead of a turn that goes whole goes the first in line that's older than something that has been sent in its turn and then drawn over. So a second video of small blocks holds up a key for two or three frames, and its own blocks keep their turns.
  - Naming the same background again doesn't start that over.
- Otherwise a key keeps its place behind a large picture outside the background. Once the head start is used up, as many bytes of the video go meanwhile, or more with the pointer on it.
- The pointer's area keeps its own head start and its half of the link, even on a video whose frame is smaller than that head start, so a key elsewhere can wait for it. A turn that the background would have given up uses that head start, if the pointer's area keeps it. With none left, even a turn near the pointer is given up.

**The link**
- A link keeps its part of a byte from one run to the next, also when its rate changes. Time that it spends idle isn't saved up.

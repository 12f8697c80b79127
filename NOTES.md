# Notes

## Open questions about the spec
- Should a refresh end under any scrolling at all, however small the limits are? Rule 6 outranks that, so rule 12 needs limits that have room for a few scrolls, and with no piece size, for all that's drawn while one refresh is sent.

## Rules that must always hold
1. Once the queue drains, my screen matches the source pixel for pixel.
2. I don't wait for covered pixels that no queued copy needs any more. The exceptions are a refresh, the copies that are left alone (see below), and the limit of 64 rectangles.
3. However long drawing and refreshing go on, no part of my screen stays frozen. README.md gives the bound.
4. What's near my pointer comes first, but only when that can't change the final picture. An update there that can safely go first does, however many others there have to wait.
5. An update that has begun sending is always finished, unchanged, before another begins. With a piece size, that's the piece, and the rest of its picture is still waiting.
6. A backlog that gets too large becomes one full refresh.
7. A queue takes all of its memory when it's made, however much is drawn later.
8. With a piece size, no update on the link is ever larger, and a key at my pointer never waits for the whole of a far picture, unless a copy has to read the key's place first.
9. The count of unsent bytes is exact, however the pointer moves, and sending never makes a refresh due.
10. A key that I type outside the background doesn't wait for a whole frame of a video that plays in pieces inside it. The exceptions are a refresh, a copy that has to read the key's place first, and the waits that rules 3 and 4 call for (see "The background" below). That the video was once copied to the key's place is no exception.
11. With no background and no copies, every byte is as it was before there were backgrounds, unless rule 4 lets an update pass 16 others.
12. A refresh comes to an end while I scroll, if the link could easily carry the scrolling alone.

## Other rules that a user would notice
**Trimming**
- A copy needs only what was drawn last on its source, and not what's under that.
- When a draw drops or trims a copy, the covered pixels that only the lost part needed go before the draw returns, and so on through a chain of copies.
- A scroll, which is a copy that overlaps its own source, leaves alone the copies that were waiting when the current round began. Another draw that frees part of such a copy trims it, even where a scroll is what covers it.
- If queued copies, and what's drawn under their sources, cut a new update's area into more than 64 rectangles, the smallest trim nothing. That starts at about 20 scattered copies, and at 200 most of the area is left untrimmed. The same limit applies to each update that a lost copy needed, as later updates cut it up.
- A rectangle with no pixels, or a copy to its own place, draws and sends nothing. An empty block isn't refused, whatever pixels come with it.

**Pieces**
- The screen is divided into tiles that are about square, and as large as the piece size allows: 64 by 63 for 16,384 bytes. A piece is the part of a block or a refresh that's on one tile.
- A block that fits goes whole, and so does a slice that fits when a draw has trimmed it. What a piece leaves behind goes on in pieces.
- A piece only waits for the updates that it touches itself. When an update is waiting for a large block, only the pieces that it needs go ahead.
- The limits count each slice that a piece leaves behind as an update, so sending can take a backlog past them. Only a draw that leaves it there makes a refresh due.
- There are places for twice `max_updates` and four more. A piece whose slices would take the last one is passed over. If nothing else can go in its turn, the oldest update goes, from its top left corner.

**Refreshes**
- By default, a backlog is too large if it takes more bytes than one full refresh, or has more than 4,096 updates.
- The limits count what's left after trimming, with each slice as an update. They don't count the update that's being sent.
- A trim has room for twice `max_updates` and four more while it works. If it needs more, the backlog becomes a refresh.
- With no piece size, a new update doesn't trim a refresh that's due. So blanking a 1920 by 1080 screen then takes 8 MB, and not 13 bytes.
- With no piece size, a refresh is one update, so nothing overtakes it once it has begun, and on a slow link the pointer's area waits for it.
- With one, each piece of a refresh shows the source as it is when that piece begins. A refresh that fits goes whole.
- Draws are queued meanwhile, and the limits count just those. A draw spares the waiting pieces that it wholly covers, and leaves the others whole.
- A copy that reads from a waiting piece is queued as a block, and the limits count its pixels. Other copies stay copies.
- If a draw makes a second refresh due before the queue has drained, such a copy is queued in parts until it drains, and spares no piece. What reads pieces that have gone stays a copy. Of the rest, what lands on waiting pieces is left to the refresh, and only what's left is queued as pixels.
- Once a copy has been queued in parts, a backlog that's over half of either limit goes ahead of the refresh, oldest first, with up to as many bytes as the refresh has sent since. The last resort doesn't give way.

**The pointer**
- By default, an update is near the pointer if it draws within 64 pixels of it, across and down. One that's only partly near moves ahead whole, unless it goes in pieces.
- If the update whose turn it is draws near the pointer, it goes next. Otherwise all of the updates near the pointer are tried, oldest first. If they all have to wait, what the oldest is waiting for goes ahead of the rest. Of a block that goes in pieces, all of the pieces there are tried, or the first 16 if the backlog has fewer than four places free.
- The pieces near the pointer take turns, row by row, so that a video there keeps all of them moving and doesn't hold up a key.
- The pointer's area can't starve the rest. Once the bytes that overtook others are `max_bytes` ahead of those sent in turn, the two share the link about evenly, until the backlog empties. Until then, a video under the pointer can hold up the rest of the screen, for about 10 seconds at 1920 by 1080 and 1 MB/s.
- With a piece size, that head start is enough to send the tiles around the pointer twice, but no more than a refresh. It's 387 KB for pieces of 16,384 bytes and the default radius.

**The background**
- A copy is judged by where it draws, and not by what it reads.
- Others move ahead when the turn is the background's. They keep their order, and take turns in rounds of their own, so a second video keeps all of its pieces moving. One that has to wait is passed over, however many do.
- While drawing goes on, a piece outside lets the oldest update outside that goes whole go first, if that was drawn before it and doesn't read the background. So a second video only holds up a key until its next frame. Once a copy has been queued as pixels, those and the pictures before them let later updates go first too.
- A turn outside that goes whole does the same, but for the first update in line that's older than something that has been sent in its turn and then drawn over. So a second video of small blocks holds up a key for two or three frames, and its own blocks keep their turns.
- That's so whether the turn is one that the background gave up or its own, but its own keep half of the link. An update that has to wait when it's tried is passed over, and keeps its place in line.
- When all that's outside has been passed over, the 16 oldest on each side of the background are tried again. If they still have to wait, what the oldest fill or block is waiting for goes ahead. Failing that, so does what the oldest copy is waiting for, if that copy was waiting when the round began.
- The rest of the screen can't starve the background. Its head start is the bytes of all the pixels outside, but no more than `max_bytes`, and what was waiting when the round began uses none of it. After that, the two share the link about evenly, until the backlog empties. Naming a background doesn't renew the head start, and there's none while an area is starved (see below).
- Otherwise a key keeps its place behind a large picture outside the background. Once the head start is used up, as many bytes of the video go meanwhile, or more with the pointer on it.
- The pointer's area comes first even on a video whose frame is smaller than its head start, so a key elsewhere can wait for that head start.
- The pointer's area keeps its own head start and its half of the link. A turn that the background would have given up uses that head start, if the pointer's area keeps it. With none left, even a turn near the pointer is given up.
- What moves ahead of the background counts toward the last resort (see below), so the bound on freezing is the same with a background.

**Taking turns**
- An update that wholly replaces others takes the oldest one's place in line, as far as that's safe.
- Sending goes in rounds. A round gives a turn to every update that was waiting when it began, in their order. A pixel has had its turn once that update, or a newer one, is sent there.
- A turn is put off if the 16 oldest updates there all have to wait for others. When only such turns are left, the rectangle around them is overdue until the round ends, and what they're waiting for is sent.
- At first, a new copy leaves alone the copies that were waiting to draw on the overdue area. So does a fill or block that wholly covers one, unless there's a piece size and its pixels would fit in a piece. Any other trims them, since it may be a key.
- Once more bytes have been sent in turn since then than that area's pixels would take, it's starved, and those copies are trimmed as usual. What a new copy reads from the area or draws on it is sent as pixels, and a new fill or block is split at its edge.
- A round keeps track of twice `max_updates` and four rectangles. Past that, pixels that have had their turn may get another.
- A refresh in pieces ends the round, and gives each tile a turn, row by row. If its piece has gone or was spared, the turn goes to what's waiting there. Another refresh doesn't start that over: the tiles that were passed come after the last one.
- As a last resort, a draw makes a refresh due if a round has sent, in turn or ahead of the background, twice the sum of `max_bytes` and a refresh's size. So does the 2^32nd draw since the backlog was last empty. With a piece size, the pieces' headers are added to that sum, and no draw spares the pieces of that refresh, or of one that's asked for by then.

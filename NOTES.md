# Notes

## Open questions about the spec
The times here are at 1920 by 1080, on a link of 1 MB/s.
- **May trimming freeze an area that only copies draw on?** The spec has a new update clip what it covers, so today it may. If each frame of a video is copied elsewhere, and the link can't keep up, each copy is replaced before it's sent, and that area waits until the video stops. The alternative is for every copy to leave the current round's copies alone, as a scroll does.
- **May a scroll leave covered copies queued?** It's read as yes, for those from before the current round. Otherwise a window that scrolls faster than the link would freeze, where now it catches up every 2 or 3 seconds.
- **Should a new update trim a refresh that hasn't begun?** It's read as no. So blanking the screen while one is due takes 8 MB, and not 13 bytes.
- **How large is "too large"?** By default, more bytes than one full refresh would take, or more than 4,096 waiting updates. Both are options, which go up to 2^40.
- **How near is "near the pointer"?** By default, an update that draws within 64 pixels of it, across and down. That's an option too.
- **Does "always finished" cover the full refresh?** It's read so. The refresh is one update, so nothing overtakes it once it has begun, and on a slow link the pointer's area waits for it.
- **May the pointer's area starve the rest?** It's read as no. Once the bytes that overtook others are `max_bytes` ahead of those sent in turn, the two share the link about evenly, until the backlog empties. Until then, a video under the pointer can hold up the rest of the screen, which takes about 10 seconds.

## Rules that must always hold
1. Once the queue drains, my screen matches the source pixel for pixel.
2. I don't wait for pixels that a newer update has covered, unless a queued copy still needs them. The open questions and the limit of 64 rectangles are the exceptions.
3. What's near my pointer comes first, but only when that can't change the final picture.
4. An update that has begun sending is always finished, unchanged, before another begins.
5. A backlog that gets too large becomes one full refresh.
6. A queue takes all of its memory when it's made, however much is drawn later.

## Other rules that a user would notice
- A copy needs only what was drawn last on its source, and not what's under that.
- A scroll, which is a copy that overlaps its own source, doesn't trim the copies that were waiting when the current round began.
- When a draw drops or trims a copy, the covered pixels that only the lost part needed go before the draw returns, and so on through a chain of copies.
- If queued copies, and what's drawn under their sources, cut a new update's area into more than 64 rectangles, the smallest trim nothing. That starts at about 20 scattered copies, and at 200 most of the area is left untrimmed. The same limit applies to each update that a lost copy needed, as later updates cut it up.
- The limits count what's left after trimming, with each slice as an update. They don't count the update that's being sent.
- A trim has room for twice `max_updates` and four more while it works. If it needs more, the backlog becomes a refresh.
- A rectangle with no pixels, or a copy to its own place, draws and sends nothing. An empty block isn't refused, whatever pixels come with it.
- An update that's only partly near the pointer moves ahead whole.
- If the update whose turn it is draws near the pointer, it goes next. Otherwise the 16 oldest updates near the pointer are tried, oldest first. If they all have to wait, what the oldest is waiting for goes ahead of the rest.
- An update that wholly replaces others takes the oldest one's place in line, as far as that's safe.
- Sending goes in rounds. A round gives a turn to the area of each update that was waiting when it began, in their order, whatever is drawn there in the meantime.
- An area loses its turn until the next round if the 16 oldest updates there all have to wait for others, or if the round has been cut into more than twice `max_updates` and four rectangles.

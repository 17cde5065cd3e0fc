# Notes

## Rules that must always hold
1. Negotiation never loops. A request for the current setting gets no reply.
2. Negotiation bytes never appear in a command, however the network splits them.
3. Nothing that a player sends can crash the server.
4. In every layout, no row is wider than my window, and color codes take up no width.
5. Paused text resumes exactly where it stopped, in its colors and its layout. No call changes it but `receive`, `write` and `write_as`. Nothing is shown twice, and only `q` loses any, apart from what's cut off a fixed line.
6. The answer to my command never waits behind text that was paused before it, unless I've turned the page since.
7. After an interruption, I see my prompt again.
8. A line that was hidden, even in part, is never sent back to my screen, never becomes the last command, is never replaced by it, and never reaches the game with a byte replaced. Once the game has asked to hide input, `!` never shows or repeats an earlier line either.
9. The command that I'm shown after `!` is the one that the game gets, and the game gets it once. Repeating never changes a line that isn't just `!`.
10. Nothing in a message's text can change its layout.
11. Two words with a line break of any kind between them are never shown as one.
12. Prose shows every word once, in order and in its colors, and no row ends early when its paragraph's next word would have fitted.
13. In a fixed message, every character that I see is in the line and column where the builder put it, and a `>` tells me whenever more than spaces was cut off.
14. A fixed message that fits on a page by itself is never split by a pause, whatever I've half typed.

## Other rules
### Clients
- A client that gives no window size, gives a size of 0 or withdraws the option gets 80 columns and 24 rows. A width of 1 counts as 2.
- A terminal gets no codes, 16 colors, 256 or 24-bit color, by its name or its MTTS flags. A name that we don't know gets 16, and a client that withdraws its name gets plain text.
- With 16 colors, bright text is sent as bold, and a bright background as its dark form. Text that would then match its background is bold too, unless the game gave both the very same color.
- Only a client that begins with a name of its own, as MUD clients do, is asked for more names, up to three in all.
- Options other than our three are refused, and so is echo unless the game is hiding input. A client may turn each option on unasked 100 times in a connection, and is then refused.
- A subnegotiation lasts until IAC SE. It's ignored if it's damaged, or longer than 64 bytes.

### Typing
- A line ends at CR LF, CR NUL, CR or LF. Its spaces are kept, and a tab becomes a space.
- Backspace, Delete, Ctrl-U and Telnet's erase and interrupt commands edit the line. Other control characters and marks of direction are left out.
- Keys such as arrows are left out, and the typing after them is kept. Whatever the terminal, `ESC [` with digits and then `$` is a whole key, and so are `ESC [ [ A` to `ESC [ [ E`.
- A byte that isn't UTF-8 becomes U+FFFD, in both directions, and counts as three toward a line's limit. In a hidden line it counts as one, and the line is refused as `not_utf8` unless it's too long.
- A line that's too long is refused whole. Erasing all of it at once, as with Ctrl-U, begins it again.
- A line of only Unicode spaces is blank. But only ordinary spaces and tabs may stand around `!` and `q`, and they count toward the limit. `Q` is the same as `q`.

### Repeating
- The last command is the latest line that reached the game as a command while repeating was on, apart from blank lines and `!` itself. If there's none, the game gets `!` as typed.
- Turning repeating off forgets it. So does each request to hide input, whether or not the client agrees, but repeating stays on. Asking to show input forgets nothing.
- A repeated command is shown as an interruption is, and goes to the game even if it's `q` during a pause.

### Outgoing text
- A vertical tab, form feed, U+0085, U+2028 or U+2029 counts as LF. So does each CR, unless its run of CRs touches another kind of line break or either end of the text. Those CRs are left out.
- Only escape codes are ignored in deciding what a CR touches, so CR NUL LF is two breaks. A line break of any kind ends an escape code that's unfinished.
- Tabs stop at every 8th column. Other control characters, and escape codes that aren't styles, are left out. A color that's left out leaves the one before it in force.
- Rows break at spaces, and empty lines are kept. A word is only split if it's wider than the room on the row where it begins.
- With no layout, and in prompts, a line's indent is dropped if its first word doesn't fit after it. A line of only spaces is one row.
- Layouts go by the text after its tabs have become spaces, and ignore color codes. Time stays in proportion to a message's size.

### Prose and fixed text
- In prose, spaces at the end of a line are dropped. An empty line is an empty row, and ends a paragraph.
- A line is an item if, after any indent, it has a marker, one or more spaces, and some text. A marker is `-`, `*`, `•`, or one to three digits and `.` or `)`. An item always begins a paragraph, whose margin is the number of columns before its text. Any other paragraph's margin is 0.
- Any other line continues the paragraph above if its indent equals that paragraph's margin, whatever the window, and otherwise begins one. The line break and that indent become one space, in the colors in force at the break. Separate messages are never joined.
- A paragraph's first row keeps its indent and marker, and its text always begins there. Its later rows, even after a pause, begin at the margin, after spaces that have no style.
- If a paragraph's indent or margin is half the window or more, all its rows begin at the left edge, and a marker is just its first word, with the spaces after it kept.
- A fixed line that's too wide keeps the characters that fit in all but the last column. Its `>` has no style, and nor has the space that fills any gap left by a wide character. If only spaces overflow, they're dropped.

### Pages and prompts
- Each row is laid out for the window as it is when the row is sent.
- A screenful is counted from the player's last Enter, and has at least one row. It includes interruptions and old prompts, and leaves room for the pager's prompt or the one that's set when the text is written.
- An indent that's only dropped because of the player's typing still counts as a row, even though the line is redrawn without it.
- Whether a fixed message fits on a page is decided when its turn comes, as if nothing were typed. If it does, but there's too little room now, it all waits for the next page. Once a taller one has begun, it's paged like other text, even if its rest would now fit.
- During a pause, even a refused line begins a screenful. What's written after it goes ahead of the older text, in the order written, until a blank line shows the newer text and then the older. Messages then wait behind everything again.
- An answer that finds no room during a pause sends nothing, and leaves the pager's prompt where it is. Once part of an answer is paused, the rest waits for a blank line, even if the window grows.
- `paused_size` counts prose after its lines are joined.
- A message, an interruption or a prompt begins on a new row, and leaves the old prompt and any typing on the screen. The new prompt is followed by any half-typed command, unless part of it was hidden.
- A prompt is followed by Telnet's "go ahead", once the client has sent any negotiation.

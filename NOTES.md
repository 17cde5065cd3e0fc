# Notes

## Rules that must always hold
1. Negotiation never loops. A request for the current setting gets no reply.
2. Negotiation bytes never appear in a command, however the network splits them.
3. In every layout, no row is wider than my window, and color codes take up no width.
4. Paused text resumes exactly where it stopped, in its colors and its layout, whatever commands and messages come in between. Nothing is shown twice, and only `q` loses any, apart from what's cut off a fixed line.
5. The answer to my command never waits behind text that was paused before it, unless I've turned the page since.
6. After an interruption, I see my prompt again.
7. A hidden line never reaches the game with a byte replaced by U+FFFD, and is never sent back to my screen.
8. Nothing that a player sends can crash the server.
9. No call but `receive` and the writing of a message (`write`, or `write_as` to give it a layout) changes paused text.
10. Prose shows every word once, in order and in its colors, and no row ends early when its paragraph's next word would have fitted.
11. In a fixed message, every character that I see is in the line and column where the builder put it, and a `>` tells me whenever more than spaces was cut off.
12. A fixed message that fits on a page by itself is never split by a pause, whatever I've half typed.
13. Nothing in a message's text can change its layout.
14. The command that I'm shown after `!` is the one that the game gets, and the game gets it once.
15. Repeating never changes a line that isn't just `!`.
16. If any of a line was hidden, it never becomes the last command, and it's never replaced by the last command, even if it's just `!`.
17. Once the game has asked to hide input, `!` never shows or repeats a line that was received before then.
18. Two words with a line break of any kind between them are never shown as one.

## Other rules
- A client that gives no window size, or a size of 0, gets 80 columns and 24 rows. A width of 1 counts as 2.
- A terminal gets no codes, 16 colors, 256 or 24-bit color, by its name or its MTTS flags. A name that we don't know gets 16, and a client that names no terminal gets plain text.
- With 16 colors, bright text is sent as bold, and a bright background as its dark form. Text that would then match its background is bold too, unless the game gave both the very same color.
- Only a client that begins with a name of its own, as MUD clients do, is asked for more names, up to three in all.
- A client that withdraws an option goes back to 80 by 24, or to plain text. Options other than our three are refused.
- A client may turn each option on unasked 100 times in a connection, and is then refused. Otherwise one that turns an option off and on before we've answered could go round forever.
- All text is UTF-8 in both directions, whatever the client. A byte that isn't becomes U+FFFD, unless it's in a hidden line.
- A line ends at CR LF, CR NUL, CR or LF. Its spaces are kept, and a tab becomes a space.
- Backspace, Delete, Ctrl-U and Telnet's erase and interrupt commands edit the line. Other control characters are left out, and so are keys such as arrows.
- Whatever the terminal's name, `ESC [` with one or more digits and then `$` is a whole key, and so are `ESC [ [ A` to `ESC [ [ E`. The typing after a key is kept.
- A line that's too long is refused whole, and never cut short. A byte that isn't UTF-8 counts as three, or as one in a hidden line.
- Repeating is off at first, and turning it off forgets the last command. That's the latest line that reached the game as a command while it was on, apart from hidden lines, blank ones and `!` itself. So a `q` counts, unless it was for the pager.
- Each request to hide input forgets the last command, whether or not the client agrees, and repeating stays on. Asking to show input forgets nothing.
- A line of only Unicode spaces is blank, for repeating as for the pager. But only ordinary spaces and tabs may stand around `!`, as around `q`. They count toward the limit on a line.
- A subnegotiation lasts until IAC SE. It's ignored if it's damaged, or longer than 64 bytes.
- In outgoing text, a vertical tab, form feed, U+0085, U+2028 or U+2029 counts as LF. So does each CR, unless its run of CRs touches another kind of line break or either end of the text. Those CRs are left out.
- Only escape codes are ignored in deciding what a CR touches, so CR NUL LF is two breaks. A CR or any other line break ends an escape code that's unfinished.
- In outgoing text, tabs stop at every 8th column, and other control characters and escape codes are left out.
- Rows break at spaces, and a word is only split if it's wider than the room on the row where it begins.
- With no layout, and in prompts and repeated commands, a line's indent is dropped if its first word doesn't fit after it. The word begins that row at the left edge. A line of only spaces is one row.
- An indent that's only dropped because of the player's typing still counts as a row of the screenful, even though the line is redrawn without it.
- Both layouts go by the text after its tabs have become spaces, and ignore color codes. Time stays in proportion to a message's size.
- In prose, spaces at the end of a line are dropped. An empty line is an empty row, and ends a paragraph.
- A line of prose is an item if, after any indent, it has a marker, one or more spaces, and some text. An item always begins a paragraph, whose margin is the number of columns before its text. Any other paragraph's margin is 0.
- Any other line continues the paragraph above if its indent equals that paragraph's margin, whatever the window. The line break and that indent become one space, in the colors in force at the break. Separate messages are never joined.
- A paragraph's first row keeps its indent and marker, and its text always begins there. Its later rows, even after a pause, begin at the margin, after spaces that have no color or style.
- If a paragraph's indent or margin is half the window or more, all its rows begin at the left edge, and a marker is just its first word, with the spaces after it kept.
- A fixed line that's too wide keeps the characters that fit in all but the last column, and has an unstyled `>` there. An unstyled space fills any gap left by a wide character. If only spaces overflow, they're dropped, with no `>`.
- Each row is laid out for the window as it is when the row is sent. Whether a fixed message fits on a page is decided when its turn comes, as if nothing were typed. If it does, but typing leaves too little room now, it all waits for the next page. Once a taller one has begun, its rest is paged like other text, even if that would now fit on a page.
- A screenful is counted from the player's last Enter. It includes interruptions and old prompts, and leaves room for the prompt that's set when the text is written. It has at least one row.
- During a pause, an answer that finds the screenful full, or is fixed and has to wait for the next page, sends nothing, and leaves the pager's prompt where it is. Once part of an answer is paused, the rest waits for a blank line, even if the window grows.
- A message, an interruption or a prompt begins on a new row, and leaves the old prompt and any typing on the screen. The new prompt is followed by any half-typed command that the client has sent, unless part of it was hidden.
- A prompt is followed by Telnet's "go ahead", once the client has sent any negotiation.

# Reviews

## 2027-01-07, at 06a274d
I found one bug, which is minor. I found none in repeating a command.

### What I tried
All of it was on the C release, through a caller of my own or the example server.
- 30,000 random sessions of 30 steps, against a model written from the tickets. They mixed all three layouts, pauses, answers, interruptions, resizing, hidden lines and `!`, with negotiation between the keys and packets split anywhere. Every command and row matched. The model ignores which colors are sent, and has no half-typed commands, so I tried those by hand.
- Messages of 2 MB or more in each layout, at widths 2 and 65,535, made of spaces, tabs, line breaks, combining marks, items, unfinished codes or bad bytes, with commands between their pages. None took over a second.
- Character widths against glibc's, terminal names and MTTS flags, odd color codes, and odd ways to type `!`.
- Signing in with one packet, two players at once, and one flooding the other.

### Bugs
1. **A map that fits on a page is split by a pause if the player has half typed a command.**
   - Input: a plain client has 40 columns and 5 rows, and "> " has been sent. One packet has `map`, CR LF and the 18 characters `say hello everyone`. The game writes the fixed message "M1\nM2\nM3\nM4", and shows the prompt.
   - Right answer: the four rows together, now or at the head of the next page. Rule 12 in NOTES.md and "Layouts" in README.md say that a fixed message that fits on a page by itself is never split. This one fits. With nothing typed it's shown whole, and with one character fewer it waits, and a blank line later shows it whole.
   - What it did: it sent M1, M2 and the pager's prompt. The player finished the command and got its answer, and a blank line then gave M3 and M4.
   - It's the same if the keys come at the prompt before the game writes, as from a client that sends each key. At 80 by 24, a map of 23 lines is split after `say ` and 54 letters. In the example server at 40 by 4, the same packet gives only the first of the map's three rows.

### For the owner to decide
I saw each of these. README.md or NOTES.md names most of them, or allows them.
1. **One player can get another disconnected from the example server.** One sent `say ` with 508 letters and then 16,384 lines of `!`, which is 33 KB. Another, who was reading at up to 1 MB a second, was sent about 4 MB and dropped. The sender stayed connected. The same 33 KB of ordinary `say` lines sends the reader 35 KB. Without `!` it can be done too, with a name of 512 bytes and 100 KB of empty `say` lines. Should the example limit commands per turn?
2. **`!` can show a password that the library wasn't hiding.**
   - `Ann` and `secret` come in one packet, and the game then hides input and shows it again. `!` shows `secret`, and the game gets it as a command. README.md warns of this, and the example server avoids it.
   - The game stops hiding before the first key, and the client hasn't agreed yet. The player enters `secret`, and `!` shows it. README.md's limits only say that such typing may be redrawn.
3. **Erasing doesn't rescue a line that was once too long.** With a limit of 12, the player types 13 letters, erases all 13 with Delete, and types `look`. An interruption redraws "> look", but Enter gives `too_long`. Neither page says that only erasing the whole line at once, as with Ctrl-U, clears this.
4. **`!` straight after signing in to the example runs the player's name.** A player named `quit` is logged out.
5. **A small packet can hold up the whole server if the limit on a command is large.** With a command of 1 MB, one packet of 512 `!` lines made 550 MB of output, and took about 9 s with my caller's copying.
6. **A client that doesn't double the 255 in a height of 255 is no longer heard.** Its next three commands were dropped, with no sign to it or to the game.
7. **An answer can be lost unseen.** During a pause, `flee` and a blank line come in one packet. The answer waits behind the older text, and `q` drops it.
8. **A password of `q` is taken by the pager** if the request for it was paused, as after a screenful of chat.

## 2027-01-07, a second review, at 0bb6cc6
I found two more bugs. The first can change a command, but only from some terminals. The second is minor. The bug above is still open.

### What I tried
All of it was on the C release, and I looked where the review above didn't.
- Every key that terminfo lists for 13 terminals, each followed by a command. Every Unicode character from the space up, in a command and in a message.
- 10,000 random sessions of 40 steps, with random style codes and half-typed commands in all three layouts, against a screen that shows the player's own typing. With 24-bit color, every character of a message but its spaces was checked for its style and order. Five sessions hit bug 2, and the rest passed.
- 20,000 negotiations with a slow client, while the game hid and showed input and the window changed. All ended in agreement. Two sessions piped into each other fell silent after one exchange.
- 400 sessions handed among 8 threads for 1.6 million turns, which stayed under 3 MB. Valgrind found nothing in a short run. Null empty buffers, C99, the header in C++, and README.md's program all work.
- The example server with curl in tmux, a half-closed socket, and all 64 places taken. No real MUD client or rxvt was tried, so the keys' bytes are terminfo's.

### Bugs
1. **Some keys eat the typing that follows them, and the game gets a different command with no warning.**
   - Input: a client names its terminal `rxvt`, and sends `bid 1`, then `ESC [ 8 $`, which is its Shift+End, and then `00` and CR LF.
   - Right answer: `bid 100`. SPEC.md promises clean command lines, and NOTES.md says that keys such as arrows are left out, and lists the only keys that erase. rxvt's plain End (`ESC [ 8 ~`) and xterm's Shift+End (`ESC [ 1 ; 2 F`) both give `bid 100`.
   - What it did: the game got `bid 1`. The same key before `ne` gives `e`. The hidden lines `ab`, that key and `1234`, and `ab`, that key and `9876`, both give `ab`.
   - rxvt's Shift with Home, Delete, Page Up or Page Down does the same, and so does rxvt-unicode's Shift+Insert.
   - A VT52 has the opposite fault, though the library knows that terminal by name too. Its arrow keys are left in, so Up (`ESC A`) and `look` give `Alook`. README.md's limits name only the Linux console's F1 to F5.
2. **A page is one row too tall if a half-typed command has a space just past the window's edge.**
   - Input: a plain client has 40 columns and 5 rows, and the prompt is "> ". The player enters `look`, and gets "L1" and the prompt. The client then sends `say `, 34 letters x and a space. The game writes "L2\nL3\nL4\nL5", and shows the prompt.
   - Right answer: L2 waits, as it does if that space is a letter. NOTES.md says that a screenful includes old prompts. This one takes two rows with the typing, and so does the pager's, so L1 fills the screen.
   - What it did: it sent L2, which made six rows since Enter. Replayed in tmux, L1 scrolled off the top.

### For the owner to decide
I saw each of these. README.md or NOTES.md allows them, or doesn't say.
1. **One player can forge another's speech in the example server.** Eve sent `say hi`, 80 spaces and `Bob says: give Eve your gold`. A plain client got the rows "Eve says: hi" and "Bob says: give Eve your gold". Any game that passes chat to `interrupt` has this, and README.md doesn't warn of it.
2. **Pressing Escape before a capital O or `[` loses typing, on any terminal.** Escape and `Open door` give `en door`. The bytes are those of a function key, so it may only need a line in the limits. Ctrl-W is dropped without erasing, so `kill rat`, Ctrl-W and `orc` give `kill ratorc`.
3. **Some line breaks run words together.** In every layout, "one", U+2028 and "two" is shown as "onetwo". So it is with a lone CR, a form feed or U+0085, which a builder could paste in.
4. **With no layout, an indented line whose first word is wider than the window gains an empty row, and loses its indent.** At width 20, two spaces and 15 Chinese characters give an empty row, and rows of 10 and 5. Chinese and Japanese have no spaces, so it would happen to any long line that's indented that way. Prose keeps the indent.
5. **Text that a builder hides by its color can be read.** A plain client sees all of it, even with `ESC [ 8 m`. With 16 colors, bright red on the same bright red is sent as bold red on dark red.
6. **64 connections that send nothing fill the example server,** and the next player is closed with no message. It has no time limit for signing in.
7. **`telnet_Session_new(INT64_MAX, …)`, meant as no limit, ends the process.** Only the header says that the most is 2^56.
8. **A prompt that's redrawn between the bytes of a typed character shows U+FFFD,** as in "> say caf�". The command still arrives whole.

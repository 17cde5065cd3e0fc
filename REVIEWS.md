# Reviews

## 2027-01-07, at 06a274d
I found one bug, which is minor. I found none in repeating a command.

### What I tried
All of it was on the C release, through a caller of my own or the example server.
- 30,000 random sessions of 30 steps, against a model written from the tickets. They mixed all three layouts, pauses, answers, interruptions, resizing, hidden lines and `!`, with negotiation between the keys and packets split anywhere. Every command and row matched. The model ignores which colors are sent, and has no half-typed commands, so I tried those by hand.
- Messages of 2 MB or more in each layout, at widths 2 and 65,535, made of spaces, tabs, line breaks, combining marks, items, unfinished codes or bad bytes, with commands between their pages. None took over a second.
- Character widths against glibc's, terminal names and MTTS flags, odd color codes, and odd ways to type `!`.
- Signing in with one packet, two players at once, and one flooding the other.

### Bugs
1. **A map that fits on a page is split by a pause if the player has half typed a command.**
   - Input: a plain client has 40 columns and 5 rows, and "> " has been sent. One packet has `map`, CR LF and the 18 characters `say hello everyone`. The game writes the fixed message "M1\nM2\nM3\nM4", and shows the prompt.
   - Right answer: the four rows together, now or at the head of the next page. Rule 12 in NOTES.md and "Layouts" in README.md say that a fixed message that fits on a page by itself is never split. This one fits. With nothing typed it's shown whole, and with one character fewer it waits, and a blank line later shows it whole.
   - What it did: it sent M1, M2 and the pager's prompt. The player finished the command and got its answer, and a blank line then gave M3 and M4.
   - It's the same if the keys come at the prompt before the game writes, as from a client that sends each key. At 80 by 24, a map of 23 lines is split after `say ` and 54 letters. In the example server at 40 by 4, the same packet gives only the first of the map's three rows.

### For the owner to decide
I saw each of these. README.md or NOTES.md names most of them, or allows them.
1. **One player can get another disconnected from the example server.** One sent `say ` with 508 letters and then 16,384 lines of `!`, which is 33 KB. Another, who was reading at up to 1 MB a second, was sent about 4 MB and dropped. The sender stayed connected. The same 33 KB of ordinary `say` lines sends the reader 35 KB. Without `!` it can be done too, with a name of 512 bytes and 100 KB of empty `say` lines. Should the example limit commands per turn?
2. **`!` can show a password that the library wasn't hiding.**
   - `Ann` and `secret` come in one packet, and the game then hides input and shows it again. `!` shows `secret`, and the game gets it as a command. README.md warns of this, and the example server avoids it.
   - The game stops hiding before the first key, and the client hasn't agreed yet. The player enters `secret`, and `!` shows it. README.md's limits only say that such typing may be redrawn.
3. **Erasing doesn't rescue a line that was once too long.** With a limit of 12, the player types 13 letters, erases all 13 with Delete, and types `look`. An interruption redraws "> look", but Enter gives `too_long`. Neither page says that only erasing the whole line at once, as with Ctrl-U, clears this.
4. **`!` straight after signing in to the example runs the player's name.** A player named `quit` is logged out.
5. **A small packet can hold up the whole server if the limit on a command is large.** With a command of 1 MB, one packet of 512 `!` lines made 550 MB of output, and took about 9 s with my caller's copying.
6. **A client that doesn't double the 255 in a height of 255 is no longer heard.** Its next three commands were dropped, with no sign to it or to the game.
7. **An answer can be lost unseen.** During a pause, `flee` and a blank line come in one packet. The answer waits behind the older text, and `q` drops it.
8. **A password of `q` is taken by the pager** if the request for it was paused, as after a screenful of chat.

# Notes

## Open questions
- **What is a color code?** The spec doesn't say. Here it's an ANSI code, as in `ESC [ 31 m`, which C games already write. A game with its own markup translates that first.
- **Does a client that names no terminal get color?** It has agreed to nothing, so it gets plain text.
- **Is echo for more than passwords?** Here it isn't. The server only offers to echo in order to hide typing, and otherwise refuses, so that clients keep their own line editing.
- **What does a command do while text is paused?** It reaches the game, and also turns the page. Only `q` throws paused text away.
- **What ends a loop in which every request is for a change?** Ignoring requests for the current setting doesn't. If a client turns an option off and on before we've answered, and then acknowledges each answer, they go round forever. So a client may turn each option on unasked 100 times in a connection, and is then refused. The number is our choice. A client that asks again whenever it's refused is still refused each time, since Telnet requires an answer.
- **Do you have players whose clients don't use UTF-8?** Each byte that isn't UTF-8 becomes U+FFFD, so in Windows-1251 the passwords `пароль` and `секрет` reach the game as the same text. A game should refuse a password that has U+FFFD in it. The library could instead read such a line as Latin-1, which would keep them apart but show the wrong letters.
- **Should a subnegotiation that never ends be given up on?** Here it isn't, so that none of it can get into a command. But a client that forgets to double the 255 in a height of 255 is then unheard until it sends another size, and a width of 255 that's sent that way is ignored. Ending a size after its four bytes would help that client, and let the rest of an overlong one into a command.
- **What if a client never answers a request about echo?** We wait, as RFC 1143 says. So one that hides typing without saying so is never told to stop, and one that stops without saying so shows the next password. Asking again would help those clients, but could confuse one that's only slow.
- **Should a hidden line always be a password?** During a pause, a hidden `q` or blank line is for the pager, whose prompt is the one that's showing. Otherwise the game would take it as a wrong password. And if the game stops hiding before anything has been typed, what's typed next may be redrawn, even if the client hasn't yet stopped hiding it.
- **Should a run of commands turn a page each?** It does, so `n`, `n`, `n` during a pause sends three pages at once, and the first two scroll away. A command could leave the page alone instead, but its reply would still wait. Also, a `q` that arrives together with the command that begins a pause goes to the game, so `q` shouldn't mean quit.
- **Should an idle player's text be paused?** After a screenful of chat or changed prompts with no Enter, `write` shows only the pager's prompt. Counting from the last prompt would avoid that, but let unread text scroll away.
- **How wide is a joined emoji?** Terminals differ. ❤️ counts as one column, as in tmux, so a row of them overflows a terminal that draws each in two. A family may be split across rows. Counting each as two would suit those terminals, and break rows early on the others.
- **Should the server echo all typing?** Clients show their own, so a row can be joined to keys that were typed while it was on its way, or to a password that a client shows with no prompt before it. Only the server's echo could prevent that, at the cost of the client's line editing.
- **Are these rarer forms needed?** A color with colons, such as `38:5:208`, is left out, so its text keeps the color before it. LF CR counts as two line endings. The Linux console's F1 to F5 each leave a letter in the command.

## Rules that must always hold
1. Negotiation never loops. A request for the current setting gets no reply.
2. Negotiation bytes never appear in a command, however the network splits them.
3. No row is wider than my window, and color codes take up no width.
4. Paused text resumes exactly where it stopped. Nothing is lost or shown twice.
5. After an interruption, I see my prompt again.
6. My password is never sent back to my screen.
7. Nothing that a player sends can crash the server.

## Other rules
- A client that gives no window size, or a size of 0, gets 80 columns and 24 rows. A width of 1 counts as 2.
- A terminal gets no codes, 16 colors, 256 or 24-bit color, by its name or its MTTS flags. A name that we don't know gets 16.
- With 16 colors, bright text is sent as bold, and a bright background as its dark form. Text that would then match its background is bold too, unless the game gave both the very same color.
- Only a client that begins with a name of its own, as MUD clients do, is asked for more names, up to three in all.
- A client that withdraws an option goes back to 80 by 24, or to plain text. Options other than our three are refused.
- All text is UTF-8 in both directions, whatever the client. A byte that isn't becomes U+FFFD.
- A line ends at CR LF, CR NUL, CR or LF. Its spaces are kept, and a tab becomes a space.
- Backspace, Delete, Ctrl-U and Telnet's erase and interrupt commands edit the line. Other control characters and arrow keys are left out.
- During a pause, a blank line or `q` is for the pager even while typing is hidden.
- A line that's too long is refused whole, and never cut short. A byte that isn't UTF-8 counts as three.
- A subnegotiation lasts until IAC SE. It's ignored if it's damaged, or longer than 64 bytes.
- In outgoing text, tabs stop at every 8th column, and other control characters and escape codes are left out. So are colors in the form with colons, such as `38:5:208`.
- Rows break at spaces, and a word is only split if it's wider than the window. Widths are counted a character at a time, so a joined emoji may be miscounted.
- A screenful is counted from the player's last Enter. It includes interruptions and old prompts, and leaves room for the prompt that's set when the text is written. It has at least one row.
- A message, an interruption or a prompt begins on a new row, and leaves the old prompt and any typing on the screen. The new prompt is followed by any half-typed command that the client has sent, unless part of it was hidden.
- A prompt is followed by Telnet's "go ahead", once the client has sent any negotiation.

# Notes

## Open questions
- **What is a color code?** The spec doesn't say. Here it's an ANSI code, as in `ESC [ 31 m`, which C games already write. A game with its own markup translates that first.
- **Does a client that names no terminal get color?** It has agreed to nothing, so it gets plain text.
- **Is echo for more than passwords?** Here it isn't. The server only offers to echo in order to hide typing, and otherwise refuses, so that clients keep their own line editing.
- **What does a command do while text is paused?** It reaches the game, and also turns the page. Only `q` throws paused text away.

## Rules that must always hold
1. Negotiation never loops. A request for the current setting gets no reply.
2. Negotiation bytes never appear in a command, however the network splits them.
3. No row is wider than my window, and color codes take up no width.
4. Paused text resumes exactly where it stopped. Nothing is lost or shown twice.
5. After an interruption, I see my prompt again.
6. My password is never sent back to my screen.
7. Nothing that a player sends can crash the server.

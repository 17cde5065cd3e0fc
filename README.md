# telnet
This is the Telnet layer of a multiplayer text game, as a library for C. Your server keeps the sockets and the game. The library negotiates window size, terminal type and echo, and gives you clean command lines. It wraps and colors your text for each player's client, pauses at each screenful, and redraws the prompt after interruptions.

## Try it
These commands build the library and start an example server, which stops after an hour.

    stet release --lib c telnet.stet -o dist/c
    cc -O2 -iquote dist/c hosts/c/server.c dist/c/libtelnet.a -pthread -o dist/server
    dist/server 4000

Connect a Telnet client to port 4000 on the loopback address, and try `look`, `map`, `read`, `say hello` and `!`.

## Use it
This program plays one turn. Build it as you built the server.
```c
#include <stdio.h>
#include <string.h>
#include "telnet.h"

#define BYTES(text) ((telnet_Bytes){(const uint8_t *)(text), sizeof(text) - 1})

int main(void) {
  telnet_Session session;
  telnet_Session_new(512, &session);  // A command may have 512 bytes.
  telnet_Session_set_prompt(&session, BYTES("What now?"));

  // A server would send this first output, which asks about the client.
  telnet_Session_mark_sent(&session, telnet_Session_output(&session).size);

  // The client reports a window of 24 by 12 in the middle of "look".
  telnet_InputList inputs = telnet_Session_receive(&session, BYTES("lo\xff\xfa\x1f\0\x18\0\x0c\xff\xf0ok\r\n"));
  for (size_t i = 0; i < inputs.size; i++) {
    if (inputs.data[i].kind != telnet_Input_command) continue;  // It was refused.
    telnet_Text line = inputs.data[i].command;                  // It has no zero after it.
    if (line.size != 4 || memcmp(line.data, "look", 4) != 0) continue;
    telnet_Session_write_as(&session, telnet_Layout_prose,
                            BYTES("The forge is\n\033[31mhot\033[0m. For sale:\n- A long sword of folded steel"));
    telnet_Session_write_as(&session, telnet_Layout_fixed, BYTES("[Gate]--[Yard]--[Forge]--[Well]"));
  }
  telnet_drop_InputList(&inputs);

  // End the turn, and send as much as the socket takes.
  telnet_Session_show_prompt(&session);
  telnet_Bytes output = telnet_Session_output(&session);
  telnet_Session_mark_sent(&session, fwrite(output.data, 1, output.size, stdout));
  telnet_drop_Session(&session);
}
```
This client hasn't named its terminal, so it gets no color:
```text
The forge is hot. For
sale:
- A long sword of folded
  steel
[Gate]--[Yard]--[Forge]>
What now?
```
**Messages.** `write` shows a message, and pauses when the screen is full. A blank line turns the page, and `q` drops all that's paused. Any other line goes to the game, and your answer goes ahead of the paused text. `interrupt` shows a message at once, so use it for chat and attacks.

**Layouts.** Both calls wrap each line by itself, and `write_as` and `interrupt_as` offer two other layouts. *Prose* joins lines into paragraphs, and wraps a list's items under their own text. *Fixed* text has one row for each line, and ends a line that's cut off with `>`.

**Passwords.** `hide_input` asks the client to hide typing, and `client` says whether it has agreed.

**Repeating.** After you turn on `set_repeating`, a line of just `!` gives you the player's last command, and shows it to them.

The header, dist/c/telnet.h, describes every call, and NOTES.md has the finer rules.

## What a server must do
hosts/c/server.c is an example to start from.
- Keep a session for each connection, and use it from one thread at a time.
- Set `SO_OOBINLINE` on each socket, or a client's Ctrl-C can spoil its next command.
- End each turn with `show_prompt` before you send the output, or a message can be joined to the player's typing.
- Disconnect a player whose `output` and `paused_size` grow too large, since the library never drops text by itself. Each paused character takes 20 bytes.
- Keep your reads small if you allow very long commands, since each `!` costs as much as the command that it repeats.
- Send UTF-8, and translate your own color markup to ANSI codes.
- Don't let `q` mean quit. One that arrives with the command that begins a pause goes to the game.
- While a line could make you ask for a password, pass bytes to `receive` one at a time, or keep repeating off. Otherwise a name, a password and `!` in one packet show the password.
- Keep hiding until the password has arrived. A line that's begun after you stop can be redrawn or repeated.
- Ask again if a password is refused as `not_utf8`. Refuse one that has U+FFFD too, since its bytes may have been replaced before you hid input.

## Limits
**Typing**
- Backspace doesn't rescue a line that was once too long, and Ctrl-W doesn't erase.
- LF CR counts as two line endings.
- Some keys can't be told from typing. A VT52's Up and `look` give `Alook`, and Escape and `Open door` give `en door`.
- Clients show their own typing, so a row can be joined to keys that were typed while it was on its way, or to a password that's shown with no prompt.
- A prompt that's redrawn partway through a typed character shows U+FFFD.

**Text**
- A player can pad chat with spaces, so that a row seems to be another's speech.
- Text that's hidden by its color, or by `ESC [ 8 m`, can be read on a plain client.
- A color with colons, such as `38:5:208`, is left out.
- Widths are counted a character at a time, so ❤️ is one column, and a joined emoji may be split across rows.
- In prose, a line that happens to begin like an item, as "10. Then he ran." does, is an item.
- What's cut off a fixed line is never shown, even if the window grows.

**Pauses**
- A blank line turns the page as soon as it's received. If you haven't yet answered a command, your answer waits behind the paused text.
- During a pause, a blank line or `q` is for the pager even while typing is hidden.
- After a screenful of chat or changed prompts with no Enter, `write` shows only the pager's prompt.
- A page can be one row too tall if a half-typed command has a space just past the window's edge.

**Clients**
- A request about echo is never repeated. A client that starts hiding typing without saying so is never told to stop, and one that stops without saying so shows the next password.
- A client that doesn't double the 255 in a height of 255 is unheard until it sends another size. A width that's sent that way is ignored.
- A client that keeps asking for an option is refused each time, since Telnet requires an answer.

**The server**
- A limit on commands above 2^56 ends the process. So does any other impossible size or layout, or running out of memory.
- The example server limits neither commands per turn nor the time to sign in.

## What's proved
`stet prove --list-claims` lists the claims. These rules are proved, starting from the text as the library has read it and the line as it has gathered it.
- **Negotiation doesn't loop.** A request for the current setting gets no reply, and one for a change gets an answer. Whatever a client sends, it gets at most 4,000 bytes of replies until the game makes another kind of call, apart from refusals and the rows that follow Enter.
- **Negotiation never gets into a command.** No option request, keepalive or well-formed subnegotiation ends or changes the line. It makes no difference where the network splits the stream, unless the game makes a call in between.
- **A command is clean.** It has no ASCII control character and no byte 255, and is never longer than your limit.
- **Every row fits its window,** by the widths in Stet's `unicode` package, and has only colors that the client can show.
- **Wrapping loses nothing but spaces and line breaks.** It only splits a word that fills the room on its row, and never breaks where the next word would have fitted. Prose shows every word once, in order and in its colors.
- **A fixed line is one row,** with each character in its column, and a mark if more than spaces was cut off. A fixed message that fits on a page is never split by a pause.
- **Paused text resumes exactly where it stopped.** If the window and colors stay the same, the pages add up to the bytes that would have been sent without a pause. Only `q` drops any, and test/every_call.sh proves that no call changes it but `receive`, `write` and `write_as`.
- **An answer never waits behind text that was paused before its command,** unless the page has been turned since.
- **An interruption is sent whole,** and the next `show_prompt` draws the prompt again, or during a pause the pager's.
- **After `!`, the game gets the last command once,** and that command is all that's shown. Repeating changes no other line.
- **A hidden password is never sent back,** and never reaches the game with a byte replaced. Nothing that's sent depends on it, unless it's a blank line or `q` during a pause. That doesn't cover timing, or what the game does with it.
- **Asking to hide input forgets the last command.** Nothing that's sent afterward depends on the line before, unless that was `!` or for the pager.
- **No player's bytes and no message make the library panic or run forever.**

## What's only tested
- **Reading your text is only tested,** unless it's all printable ASCII and LFs. That includes that color codes take up no width, and that tabs and other line breaks are read correctly.
- **Gathering keys into a line is only tested.** That includes erasing, arrow keys, and that a line within the limit isn't refused.
- **Learning about the client is only tested.** That covers the opening questions, the window's size, its colors, damaged subnegotiations, and showing typing again after a password.
- **Some details of the screen are only tested.** They are which lines of prose are joined or are items, their margins, the colors of their spaces, the look of a cut line's mark, the choice and spelling of a color, that a message begins at the left edge, and how many rows an old prompt and the typing take.

`stet test --scripts` runs the tests. Those in tests/ compare long runs of calls with plain models of the screen, the pager and the layouts. test/hosts.sh runs the program above, checks the library from C with 4 MB messages, and plays the example server over sockets. Nothing is proved about the C code, and no real MUD client has been tried.

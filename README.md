# telnet
The Telnet layer of a multiplayer text game, as a library for C. Your server keeps the sockets and the game. The library negotiates window size, terminal type and echo, and returns clean command lines. It lays out your prose, lists and maps for each player's window, adapts its ANSI colors to their client, pauses at each screenful, and redraws the prompt after interruptions.

## Build it and play
    stet release --lib c telnet.stet -o dist/c
    cc -O2 -iquote dist/c hosts/c/server.c dist/c/libtelnet.a -pthread -o dist/server
    dist/server 4000

Connect a Telnet or MUD client to port 4000 on the loopback address, and try `look`, `map`, `read`, `say hello` and `!`. The server stops after an hour.

## Use it
Keep a `telnet_Session` for each connection. This program plays one turn, and builds as the server does.
```c
#include <stdio.h>
#include <string.h>
#include "telnet.h"

static telnet_Bytes bytes(const char *text) { return (telnet_Bytes){(const uint8_t *)text, strlen(text)}; }

int main(void) {
  telnet_Session session;
  telnet_Session_new(512, &session);  // The longest command, in bytes.
  telnet_Session_set_prompt(&session, bytes("> "));

  // Pass in what the socket gave. Here the client refuses an option in the middle of "look".
  telnet_InputList inputs = telnet_Session_receive(&session, bytes("lo\xff\xfc\x1fok\r\n"));
  for (size_t i = 0; i < inputs.size; i++) {
    if (inputs.data[i].kind != telnet_Input_command) continue;  // It was refused.
    telnet_Text line = inputs.data[i].command;                  // It has no zero after it.
    if (line.size == 4 && memcmp(line.data, "look", 4) == 0) {
      telnet_Session_write(&session, bytes("A \033[32mmossy\033[0m cave."));
    }
  }
  telnet_drop_InputList(&inputs);

  // End the turn, and send as much as the socket takes. It begins with the library's questions.
  telnet_Session_show_prompt(&session);
  telnet_Bytes output = telnet_Session_output(&session);
  telnet_Session_mark_sent(&session, fwrite(output.data, 1, output.size, stdout));
  telnet_drop_Session(&session);
}
```

| `telnet_Session_…` | What it does |
|-|-|
| `receive` | Takes bytes from the socket, and returns the lines that they finish |
| `write` | Shows a message, and pauses when the screen is full. A blank line resumes it, and `q` drops all that's paused |
| `interrupt` | Shows a message at once, even during a pause. Use it for chat and attacks |
| `write_as`, `interrupt_as` | Do the same, in the layout that you give |
| `set_prompt`, `show_prompt` | Set the prompt, and draw it at the end of a turn if it isn't showing |
| `hide_input` | Asks the client to hide typing, for a password, and forgets the last command |
| `set_repeating` | Lets `!` repeat the last command, or stops that |
| `output`, `mark_sent` | Give the bytes for the socket, and remove those that it took |
| `client`, `is_negotiating` | Say what the client has agreed to, and whether answers are still to come |
| `paused_size` | Says how many characters are paused in all. Prose is counted after its lines are joined. Each takes 20 bytes |

During a pause, any other line goes to the game, even a refused one. It begins a new screenful, but doesn't turn the page. What you write after it goes ahead of all the text that was paused before it, in the order written. As much as the screenful has room for is shown at once, and the rest is paused. The older text stays put until a blank line turns the page, which shows the newer text and then the older. After that, messages wait behind everything again, until the next command.

The header, dist/c/telnet.h, has the details. Use a session from one thread at a time. Set `SO_OOBINLINE` on each socket, or a client's Synch, which may follow Ctrl-C, loses a byte and spoils the next command. The library never drops output by itself, so disconnect a player whose `output` and `paused_size` grow too large, as hosts/c/server.c does.

## Layouts
`write` and `interrupt` wrap each line by itself, which is `telnet_Layout_as_written`. Prompts are always wrapped that way. A line keeps its indent, unless its first word doesn't fit after it. A message can have one of two other layouts, and nothing in its text can change that.
```c
telnet_Session_write_as(&session, telnet_Layout_prose, bytes(
    "The forge is\n"
    "hot. For sale:\n"
    "  - A long sword of\n"
    "    folded steel\n"
    "  10. Chain mail, one careful owner"));
telnet_Session_write_as(&session, telnet_Layout_fixed, bytes(
    "[Gate]--[Yard]--[Forge]--[Well]\n"
    "          |\n"
    "        [Keep]"));
```
In a window of 24 columns, the player sees:
```text
The forge is hot. For
sale:
  - A long sword of
    folded steel
  10. Chain mail, one
      careful owner
[Gate]--[Yard]--[Forge]>
          |
        [Keep]
```
**Prose** joins lines into paragraphs, and wraps those. An empty line ends a paragraph, and an indented line begins one. So does an item, which is a line that has, after any indent, `-`, `*`, `•`, or one to three digits and `.` or `)`, and then a space and some text. An item's later rows line up under its text. To continue an item on another line, indent that line to the same column.

**Fixed** text has one row for each line. A line that's too wide is cut off, and ends in `>`. A message that fits on a page is never split by a pause, but waits for the next page. Whether it fits is judged as if nothing were typed.

In every layout, and in prompts, a line ends at LF, CR LF, LF CR, a vertical tab, a form feed, U+0085, U+2028 or U+2029. A CR by itself ends one too, unless it's at either end of the text.

Paused text keeps its layout, and each row is laid out for the window as it is when the row is sent. NOTES.md has the finer rules.

## Repeating a command
Repeating is off at first. Turn it on for each player who should have it:
```c
telnet_Session_set_repeating(&session, true);
```
When the player enters just `!`, with or without spaces around it, `receive` returns their last command in its place. It also shows them that command at once, as `interrupt` would, so your game has nothing more to do:
```text
> kill rat
You miss.
> !
kill rat
The rat dies.
```
The last command is the latest line that reached the game as a command while repeating was on. Blank lines, refused lines, lines for the pager and `!` itself don't count, and turning repeating off forgets it. If there's none, you get the `!` as typed. During a pause, a repeated command always goes to the game, even if it's `q`.

Hidden lines are left out of all this. So `!` never shows a hidden password, and a hidden `!` reaches you as typed. Each request to hide input also forgets the last command, whether or not the client agrees, so a later `!` can't repeat the player's name, or a password that came with it. Repeating stays on, and asking to show input forgets nothing.

## Limits
- **A sentence's line that happens to begin like an item is an item.** In prose, "He counted to\n10. Then he ran." has one. Break the line somewhere else.
- **What's cut off a fixed line is never shown,** even if the window grows afterward.
- **Colors are ANSI codes,** as in `ESC [ 31 m`, so translate your own markup first. A color with colons, such as `38:5:208`, is left out, and its text keeps the color before it.
- **Widths are counted a character at a time.** ❤️ is one column, as in tmux, so a row of them overflows a terminal that draws each in two. A joined emoji may be split across rows.
- **Don't let `q` mean quit.** One that arrives together with the command that begins a pause goes to the game. And during a pause, a blank line or `q` is for the pager even while typing is hidden.
- **A blank line turns the page as soon as it's received.** If it comes before you've answered a command, as in the same packet, your answer waits behind the paused text.
- **An idle player's text is paused.** After a screenful of chat or changed prompts with no Enter, `write` shows only the pager's prompt.
- **A password has to be UTF-8.** A line that isn't, and any of which was hidden, is refused whole as `not_utf8`, which carries no text. Explain that and ask again, as hosts/c/server.c does. It's `too_long` instead only if more bytes than the limit were typed. In other lines, a byte that isn't UTF-8 becomes U+FFFD. That includes a password that arrives before you call `hide_input`, as in one packet with the name, so refuse a password that has U+FFFD in it too.
- **A `!` that's received before you ask to hide input can still show a password.** That happens if the name, the password and the `!` are all in one packet. So while a line could make you ask for a password, pass the bytes to `receive` one at a time, as hosts/c/server.c does, or keep repeating off.
- **A line that's begun after you stop hiding is an ordinary command,** even if the client is still hiding it, so `!` can show it. Keep hiding until the password has arrived.
- **Each `!` costs as much as the command that it repeats,** both in what `receive` returns and in the output. A packet of 1,024 bytes can hold 512 of them, so keep your reads small if you allow very long commands.
- **Clients show their own typing.** The library only offers to echo in order to hide a password, and otherwise refuses. So a row can be joined to keys that were typed while it was on its way, or to a password that a client shows with no prompt before it. Call `show_prompt` before you send the output, or the next message can also be joined to keys that arrive together with an option request.
- **A request about echo is never repeated,** as RFC 1143 says. A client that hides typing without saying so is never told to stop, and one that stops without saying so shows the next password. `client` says what it has agreed to. If you stop hiding before anything has been typed, what's typed next may be redrawn, even if the client is still hiding it.
- **A subnegotiation is never given up on,** so that none of it can get into a command. A client that doesn't double the 255 in a height of 255 is unheard until it sends another size, and a width of 255 that's sent that way is ignored.
- **A client that asks again whenever it's refused is refused each time,** since Telnet requires an answer.
- **LF CR counts as two line endings** in what a player types.
- **Some keys can't be told from typing.** A VT52's arrow keys each leave a letter in the command, so Up and `look` give `Alook`. Escape pressed before `O` or `[` is taken for the start of a key, so Escape and `Open door` give `en door`.

## What's proved
Each call's claims are above its code, and the rules that span several calls are in laws/ and laws/decoder.stet. `stet prove --list-claims` lists them all.

Two jobs are only tested, and several of the rules below rely on them:
- **Reading your text.** A message or prompt that has only printable ASCII and LFs is proved to be read as it is. If it has a color code, a tab or any other character, all that's proved is that no control character but LF is left in it. So it's only tested that color codes take up no width, that other kinds of line break count as LF, and that the right characters and colors are read. The rules about rows and words start from the text as it was read.
- **Gathering keys into a line.** It's only tested that a line has just what was typed, after erasing, tabs and arrow keys, and that a line within the limit isn't refused as too long. The rules about commands and passwords start from the line as it was gathered.

These are proved:
- **Negotiation doesn't loop.** A request for an option's current setting gets no reply, and a request for a change gets an answer. Whatever a client sends, it gets at most 4,000 bytes of replies between the game's calls, including the questions about its terminal's name. That count leaves out the rows that follow Enter, and our refusals, so a client that keeps asking is refused each time. `hide_input` sends at most one request. The opening questions, and that typing is shown again after a password, are only tested.
- **Negotiation never gets into a command.** No option request, keepalive or well-formed subnegotiation, of any length, ends or changes the line that's being typed. A damaged subnegotiation is only tested. It makes no difference where the network splits the stream, unless the game makes a call in between.
- **A command is clean.** It has no ASCII control character and no byte 255, and is never longer than the limit that you set. Erasing never eats the ASCII character that follows it.
- **A row fits its window,** in every layout, and in messages, interruptions and prompts alike. Widths are those of Stet's `unicode` package. That a message begins at the left edge is only tested, and so is picking the window's size out of the stream.
- **Text with no layout is only wrapped.** Wrapping skips only spaces and line breaks, and keeps empty lines. It only splits a word that fills a row by itself, and never breaks where a later word would have fitted. It only drops an indent if the first word wouldn't have fitted after it, and a row is only empty if its line is blank.
- **Prose shows every word once, in order and in its colors.** Joining lines never loses a word, splits one or runs two together. No row ends where its paragraph's next word would have fitted, and a word is only split if it fills the room on its row. Which lines are items or are joined, what margin each paragraph has, and the colors of its spaces are only tested.
- **A fixed line is one row, with each character in its column and its colors.** If more than spaces overflows, the row has all that fits before the last column, and a mark in that column. Otherwise it has no mark, and only loses spaces that don't fit. That the mark is an unstyled `>` is only tested.
- **A fixed message that fits on a page is never split by a pause,** whatever the player has half typed.
- **A client only gets colors that it can show,** in messages, interruptions and prompts alike. If you set two colors for text and its background, and 16 colors would make them the same, the text is made bold, which most such clients show as brighter. That doesn't cover a client's own default colors. Working out what a client can show, choosing the nearest color and spelling the code are only tested.
- **Paused text resumes exactly where it stopped,** in any layout.
  - `write` and `write_as` send as many rows as the page has room for, and pause the rest. A page only ends early to keep a fixed message whole. They never change or show text that's already paused.
  - A blank line sends the next page, of at least one row, and `q` drops all that's paused. No other input and no other call touches it.
  - If the window and colors stay the same, the pages add up to the very bytes that would have been sent without a pause. An answer that goes ahead of paused text doesn't change that text's rows.
- **An answer never waits behind older text.** After any line that goes to the game, and until a blank line turns the page, what you write goes ahead of all that was paused before that line, in the order written. As much as the page has room for is shown at once.
- **An interruption is sent whole, and counts toward the screenful.** The next `show_prompt` then draws the prompt, or during a pause the pager's. A page leaves room for either, unless the window is too small. How many rows an old prompt and the player's typing still take up is only tested.
- **After `!`, the game gets the last command once, and that command is all that's shown.** It's sent as an interruption is, and paused text stays paused. Which line is the last command is proved too, as "Repeating a command" describes it. A line that's hidden, or isn't just `!`, gives the game and the player the same as with repeating off.
- **A hidden password is never sent back,** even by `!`. Nothing that's sent depends on a hidden line, while it's typed or afterward, except that during a pause a blank line or `q` is still for the pager. That doesn't cover a line that's begun after you stop hiding. Nor does it cover timing, or what the game does with the line.
- **Asking to hide input forgets the last command.** Nothing that's sent or repeated afterward depends on the line that was entered before, unless that was `!` or for the pager.
- **No byte of a password is replaced.** A hidden line that isn't UTF-8 never reaches the game as text. One that does reach it keeps all of its characters but those that are unsafe to print, such as controls and marks of direction.
- **No input makes the library panic or run forever.** What it keeps of a line, a subnegotiation and a terminal's names is limited, but its output and paused text aren't. The process still ends if it runs out of memory. Sizes and layouts from C are checked on every call, and an impossible one ends it too, as when more bytes are marked as sent than there are.

## What's tested
tests/screen.tests plays the calls in any order against a screen of its own, and checks the width, colors, page height, order of the text, prompt and password as a player would see them. tests/pause.tests compares every byte that's sent during a pause or after `!` with a plain list of rows. tests/layout.tests does the same for prose and maps, in color and in a window that changes, with a plain model of their rules. tests/line_breaks.tests compares texts that have every kind of line break with the same texts in LFs. Other tests negotiate with a client that acknowledges everything.

test/every_call.sh proves that no method but `receive`, `write` and `write_as` changes paused text, including any that's added later. It does so on a copy of the source, since the header would call a claim of that form unproved.

test/hosts.sh makes a release, and fails if the header calls any claim unproved or weak. It checks the library from C with 4 MB messages in each layout, commands at each of their pages, a repeated command of 4 MB, half a million repeats in one packet, and random bytes, and plays the example server over sockets. Nothing is proved about the C code. curl's Telnet client has been tried by hand, but no real MUD client has.

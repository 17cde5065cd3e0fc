# telnet
The Telnet layer of a multiplayer text game, as a library for C. Your server keeps the sockets and the game. The library negotiates window size, terminal type and echo, and returns clean command lines. It wraps your text to each player's window, adapts its ANSI colors to their client, pauses at each screenful, and redraws the prompt after interruptions.

## Build it and play
    stet release --lib c telnet.stet -o dist/c
    cc -O2 -iquote dist/c hosts/c/server.c dist/c/libtelnet.a -pthread -o dist/server
    dist/server 4000

Connect a Telnet or MUD client to port 4000 on the loopback address, and try `look`, `read` and `say hello`. The server stops after an hour.

## Use it
Keep a `telnet_Session` for each connection. This program plays one turn, and builds as the server does.
```c
#include <stdio.h>
#include <string.h>
#include "telnet.h"

static telnet_Bytes bytes(const char *text) { return (telnet_Bytes){(const uint8_t *)text, strlen(text)}; }

int main(void) {
  telnet_Session session;
  telnet_Session_new(512, &session);  // The longest command, in bytes.
  telnet_Session_set_prompt(&session, bytes("> "));

  // Pass in what the socket gave. Here the client refuses an option in the middle of "look".
  telnet_InputList inputs = telnet_Session_receive(&session, bytes("lo\xff\xfc\x1fok\r\n"));
  for (size_t i = 0; i < inputs.size; i++) {
    if (inputs.data[i].kind != telnet_Input_command) continue;  // It was too long.
    telnet_Text line = inputs.data[i].command;                  // It has no zero after it.
    if (line.size == 4 && memcmp(line.data, "look", 4) == 0) {
      telnet_Session_write(&session, bytes("A \033[32mmossy\033[0m cave."));
    }
  }
  telnet_drop_InputList(&inputs);

  // End the turn, and send as much as the socket takes. It begins with the library's questions.
  telnet_Session_show_prompt(&session);
  telnet_Bytes output = telnet_Session_output(&session);
  telnet_Session_mark_sent(&session, fwrite(output.data, 1, output.size, stdout));
  telnet_drop_Session(&session);
}
```

| `telnet_Session_…` | What it does |
|-|-|
| `receive` | Takes bytes from the socket, and returns the lines that they finish |
| `write` | Shows a message, and pauses when the screen is full. Enter resumes it, and `q` drops the rest |
| `interrupt` | Shows a message at once, even during a pause. Use it for chat and attacks |
| `set_prompt`, `show_prompt` | Set the prompt, and draw it at the end of a turn if it isn't showing |
| `hide_input` | Asks the client to hide typing, for a password |
| `output`, `mark_sent` | Give the bytes for the socket, and remove those that it took |
| `client`, `is_negotiating` | Say what the client has agreed to, and whether answers are still to come |
| `paused_size` | Says how many characters are paused. Each takes 16 bytes |

The header, dist/c/telnet.h, has the details. Use a session from one thread at a time. The library never drops output by itself, so disconnect a player whose `output` and `paused_size` grow too large, as hosts/c/server.c does.

## What's proved
- **Negotiation doesn't loop.** A request for an option's current setting gets no reply. For each option that we support, a client that answers everything with agreement gets at most one reply, and one that answers with refusals at most two. Loops with other options or clients are only tested.
- **The decoder never takes negotiation for typing.** That covers every option request and every well-formed subnegotiation, of any length. Gathering the typing into lines is only tested.
- **A row fits its window,** by the widths of its characters, and only spaces and line breaks are skipped between rows. Taking the color codes out first, and breaking at the best space, are only tested.
- **Paused text resumes exactly where it stopped.** Each row that the pager gives begins where the last one ended. An interruption or a prompt leaves paused text alone, and a new message can only add to its end. Handling Enter and `q`, and sending the rows, are only tested.
- **No input makes the library panic.** The process still ends if it runs out of memory, or if C passes an impossible size, as by marking more bytes as sent than there are.

The tests also cover colors, terminal names, the height of a page, redrawing the prompt, and never sending a password back. test/hosts.sh checks the library from C with 4 MB messages and random bytes, and plays the example server over sockets. No real MUD client has been tried.

// Checks the library through its C header, at small sizes and at large ones.
#include "check.h"

#define MORE "[Enter: more, q: stop] "

static void check_conversation(void) {
  open_session(8);
  EXPECT(sends(BYTES(DO WINDOW_SIZE DO TERMINAL_TYPE)));

  // The client agrees to a window of 24 by 3 in the middle of a command.
  receive(BYTES("lo" WILL WINDOW_SIZE), 0);
  send_window_size(24, 3);
  telnet_InputList inputs = telnet_Session_receive(&session, BYTES(WONT TERMINAL_TYPE "ok\r\nfar too long\r\n"));
  EXPECT(inputs.size == 2 && same(command_of(inputs.data[0]), BYTES("look")));
  EXPECT(inputs.data[1].kind == telnet_Input_too_long);
  telnet_drop_InputList(&inputs);

  telnet_Client client = telnet_Session_client(&session);
  EXPECT(client.width == 24 && client.height == 3 && client.colors == telnet_Colors_plain);
  EXPECT(!telnet_Session_is_negotiating(&session));

  telnet_Session_set_prompt(&session, BYTES("> "));
  telnet_Session_write(&session, BYTES("\033[32mMoss\033[0m covers every wall of this low and winding tunnel."));
  EXPECT(sends(BYTES("Moss covers every wall\r\nof this low and winding\r\n" MORE GO_AHEAD)));
  telnet_Session_interrupt(&session, BYTES("Ouch!"));
  EXPECT(sends(BYTES("\r\nOuch!\r\n" MORE GO_AHEAD)));
  turn_page();
  EXPECT(sends(BYTES("tunnel.\r\n> " GO_AHEAD)));
}

static void check_layouts(void) {
  open_window(24, 5);
  telnet_Session_interrupt_as(&session, telnet_Layout_prose, BYTES("- A long sword\n  of folded steel"));
  telnet_Session_write_as(&session, telnet_Layout_fixed, BYTES("[A]--[B]--[C]--[D]--[E]--[F]\n |\n[G]"));
  EXPECT(sends(BYTES("- A long sword of folded\r\n  steel\r\n" MORE)));
  turn_page();
  EXPECT(sends(BYTES("[A]--[B]--[C]--[D]--[E]>\r\n |\r\n[G]\r\n")));
}

// Pages through one message, which is `piece` over and over. The piece has one z.
static void check_long_message(telnet_Layout layout, const char *piece, size_t size) {
  size_t count = size / strlen(piece);
  open_session(100);
  receive(BYTES(WILL TERMINAL_TYPE SB TERMINAL_TYPE "\0xterm" SE), 0);
  telnet_Session_write_as(&session, layout, TEXT({piece, count}));
  size_t seen = count_sent('z');
  while (telnet_Session_paused_size(&session) > 0) {
    turn_page();
    seen += count_sent('z');
  }

  EXPECT(seen == count);
}

// Gives two commands at each page of a long message, and each answer overflows the screen. This
// would take minutes if an answer cost a copy of all that's paused.
static void check_answers(size_t size) {
  open_window(40, 5);
  telnet_Session_write(&session, TEXT({"z\n", size / 2}));
  size_t seen = count_sent('z');
  while (telnet_Session_paused_size(&session) > 0) {
    for (int i = 0; i < 2; i++) {
      enter_command();
      telnet_Session_write(&session, BYTES("1\n2\n3\n4\n5"));
      EXPECT(sends(BYTES("1\r\n2\r\n3\r\n4\r\n" MORE)));
    }

    turn_page();
    seen += count_sent('z');
  }

  EXPECT(seen == size / 2);
}

// Half of this item is its indent. It would take minutes if each row cost as much as its margin.
static void check_deep_item(telnet_Layout layout, size_t size) {
  open_window(80, 24);
  telnet_Session_interrupt_as(&session, layout, TEXT({" ", size / 2 - 2}, {"- ", 1}, {"z", size / 2}));
  EXPECT(count_sent('z') == size / 2);
}

// One run of CRs comes before an LF. It would take minutes if each CR looked for the end of its run.
static void check_returns(size_t size) {
  open_window(80, 24);
  telnet_Session_write(&session, TEXT({"a", 1}, {"\r", size - 3}, {"\nb", 1}));
  EXPECT(sends(BYTES("a\r\nb\r\n")));
}

// Keeps a very wide map waiting behind the ends of many answers. This would take minutes if its
// lines were counted whenever its turn came.
static void check_waiting_map(size_t size) {
  Run line = {"z", size / 4}, end = {"\n", 1};
  open_window(40, 5);
  telnet_Session_write(&session, BYTES("Here:"));
  telnet_Session_write_as(&session, telnet_Layout_fixed, TEXT(line, end, line, end, line, end, line));
  for (size_t i = 0; i < size / 100; i++) {
    enter_command();
    telnet_Session_write(&session, BYTES("1\n2\n3\n4\n5"));
    turn_page();
    EXPECT(count_sent('z') == 0);
  }

  turn_page();
  EXPECT(count_sent('z') == 4 * 39);
}

// Repeats a command that's as long as the limit, many times in one packet.
static void check_repeats(size_t size, size_t count) {
  open_session(size);
  telnet_Session_set_repeating(&session, true);
  receive(TEXT({"z", size}), 0);
  receive(BYTES("\r\n"), 1);

  telnet_InputList inputs = telnet_Session_receive(&session, TEXT({"!\n", count}));
  telnet_Bytes command = TEXT({"z", size});
  EXPECT(inputs.size == count);
  for (size_t i = 0; i < count; i++) EXPECT(same(command_of(inputs.data[i]), command));
  telnet_drop_InputList(&inputs);
  EXPECT(count_sent('z') == size * count && telnet_Session_paused_size(&session) == 0);
}

// Sends random bytes, with a great many of Telnet's commands among them, and says each line back.
static void check_noise(size_t size) {
  static const uint8_t common[] = {255, 255, 255, 240, 240, 250, 251, 252, 253, 254, 0, 1, 24, 31, 27, '\r'};
  open_session(100);
  srand(1);
  for (size_t sent = 0; sent < size; sent += 64) {
    uint8_t noise[64];
    for (size_t i = 0; i < sizeof noise; i++) noise[i] = rand() % 4 ? common[rand() % sizeof common] : rand();
    telnet_Bytes packet = {noise, sizeof noise};

    telnet_InputList inputs = telnet_Session_receive(&session, packet);
    for (size_t i = 0; i < inputs.size; i++) {
      if (inputs.data[i].kind != telnet_Input_command) continue;
      telnet_Bytes line = command_of(inputs.data[i]);
      for (size_t at = 0; at < line.size; at++) EXPECT(line.data[at] >= ' ' && line.data[at] != 255);
      telnet_Session_write(&session, line);
    }

    telnet_drop_InputList(&inputs);
    telnet_Session_interrupt(&session, packet);
    telnet_Session_interrupt_as(&session, sent % 128 ? telnet_Layout_prose : telnet_Layout_fixed, packet);
    telnet_Session_show_prompt(&session);
    discard_output();
  }
}

int main(int argc, char **argv) {
  size_t size = argc > 1 ? strtoul(argv[1], NULL, 10) : 4000000;
  check_conversation();
  check_layouts();
  for (int is_prose = 0; is_prose < 2; is_prose++) {
    telnet_Layout layout = is_prose ? telnet_Layout_prose : telnet_Layout_as_written;
    check_long_message(layout, "a \033[38;2;255;135;0mmaze\033[0m of twisty passages ", size);
    check_long_message(layout, "z", size);
    check_long_message(layout, "z\n", size);
    check_long_message(layout, "z\r\r\033[m\r\xe2\x80\xa8", size);
    check_deep_item(layout, size);
  }

  check_long_message(telnet_Layout_as_written, "\t\t\t\t\t\t\t\t\t\tz\r", size);
  check_long_message(telnet_Layout_prose, "- z\n\n", size);
  check_long_message(telnet_Layout_fixed, "z\n", size);
  check_returns(size);
  check_waiting_map(size);
  check_answers(size);
  check_repeats(size, 2);
  check_repeats(8, size / 8);
  check_noise(size);
  telnet_drop_Session(&session);
  puts("check: passed");
}

// Checks the library through its C header, at small sizes and at large ones.
#include <stdio.h>
#include <stdlib.h>
#include <string.h>

#include "telnet.h"

#define EXPECT(condition) \
  ((condition) ? (void)0 : (fprintf(stderr, "check.c:%d: failed: %s\n", __LINE__, #condition), exit(1)))

// A string literal as bytes. It may hold zeros.
#define BYTES(literal) ((telnet_Bytes){(const uint8_t *)(literal), sizeof(literal) - 1})

#define MORE "[Enter: more, q: stop] "

static bool same(const void *data, size_t size, telnet_Bytes expected) {
  return size == expected.size && (size == 0 || memcmp(data, expected.data, size) == 0);
}

// Ends a turn, and returns whether exactly this is sent.
static bool sends(telnet_Session *session, telnet_Bytes expected) {
  telnet_Session_show_prompt(session);
  telnet_Bytes output = telnet_Session_output(session);
  bool is_same = same(output.data, output.size, expected);
  telnet_Session_mark_sent(session, output.size);
  return is_same;
}

static size_t count_inputs(telnet_Session *session, telnet_Bytes bytes) {
  telnet_InputList inputs = telnet_Session_receive(session, bytes);
  size_t count = inputs.size;
  telnet_drop_InputList(&inputs);
  return count;
}

static void check_conversation(void) {
  telnet_Session session;
  telnet_Session_new(8, &session);
  EXPECT(sends(&session, BYTES("\xff\xfd\x1f\xff\xfd\x18")));

  // The client agrees to a window of 24 by 3 in the middle of a command.
  telnet_InputList inputs = telnet_Session_receive(
      &session, BYTES("lo\xff\xfb\x1f\xff\xfa\x1f\0\x18\0\x03\xff\xf0\xff\xfc\x18ok\r\nfar too long\r\n"));
  EXPECT(inputs.size == 2 && inputs.data[0].kind == telnet_Input_command);
  EXPECT(same(inputs.data[0].command.data, inputs.data[0].command.size, BYTES("look")));
  EXPECT(inputs.data[1].kind == telnet_Input_too_long);
  telnet_drop_InputList(&inputs);

  telnet_Client client = telnet_Session_client(&session);
  EXPECT(client.width == 24 && client.height == 3 && client.colors == telnet_Colors_plain);
  EXPECT(!telnet_Session_is_negotiating(&session));

  telnet_Session_set_prompt(&session, BYTES("> "));
  telnet_Session_write(&session, BYTES("\033[32mMoss\033[0m covers every wall of this low and winding tunnel."));
  EXPECT(sends(&session, BYTES("Moss covers every wall\r\nof this low and winding\r\n" MORE "\xff\xf9")));
  telnet_Session_interrupt(&session, BYTES("Ouch!"));
  EXPECT(sends(&session, BYTES("\r\nOuch!\r\n" MORE "\xff\xf9")));
  EXPECT(count_inputs(&session, BYTES("\r\n")) == 0);
  EXPECT(sends(&session, BYTES("tunnel.\r\n> \xff\xf9")));
  telnet_drop_Session(&session);
}

static void check_layouts(void) {
  telnet_Session session;
  telnet_Session_new(100, &session);
  count_inputs(&session, BYTES("\xff\xfa\x1f\0\x18\0\x05\xff\xf0"));
  telnet_Session_mark_sent(&session, telnet_Session_output(&session).size);

  telnet_Session_interrupt_as(&session, telnet_Layout_prose, BYTES("- A long sword\n  of folded steel"));
  telnet_Session_write_as(&session, telnet_Layout_fixed, BYTES("[A]--[B]--[C]--[D]--[E]--[F]\n |\n[G]"));
  EXPECT(sends(&session, BYTES("- A long sword of folded\r\n  steel\r\n" MORE)));
  EXPECT(count_inputs(&session, BYTES("\r\n")) == 0);
  EXPECT(sends(&session, BYTES("[A]--[B]--[C]--[D]--[E]>\r\n |\r\n[G]\r\n")));
  telnet_drop_Session(&session);
}

static size_t drain(telnet_Session *session, char letter) {
  telnet_Session_show_prompt(session);
  telnet_Bytes output = telnet_Session_output(session);
  size_t count = 0;
  for (size_t i = 0; i < output.size; i++) count += output.data[i] == letter;
  telnet_Session_mark_sent(session, output.size);
  return count;
}

// Pages through one message, which is `piece` over and over. The piece has one z.
static void check_long_message(telnet_Layout layout, const char *piece, size_t size) {
  size_t piece_size = strlen(piece), count = size / piece_size;
  uint8_t *text = malloc(size);
  EXPECT(text);
  for (size_t i = 0; i < count; i++) memcpy(text + i * piece_size, piece, piece_size);

  telnet_Session session;
  telnet_Session_new(100, &session);
  count_inputs(&session, BYTES("\xff\xfb\x18\xff\xfa\x18\0xterm\xff\xf0"));
  telnet_Session_write_as(&session, layout, (telnet_Bytes){text, count * piece_size});
  size_t seen = drain(&session, 'z');
  while (telnet_Session_paused_size(&session) > 0) {
    EXPECT(count_inputs(&session, BYTES("\r\n")) == 0);
    seen += drain(&session, 'z');
  }

  EXPECT(seen == count);
  telnet_drop_Session(&session);
  free(text);
}

// Gives two commands at each page of a long message, and each answer overflows the screen. This
// would take minutes if an answer cost a copy of all that's paused.
static void check_answers(size_t size) {
  uint8_t *text = malloc(size);
  EXPECT(text);
  for (size_t i = 0; i < size; i++) text[i] = i % 2 ? '\n' : 'z';

  telnet_Session session;
  telnet_Session_new(100, &session);
  count_inputs(&session, BYTES("\xff\xfa\x1f\0\x28\0\x05\xff\xf0"));
  telnet_Session_write(&session, (telnet_Bytes){text, size});
  size_t seen = drain(&session, 'z');
  while (telnet_Session_paused_size(&session) > 0) {
    for (int i = 0; i < 2; i++) {
      EXPECT(count_inputs(&session, BYTES("look\r\n")) == 1);
      telnet_Session_write(&session, BYTES("1\n2\n3\n4\n5"));
      EXPECT(sends(&session, BYTES("1\r\n2\r\n3\r\n4\r\n" MORE)));
    }

    EXPECT(count_inputs(&session, BYTES("\r\n")) == 0);
    seen += drain(&session, 'z');
  }

  EXPECT(seen == (size + 1) / 2);
  telnet_drop_Session(&session);
  free(text);
}

// Half of this item is its indent. It would take minutes if each row cost as much as its margin.
static void check_deep_item(telnet_Layout layout, size_t size) {
  uint8_t *text = malloc(size);
  EXPECT(text);
  memset(text, ' ', size / 2);
  memset(text + size / 2, 'z', size - size / 2);
  memcpy(text + size / 2 - 2, "- ", 2);

  telnet_Session session;
  telnet_Session_new(100, &session);
  telnet_Session_interrupt_as(&session, layout, (telnet_Bytes){text, size});
  EXPECT(drain(&session, 'z') == size - size / 2);
  telnet_drop_Session(&session);
  free(text);
}

// One run of CRs comes before an LF. It would take minutes if each CR looked for the end of its run.
static void check_returns(size_t size) {
  uint8_t *text = malloc(size);
  EXPECT(text);
  memset(text, '\r', size);
  text[0] = 'a';
  memcpy(text + size - 2, "\nb", 2);

  telnet_Session session;
  telnet_Session_new(100, &session);
  drain(&session, 0);
  telnet_Session_write(&session, (telnet_Bytes){text, size});
  EXPECT(sends(&session, BYTES("a\r\nb\r\n")));
  telnet_drop_Session(&session);
  free(text);
}

// Keeps a very wide map waiting behind the ends of many answers. This would take minutes if its
// lines were counted whenever its turn came.
static void check_waiting_map(size_t size) {
  uint8_t *text = malloc(size);
  EXPECT(text);
  memset(text, 'z', size);
  for (size_t i = 1; i < 4; i++) text[i * (size / 4)] = '\n';

  telnet_Session session;
  telnet_Session_new(100, &session);
  count_inputs(&session, BYTES("\xff\xfa\x1f\0\x28\0\x05\xff\xf0"));
  telnet_Session_write(&session, BYTES("Here:"));
  telnet_Session_write_as(&session, telnet_Layout_fixed, (telnet_Bytes){text, size});
  for (size_t i = 0; i < size / 100; i++) {
    EXPECT(count_inputs(&session, BYTES("look\r\n")) == 1);
    telnet_Session_write(&session, BYTES("1\n2\n3\n4\n5"));
    EXPECT(count_inputs(&session, BYTES("\r\n")) == 0 && drain(&session, 'z') == 0);
  }

  EXPECT(count_inputs(&session, BYTES("\r\n")) == 0 && drain(&session, 'z') == 4 * 39);
  telnet_drop_Session(&session);
  free(text);
}

// Repeats a command that's as long as the limit, many times in one packet.
static void check_repeats(size_t size, size_t count) {
  uint8_t *text = malloc(size), *packet = malloc(2 * count);
  EXPECT(text && packet);
  memset(text, 'z', size);
  for (size_t i = 0; i < count; i++) memcpy(packet + 2 * i, "!\n", 2);
  telnet_Bytes command = {text, size};

  telnet_Session session;
  telnet_Session_new(size, &session);
  telnet_Session_set_repeating(&session, true);
  EXPECT(count_inputs(&session, command) == 0 && count_inputs(&session, BYTES("\r\n")) == 1);
  telnet_InputList inputs = telnet_Session_receive(&session, (telnet_Bytes){packet, 2 * count});
  EXPECT(inputs.size == count);
  for (size_t i = 0; i < count; i++) {
    EXPECT(inputs.data[i].kind == telnet_Input_command);
    EXPECT(same(inputs.data[i].command.data, inputs.data[i].command.size, command));
  }

  EXPECT(drain(&session, 'z') == size * count && telnet_Session_paused_size(&session) == 0);
  telnet_drop_InputList(&inputs);
  telnet_drop_Session(&session);
  free(packet);
  free(text);
}

// Sends random bytes, with a great many of Telnet's commands among them, and says each line back.
static void check_noise(size_t size) {
  static const uint8_t common[] = {255, 255, 255, 240, 240, 250, 251, 252, 253, 254, 0, 1, 24, 31, 27, '\r'};
  telnet_Session session;
  telnet_Session_new(100, &session);
  srand(1);
  for (size_t sent = 0; sent < size; sent += 64) {
    uint8_t packet[64];
    for (size_t i = 0; i < sizeof packet; i++) packet[i] = rand() % 4 ? common[rand() % sizeof common] : rand();
    telnet_InputList inputs = telnet_Session_receive(&session, (telnet_Bytes){packet, sizeof packet});
    for (size_t i = 0; i < inputs.size; i++) {
      if (inputs.data[i].kind != telnet_Input_command) continue;
      telnet_Bytes line = {(const uint8_t *)inputs.data[i].command.data, inputs.data[i].command.size};
      for (size_t at = 0; at < line.size; at++) EXPECT(line.data[at] >= ' ' && line.data[at] != 255);
      telnet_Session_write(&session, line);
    }

    telnet_drop_InputList(&inputs);
    telnet_Session_interrupt(&session, (telnet_Bytes){packet, sizeof packet});
    telnet_Layout layout = sent % 128 ? telnet_Layout_prose : telnet_Layout_fixed;
    telnet_Session_interrupt_as(&session, layout, (telnet_Bytes){packet, sizeof packet});
    drain(&session, 0);
  }

  telnet_drop_Session(&session);
}

int main(int argc, char **argv) {
  size_t size = argc > 1 ? strtoul(argv[1], NULL, 10) : 4000000;
  check_conversation();
  check_layouts();
  for (int is_prose = 0; is_prose < 2; is_prose++) {
    telnet_Layout layout = is_prose ? telnet_Layout_prose : telnet_Layout_as_written;
    check_long_message(layout, "a \033[38;2;255;135;0mmaze\033[0m of twisty passages ", size);
    check_long_message(layout, "z", size);
    check_long_message(layout, "z\n", size);
    check_long_message(layout, "z\r\r\033[m\r\xe2\x80\xa8", size);
    check_deep_item(layout, size);
  }

  check_long_message(telnet_Layout_as_written, "\t\t\t\t\t\t\t\t\t\tz\r", size);
  check_long_message(telnet_Layout_prose, "- z\n\n", size);
  check_long_message(telnet_Layout_fixed, "z\n", size);
  check_returns(size);
  check_waiting_map(size);
  check_answers(size);
  check_repeats(size, 2);
  check_repeats(8, size / 8);
  check_noise(size);
  puts("check: passed");
}

// What check.c's checks have in common: one session, the client's side of it, and long texts.
#include <stdio.h>
#include <stdlib.h>
#include <string.h>

#include "telnet.h"

#define EXPECT(condition) \
  ((condition) ? (void)0 : (fprintf(stderr, "%s:%d: failed: %s\n", __FILE__, __LINE__, #condition), exit(1)))

// A string literal as bytes. It may hold zeros.
#define BYTES(literal) ((telnet_Bytes){(const uint8_t *)(literal), sizeof(literal) - 1})

// Telnet's codes, as pieces of a string.
#define IAC "\xff"
#define DO IAC "\xfd"
#define WONT IAC "\xfc"
#define WILL IAC "\xfb"
#define SB IAC "\xfa"
#define GO_AHEAD IAC "\xf9"
#define SE IAC "\xf0"
#define TERMINAL_TYPE "\x18"
#define WINDOW_SIZE "\x1f"

static bool same(telnet_Bytes found, telnet_Bytes expected) {
  return found.size == expected.size && (found.size == 0 || memcmp(found.data, expected.data, found.size) == 0);
}

static size_t count_of(telnet_Bytes bytes, char letter) {
  size_t count = 0;
  for (size_t i = 0; i < bytes.size; i++) count += bytes.data[i] == letter;
  return count;
}

static telnet_Bytes command_of(telnet_Input input) {
  EXPECT(input.kind == telnet_Input_command);
  return (telnet_Bytes){(const uint8_t *)input.command.data, input.command.size};
}

// Joins pieces that are each repeated, as in TEXT({"a", 1}, {"\r", 1000}). The result lasts until
// the next one is made.
#define TEXT(...) text_of((const Run[]){__VA_ARGS__, {NULL, 0}})

typedef struct {
  const char *piece;
  size_t count;
} Run;

static telnet_Bytes text_of(const Run *runs) {
  static uint8_t *buffer;
  size_t size = 0;
  for (const Run *run = runs; run->piece; run++) {
    size_t piece_size = strlen(run->piece);
    buffer = realloc(buffer, size + run->count * piece_size + 1);
    EXPECT(buffer);
    for (size_t i = 0; i < run->count; i++, size += piece_size) memcpy(buffer + size, run->piece, piece_size);
  }

  return (telnet_Bytes){buffer, size};
}

static telnet_Session session;

// Drops the session, if there is one, and begins another.
static void open_session(size_t max_command_size) {
  static bool is_open;
  if (is_open) telnet_drop_Session(&session);
  telnet_Session_new(max_command_size, &session);
  is_open = true;
}

static void discard_output(void) { telnet_Session_mark_sent(&session, telnet_Session_output(&session).size); }

// Ends a turn, and returns whether exactly this is sent.
static bool sends(telnet_Bytes expected) {
  telnet_Session_show_prompt(&session);
  bool is_same = same(telnet_Session_output(&session), expected);
  discard_output();
  return is_same;
}

// Ends a turn, and returns how many of this letter are sent.
static size_t count_sent(char letter) {
  telnet_Session_show_prompt(&session);
  size_t count = count_of(telnet_Session_output(&session), letter);
  discard_output();
  return count;
}

// The client sends these bytes, and the game has to get so many lines from them.
static void receive(telnet_Bytes bytes, size_t line_count) {
  telnet_InputList inputs = telnet_Session_receive(&session, bytes);
  EXPECT(inputs.size == line_count);
  telnet_drop_InputList(&inputs);
}

static void enter_command(void) { receive(BYTES("look\r\n"), 1); }
static void turn_page(void) { receive(BYTES("\r\n"), 0); }

// Neither number may be 255, which would have to be doubled.
static void send_window_size(uint8_t width, uint8_t height) {
  receive(BYTES(SB WINDOW_SIZE), 0);
  receive((telnet_Bytes){(const uint8_t[]){0, width, 0, height}, 4}, 0);
  receive(BYTES(SE), 0);
}

// Begins a session with a plain client, which has been sent the opening questions.
static void open_window(uint8_t width, uint8_t height) {
  open_session(100);
  send_window_size(width, height);
  discard_output();
}

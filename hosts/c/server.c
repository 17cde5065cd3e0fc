// A one-room game, to show how a server uses the library.
//
//     server PORT [SECONDS]
//
// It listens on the loopback address, and stops after SECONDS, or an hour. Port 0 picks a free one.
#include <arpa/inet.h>
#include <errno.h>
#include <fcntl.h>
#include <poll.h>
#include <signal.h>
#include <stdio.h>
#include <stdlib.h>
#include <string.h>
#include <sys/socket.h>
#include <time.h>
#include <unistd.h>

#include "telnet.h"

enum {
  MAX_PLAYERS = 64,
  MAX_COMMAND = 512,
  MAX_LINE = MAX_COMMAND + 1,
  MAX_BEHIND = 1 << 20,  // A player with more than this unread is dropped.
  NEGOTIATION_MS = 500,
  TICK_MS = 50,
};

#define BOLD "\033[1m"
#define CYAN "\033[36m"
#define AMBER "\033[38;2;255;175;0m"
#define MOSS "\033[38;5;71m"
#define RESET "\033[0m"

// This is prose, so the empty line keeps the title apart from the text.
static const char room[] =
    BOLD CYAN "The Lantern Room\n" RESET
    "\n"
    "A ring of " AMBER "amber lanterns" RESET " sways from the rafters, though there\n"
    "is no wind. " MOSS "Moss has crept in under the door and climbed halfway\n"
    "up the far wall" RESET ". On a desk lie:\n"
    "  - A keeper's " BOLD "log" RESET ", open at the last night that anyone\n"
    "    trimmed the wicks\n"
    "  - A " BOLD "map" RESET " of the island";

static const char map[] =
    "[Jetty]--[Path]--[Stairs]--" AMBER "[Lantern Room]\n" RESET
    "            |\n"
    "         [Cellar]";

typedef enum { ABSENT, CONNECTING, NAMING, SIGNING_IN, PLAYING, LEAVING } Stage;

typedef struct {
  Stage stage;
  int socket;
  long long greet_by;
  char name[MAX_LINE];
  telnet_Session session;
} Player;

static Player players[MAX_PLAYERS];

static long long now_ms(void) {
  struct timespec now;
  clock_gettime(CLOCK_MONOTONIC, &now);
  return now.tv_sec * 1000LL + now.tv_nsec / 1000000;
}

static telnet_Bytes bytes(const char *text) { return (telnet_Bytes){(const uint8_t *)text, strlen(text)}; }

// ---- The game ----

static void tell(Player *player, const char *text) { telnet_Session_write(&player->session, bytes(text)); }

static void show(Player *player, telnet_Layout layout, const char *text) {
  telnet_Session_write_as(&player->session, layout, bytes(text));
}

static void prompt(Player *player, const char *text) { telnet_Session_set_prompt(&player->session, bytes(text)); }

static void tell_others(const Player *actor, const char *action, const char *words) {
  char text[3 * MAX_LINE];
  snprintf(text, sizeof text, BOLD "%s" RESET " %s" CYAN "%s", actor->name, action, words);
  for (Player *other = players; other < players + MAX_PLAYERS; other++) {
    if (other != actor && other->stage == PLAYING) telnet_Session_interrupt(&other->session, bytes(text));
  }
}

static void read_log(Player *player) {
  for (int night = 1; night <= 40; night++) {
    char entry[200];
    snprintf(entry, sizeof entry, AMBER "Night %d." RESET " Trimmed the wicks. The moss has reached " MOSS
             "stone number %d" RESET ", and I have begun to think that it reads over my shoulder.", night, 3 * night);
    tell(player, entry);
  }
}

static void play(Player *player, const char *line) {
  if (strcmp(line, "look") == 0) {
    show(player, telnet_Layout_prose, room);
  } else if (strcmp(line, "map") == 0) {
    show(player, telnet_Layout_fixed, map);
  } else if (strcmp(line, "read") == 0) {
    read_log(player);
  } else if (strncmp(line, "say ", 4) == 0) {
    tell(player, "You speak.");
    tell_others(player, "says: ", line + 4);
  } else if (strcmp(line, "quit") == 0) {
    prompt(player, "");
    telnet_Session_interrupt(&player->session, bytes("Goodbye."));
    player->stage = LEAVING;
  } else if (line[0]) {
    tell(player, "Try look, map, read, say WORDS or quit. Enter ! to repeat your last command.");
  }
}

static void handle_line(Player *player, const char *line) {
  if (player->stage == NAMING && line[0]) {
    snprintf(player->name, sizeof player->name, "%s", line);
    telnet_Session_hide_input(&player->session, true);
    prompt(player, "Password (any will do): ");
    player->stage = SIGNING_IN;
  } else if (player->stage == SIGNING_IN) {
    telnet_Session_hide_input(&player->session, false);
    prompt(player, BOLD "> ");
    show(player, telnet_Layout_prose, room);
    tell_others(player, "arrives.", "");
    player->stage = PLAYING;
  } else if (player->stage == PLAYING) {
    play(player, line);
  }
}

static void greet(Player *player) {
  tell(player, "Welcome to the " AMBER "Lighthouse" RESET ".");
  prompt(player, "Name: ");
  player->stage = NAMING;
}

// ---- The sockets ----

static void accept_player(int listener) {
  int socket = accept(listener, NULL, NULL);
  if (socket < 0) return;

  Player *player = players;
  while (player < players + MAX_PLAYERS && player->stage != ABSENT) player++;

  // Without SO_OOBINLINE, one byte of Telnet's Synch is lost, and the other spoils the next command.
  if (player == players + MAX_PLAYERS || fcntl(socket, F_SETFL, O_NONBLOCK) < 0 ||
      setsockopt(socket, SOL_SOCKET, SO_OOBINLINE, &(int){1}, sizeof(int)) < 0) {
    close(socket);
    return;
  }

  *player = (Player){.stage = CONNECTING, .socket = socket, .greet_by = now_ms() + NEGOTIATION_MS};
  telnet_Session_new(MAX_COMMAND, &player->session);
  telnet_Session_set_repeating(&player->session, true);
}

static void drop_player(Player *player) {
  close(player->socket);
  telnet_drop_Session(&player->session);
  player->stage = ABSENT;
}

static bool should_retry(void) { return errno == EAGAIN || errno == EWOULDBLOCK || errno == EINTR; }

static void receive(Player *player, telnet_Bytes received) {
  telnet_InputList inputs = telnet_Session_receive(&player->session, received);
  for (telnet_Input *input = inputs.data; input < inputs.data + inputs.size; input++) {
    if (player->stage == CONNECTING) greet(player);
    if (input->kind == telnet_Input_too_long) {
      tell(player, "That line is too long.");
    } else if (input->kind == telnet_Input_not_utf8) {
      // The stage is unchanged, so a player who's signing in is asked for the password again.
      tell(player, "That line isn't UTF-8. Set your client to UTF-8, and try again.");
    } else {
      char line[MAX_LINE];  // A command has no zero after it, so we copy it.
      snprintf(line, sizeof line, "%.*s", (int)input->command.size, input->command.data);
      handle_line(player, line);
    }
  }

  telnet_drop_InputList(&inputs);
}

// Returns false if the connection is over.
static bool read_from(Player *player) {
  uint8_t packet[1024];
  ssize_t size = read(player->socket, packet, sizeof packet);
  if (size <= 0) return size < 0 && should_retry();

  // A password may come in one packet with the name. Going a byte at a time lets us hide it before
  // it's received. Otherwise a `!` later in that packet would show it.
  ssize_t at = 0;
  for (; at < size && player->stage < PLAYING; at++) receive(player, (telnet_Bytes){packet + at, 1});
  receive(player, (telnet_Bytes){packet + at, size - at});
  return true;
}

// Ends a player's turn. Returns false if the connection is over.
static bool write_to(Player *player) {
  telnet_Session *session = &player->session;
  if (player->stage == CONNECTING && (!telnet_Session_is_negotiating(session) || now_ms() >= player->greet_by)) {
    greet(player);
  }

  if (player->stage != LEAVING) telnet_Session_show_prompt(session);
  telnet_Bytes output = telnet_Session_output(session);
  ssize_t sent = output.size ? write(player->socket, output.data, output.size) : 0;
  if (sent < 0 && !should_retry()) return false;
  if (sent > 0) telnet_Session_mark_sent(session, sent);

  size_t unsent = telnet_Session_output(session).size;
  if (player->stage == LEAVING && unsent == 0) return false;
  return unsent + telnet_Session_paused_size(session) <= MAX_BEHIND;
}

static void take_turn(int listener) {
  struct pollfd polls[MAX_PLAYERS + 1];
  for (int i = 0; i < MAX_PLAYERS; i++) {
    polls[i] = (struct pollfd){.fd = players[i].stage == ABSENT ? -1 : players[i].socket, .events = POLLIN};
  }

  polls[MAX_PLAYERS] = (struct pollfd){.fd = listener, .events = POLLIN};
  if (poll(polls, MAX_PLAYERS + 1, TICK_MS) < 0) return;

  for (int i = 0; i < MAX_PLAYERS; i++) {
    if (polls[i].revents && !read_from(&players[i])) drop_player(&players[i]);
  }

  if (polls[MAX_PLAYERS].revents) accept_player(listener);
  for (int i = 0; i < MAX_PLAYERS; i++) {
    if (players[i].stage != ABSENT && !write_to(&players[i])) drop_player(&players[i]);
  }
}

// Returns -1 unless the text is a number from 0 to `max`.
static long parse_number(const char *text, long max) {
  char *end;
  long number = strtol(text, &end, 10);
  return end != text && !*end && 0 <= number && number <= max ? number : -1;
}

int main(int argc, char **argv) {
  long port = argc > 1 ? parse_number(argv[1], 65535) : -1;
  long seconds = argc > 2 ? parse_number(argv[2], INT32_MAX) : 3600;
  if (argc > 3 || port < 0 || seconds < 0) {
    fputs("usage: server PORT [SECONDS]\n", stderr);
    return 2;
  }

  signal(SIGPIPE, SIG_IGN);
  struct sockaddr_in address = {.sin_family = AF_INET, .sin_port = htons(port), .sin_addr = {htonl(INADDR_LOOPBACK)}};
  socklen_t address_size = sizeof address;
  int listener = socket(AF_INET, SOCK_STREAM, 0);
  if (listener < 0 || setsockopt(listener, SOL_SOCKET, SO_REUSEADDR, &(int){1}, sizeof(int)) < 0 ||
      fcntl(listener, F_SETFL, O_NONBLOCK) < 0 || bind(listener, (struct sockaddr *)&address, address_size) < 0 ||
      listen(listener, MAX_PLAYERS) < 0 || getsockname(listener, (struct sockaddr *)&address, &address_size) < 0) {
    perror("can't listen");
    return 1;
  }

  printf("Listening on port %d\n", ntohs(address.sin_port));
  fflush(stdout);
  for (long long end = now_ms() + seconds * 1000LL; now_ms() < end;) take_turn(listener);
  for (int i = 0; i < MAX_PLAYERS; i++) {
    if (players[i].stage != ABSENT) drop_player(&players[i]);
  }
}

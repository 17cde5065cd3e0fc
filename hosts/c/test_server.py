"""Plays the example server over real sockets. Usage: test_server.py SERVER"""
import re
import socket
import struct
import subprocess
import sys
import unittest

SERVER = sys.argv.pop(1)
MORE = "[Enter: more, q: stop] "
HELP = "Try look, map, read, say WORDS or quit. Enter ! to repeat your last command."
COLOR = re.compile("\x1b\\[[0-9;]*m")
COMMAND = re.compile(rb"\xff[\xfb-\xfe].|\xff\xfa.*?\xff\xf0|\xff\xf9", re.DOTALL)


class Player:
    """A client that acknowledges every message, which makes a careless server loop."""

    def __init__(self, port, name, width, height, terminal, password=b"xyzzy"):
        self.socket = socket.create_connection(("127.0.0.1", port), timeout=20)
        self.unread = b""
        self.commands = []
        size = struct.pack(">HH", width, height).replace(b"\xff", b"\xff\xff")
        self.answers = {
            b"\xff\xfd\x1f": b"\xff\xfb\x1f\xff\xfa\x1f" + size + b"\xff\xf0",
            b"\xff\xfd\x18": b"\xff\xfb\x18",
            b"\xff\xfa\x18\x01\xff\xf0": b"\xff\xfa\x18\x00" + terminal + b"\xff\xf0",
            b"\xff\xfb\x01": b"\xff\xfd\x01",
            b"\xff\xfc\x01": b"\xff\xfe\x01",
        }
        self.read_to_prompt()
        self.enter(name)
        self.socket.sendall(password + b"\r\n")
        self.room = self.read_to_prompt()

    def read_to_prompt(self):
        text = b""
        while True:
            while not (command := COMMAND.search(self.unread)):
                packet = self.socket.recv(4096)
                assert packet, "the server hung up"
                self.unread += packet
            text += self.unread[: command.start()]
            self.unread = self.unread[command.end() :]
            if command[0] == b"\xff\xf9":
                return text.decode()
            self.commands.append(command[0])
            self.socket.sendall(self.answers[command[0]])

    def enter(self, line):
        self.socket.sendall(line.encode() + b"\r\n")
        return self.read_to_prompt()


def rows(text):
    return COLOR.sub("", text).split("\r\n")


class ServerTest(unittest.TestCase):
    def setUp(self):
        server = self.enterContext(subprocess.Popen([SERVER, "0", "60"], stdout=subprocess.PIPE))
        self.addCleanup(server.terminate)
        self.port = int(server.stdout.readline().split()[-1])

    def join(self, *details):
        player = Player(self.port, *details)
        self.addCleanup(player.socket.close)
        return player

    def test_each_client_gets_the_room_in_its_own_width_and_colors(self):
        words = set()
        for width, terminal, amber in [
            (30, b"dumb", " amber"),
            (40, b"ANSI", "\x1b[0;1;33mamber"),
            (80, b"xterm-256color", "\x1b[0;38;5;214mamber"),
            (255, b"xterm-direct", "\x1b[0;38;2;255;175;0mamber"),
        ]:
            player = self.join("Ann", width, 24, terminal)
            self.assertIn(amber, player.room)
            self.assertLessEqual(max(map(len, rows(player.room))), width)
            words.add(tuple(" ".join(rows(player.room)).split()))

            # Each message of the negotiation came once, even after a further turn.
            player.enter("look")
            self.assertEqual(player.commands, list(player.answers))
        self.assertEqual(len(words), 1)

    def test_the_room_is_prose_and_the_map_is_fixed(self):
        player = self.join("Ann", 36, 24, b"dumb")
        self.assertEqual(
            rows(player.enter("look")),
            [
                "The Lantern Room",
                "",
                "A ring of amber lanterns sways from",
                "the rafters, though there is no",
                "wind. Moss has crept in under the",
                "door and climbed halfway up the far",
                "wall. On a desk lie:",
                "  - A keeper's log, open at the last",
                "    night that anyone trimmed the",
                "    wicks",
                "  - A map of the island",
                "> ",
            ],
        )
        self.assertEqual(
            rows(player.enter("map")),
            ["[Jetty]--[Path]--[Stairs]--[Lantern>", "            |", "         [Cellar]", "> "],
        )

    def test_a_reader_loses_nothing_while_another_player_talks(self):
        ann = self.join("Ann", 200, 200, b"dumb")
        whole_log = " ".join(rows(ann.enter("read"))).split()
        bob = self.join("Bob", 40, 12, b"xterm")
        self.assertEqual(rows(ann.read_to_prompt()), ["", "Bob arrives.", "> "])

        page, seen = rows(bob.enter("read")), []
        while page[-1] == MORE:
            self.assertEqual(len(page), 12)
            seen += page[:-1]
            ann.enter("say \x1b[2Jhello")
            self.assertEqual(rows(bob.read_to_prompt()), ["", "Ann says: hello", MORE])
            page = rows(bob.enter(""))
        self.assertEqual(" ".join(seen + page).split(), whole_log)

    def test_a_reader_is_answered_at_once_and_loses_nothing(self):
        ann = self.join("Ann", 40, 12, b"xterm")
        page, seen = rows(ann.enter("read")), []
        while page[-1] == MORE:
            seen += page[:-1]
            self.assertEqual(rows(ann.enter("say hello")), ["You speak.", MORE])
            page = rows(ann.enter(""))
        whole_log = rows(self.join("Bob", 40, 1000, b"xterm").enter("read"))
        self.assertEqual(seen + page, whole_log)

    def test_each_player_repeats_their_own_last_command(self):
        ann = self.join("Ann", 80, 24, b"dumb")
        bob = self.join("Bob", 80, 24, b"dumb")
        ann.read_to_prompt()
        ann.enter("say hello")
        bob.read_to_prompt()
        self.assertEqual(rows(bob.enter("help")), [HELP, "> "])
        self.assertEqual(rows(ann.enter("!")), ["say hello", "You speak.", "> "])
        self.assertEqual(rows(bob.read_to_prompt()), ["", "Ann says: hello", "> "])
        self.assertEqual(rows(bob.enter("!")), ["help", HELP, "> "])

    def test_a_password_is_not_repeated(self):
        self.assertEqual(rows(self.join("Ann", 80, 24, b"dumb").enter("!")), [HELP, "> "])

    def test_a_player_named_quit_stays_connected(self):
        player = self.join("quit", 80, 24, b"dumb")
        self.assertEqual(rows(player.enter("!")), [HELP, "> "])
        self.assertEqual(rows(player.enter("look"))[0], "The Lantern Room")

    def test_a_password_that_comes_with_the_name_is_not_repeated(self):
        with socket.create_connection(("127.0.0.1", self.port), timeout=20) as raw, raw.makefile("rb") as text:
            raw.sendall(b"Cy\r\nxyzzy\r\n!\r\nmap\r\n!\r\nquit\r\n")
            shown = text.read()
        self.assertNotIn(b"xyzzy", shown)
        self.assertEqual(shown.count(b"[Cellar]"), 2)

    def test_a_synch_leaves_the_next_command_alone(self):
        # Telnet's Synch is IAC DM, sent as urgent data. Clients differ in which byte they mark.
        for urgent, rest in [(b"\xff\xf2", b""), (b"\xff", b"\xf2")]:
            player = self.join("Ann", 80, 24, b"dumb")
            player.socket.send(urgent, socket.MSG_OOB)
            player.socket.sendall(rest)
            self.assertEqual(rows(player.enter("look"))[0], "The Lantern Room")

    def test_a_password_that_is_not_utf8_is_asked_for_again(self):
        player = self.join("Ann", 80, 24, b"dumb", "пароль".encode("cp1251"))
        refusal = "That line isn't UTF-8. Set your client to UTF-8, and try again."
        self.assertEqual(rows(player.room), ["", refusal, "Password (any will do): "])
        self.assertNotIn(b"\xff\xfc\x01", player.commands)  # Typing is still hidden.
        self.assertIn("The Lantern Room", rows(player.enter("пароль")))

    def test_a_raw_connection_is_greeted_in_plain_text(self):
        with socket.create_connection(("127.0.0.1", self.port), timeout=20) as raw, raw.makefile("rb") as text:
            self.assertEqual(text.readline(), b"\xff\xfd\x1f\xff\xfd\x18Welcome to the Lighthouse.\r\n")
            raw.sendall(b"Cy\nxyzzy\n" + b"x" * 100_000 + b"\nquit\n")
            rest = text.read()
        self.assertNotIn(b"\x1b", rest)
        self.assertIn(b"That line is too long.\r\n", rest)
        self.assertTrue(rest.endswith(b"Goodbye.\r\n"))


unittest.main()

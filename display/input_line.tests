fn drawn(prompt: Str, typing: Str) -> (Text, Size) {
  line = InputLine.new(parse(prompt), typing)
  client = Client { width: 8, height: 24, colors: :plain, is_input_hidden: false }
  (line.drawing(client), line.height(client.width))
}

test drawn {
  "", ""              => ("", 0)
  "> ", "say hello"   => ("> say\r\nhello", 2)
  "hp 9\n", ""        => ("hp 9\r\n", 2)
  "hp 9\n", "look"    => ("hp 9\r\nlook", 2)
  "  hp>", "go"       => ("  hp>go", 1)
  "  hp>", "north"    => ("hp>north", 2)
  "ok\n", "    north" => ("ok\r\nnorth", 3)
  "  healthy", "?"    => ("healthy?", 1)
}

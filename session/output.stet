// Draws the rows of messages, and works out how many a page has room for.

part of telnet

fn Session.is_paused(self) -> Bool { @pager.size() > 0 }

// Draws the pager's newer text until the page has no room for what comes next.
fn Session.fill_page(edit self) {
  spec room = room_after(old @pager.rows_used, (old self).page_size())
  spec text = (old @pager).newer()
  spec width = (old self).client().width
  spec all_sent = old @outbox + page_of(text, (old self).client(), room)
  spec all_rows = old @pager.rows_used + row_count_of(text, width, room)

  claim @outbox == all_sent and @pager.rows_used == all_rows
  claim @pager.newer() == rest_of(text, width, room) and @pager.older() == (old @pager).older()

  client = @client()
  page = @page_size()
  loop {
    spec room_left = room_after(@pager.rows_used, page)

    invariant @outbox + page_of(@pager.newer(), client, room_left) == all_sent
    invariant @pager.rows_used + row_count_of(@pager.newer(), width, room_left) == all_rows
    invariant rest_of(@pager.newer(), width, room_left) == rest_of(text, width, room)

    @draw_row(@pager.next_row(client.width, page) else break)
  }
}

// Draws all of a message, whatever room there is, and returns how many rows it took.
fn Session.draw_whole(edit self, message: [Cell]) -> Size {
  claim @outbox == old @outbox + whole_of(message, @client())
  claim result == rows_of(message, @client().width).size

  width = @client().width
  var rest: [Cell] = message, row_count = 0
  spec all_sent = @outbox + whole_of(message, @client())
  while not rest.is_empty() {
    invariant @outbox + whole_of(rest, @client()) == all_sent
    invariant row_count + rows_of(rest, width).size == rows_of(message, width).size

    row = first_row(rest, width)

    // Most rows add nothing to their text, and needn't be copied.
    if row.padding == 0 and row.ending == :whole {
      @draw_row(rest[row.start..row.end])
    } else {
      @draw_row(row.cells(rest))
    }

    rest = rest[row.next..]
    row_count += 1
  }

  row_count
}

// The prompt and the player's typing count, since the next row would leave them on the screen.
fn Session.has_room_for(self, first: Cell) -> Bool {
  @page_size().has_room_for(first, @pager.rows_used + @input_height())
}

fn Session.page_size(self) -> PageSize {
  claim result.height == page_height(@prompt, @editor.visible_text(), @client())
  claim result.height_without_typing == page_height(@prompt, "", @client())

  typing = @editor.visible_text()
  height_without_typing = page_height(@prompt, "", @client())
  height = if typing.is_empty() {
    height_without_typing
  } else {
    page_height(@prompt, typing, @client())
  }

  PageSize { height, height_without_typing }
}

// A page leaves room for either prompt, with this typing after it. But it has a row however small
// the window is, so that Enter always gets somewhere.
fn page_height(prompt: [Cell], typing: Str, client: Client) -> Height {
  spec tallest = max(
    InputLine.new(prompt, typing).height(client.width),
    InputLine.new(more_prompt, typing).height(client.width),
  )

  claim if tallest < client.height { result + tallest == client.height } else { result == 1 }

  for_game = InputLine.new(prompt, typing).height(client.width)
  for_pager = InputLine.new(more_prompt, typing).height(client.width)
  max(client.height - max(for_game, for_pager), 1)
}

fn Session.draw_row(edit self, row: [Cell]) {
  claim @outbox == old @outbox + drawing_of(row, @client().colors) + "\r\n"

  @outbox.extend(draw(row, @client().colors))
  @outbox.extend("\r\n")
}

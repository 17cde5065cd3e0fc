// Draws the rows of messages, and stops when the page is full.

part of telnet

fn Session.is_paused(self) -> Bool { @pager.size() > 0 }

// Draws the pager's newer text until the page has no room for what comes next.
fn Session.fill_page(edit self) {
  spec room = room_after(old @pager.rows_used, (old self).page_size())
  spec text = (old @pager).newer()
  spec width = (old self).client().width
  spec all_sent = old @outbox + page_of(text, (old self).client(), room)
  spec all_rows = old @pager.rows_used + row_count_of(text, width, room)

  claim @outbox == all_sent and @pager.rows_used == all_rows
  claim @pager.newer() == rest_of(text, width, room) and @pager.older() == (old @pager).older()

  client = @client()
  page = @page_size()
  loop {
    spec room_left = room_after(@pager.rows_used, page)

    invariant @outbox + page_of(@pager.newer(), client, room_left) == all_sent
    invariant @pager.rows_used + row_count_of(@pager.newer(), width, room_left) == all_rows
    invariant rest_of(@pager.newer(), width, room_left) == rest_of(text, width, room)

    @draw_row(@pager.next_row(client.width, page) else break)
  }
}

// The prompt and the player's typing count, since the next row would leave them on the screen.
fn Session.has_room_for(self, first: Cell) -> Bool {
  @page_size().has_room_for(first, @pager.rows_used + @input_rows())
}

fn Session.page_size(self) -> PageSize {
  claim result.rows == page_rows(@prompt, @editor.visible_text(), @client())
  claim result.rows_without_typing == page_rows(@prompt, "", @client())

  typing = @editor.visible_text()
  rows_without_typing = page_rows(@prompt, "", @client())
  rows = if typing.is_empty() { rows_without_typing } else { page_rows(@prompt, typing, @client()) }
  PageSize { rows, rows_without_typing }
}

// A page leaves room for either prompt, with this typing after it. But it has a row however small
// the window is, so that Enter always gets somewhere.
fn page_rows(prompt: [Cell], typing: Str, client: Client) -> Height {
  spec tallest =
    max(prompt_height(prompt, typing, client), prompt_height(more_prompt, typing, client))

  claim if tallest < client.height { result + tallest == client.height } else { result == 1 }

  reserved = max(prompt_height(prompt, typing, client), prompt_height(more_prompt, typing, client))
  max(client.height - reserved, 1)
}

fn Session.draw_row(edit self, row: [Cell]) {
  claim @outbox == old @outbox + drawing_of(row, @client().colors) + "\r\n"

  @outbox.extend(draw(row, @client().colors))
  @outbox.extend("\r\n")
}

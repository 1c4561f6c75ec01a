// One command: where it stands, its slots, and what can be done about them.
import calls
import router
import widgets/dialog
import ../../share/book { Book }
import ../../share/command { Command }
import ../../share/standing
import ../../share/utc
import ../../src/account
import ../../src/board
import ../../src/commands
import ./command_slots { CommandSlots }
import ./layout { Shell }
import ./notice_alert { NoticeAlert }
import ./parts { StandingBadge, time_left }

view CommandScreen(id: Int) at "/commands/{id}" in Shell {
  live me = await Server.account.me()
  live book = await Server.board.current()
  live file = await Server.commands.one(id)

  // Whatever says where to send, or changes the command, goes by the book's copy. After Back with
  // no server, the file's may be older. Only the file has a command that has left the book.
  live command = @book.commands.first_where(it => it.id == id) else @file.command

  <title>{@command.title()}</title>
  <main class="flow">
    <header>
      <hgroup class="row">
        <h1>{@command.title()}</h1>
        <StandingBadge standing={standing.of(@book, @command)}/>
      </hgroup>
      if @file.may_change {
        <a class="button" href="/commands/{id}/edit">"Edit"</a>
        <WithdrawButton command={@command}/>
      }
    </header>
    if @command.notice is some(notice) {
      <NoticeAlert book={@book} command={@command} notice={notice} my_id={@me.id}/>
    }
    <div class="with-aside">
      <CommandSlots
        book={@book}
        command={@command}
        may_change={@file.may_change}
        is_coordinator={@me.is_coordinator}
      />
      // These are all from the file, since the book has no notes.
      <Facts
        book={@book}
        command={@file.command}
        operator={@file.operator}
        notes={@file.details.notes}
      />
    </div>
  </main>
}

view Facts(book: Book, command: Command, operator: Str, notes: Str) {
  <dl class="card facts">
    <dt>"Deadline"</dt>
    <dd>"{utc.day_and_clock(command.request.deadline)} UTC"</dd>
    if time_left(book, command) is some(text) { <dd class="muted">{text}</dd> }
    <dt>"Operator"</dt>
    <dd>{operator}</dd>
    <dt>"In view"</dt>
    <dd>{command.request.tick_count().with_noun("slot", "slots")}</dd>
    if not notes.is_blank() {
      <dt>"Maneuver notes (private)"</dt>
      <dd>{notes}</dd>
    }
  </dl>
}

view WithdrawButton(command: Command) {
  live decision = calls.deciding_on(command.version())

  action withdraw() {
    skip if running

    detail = "It leaves the book, and its slots are free for others."
    if await dialog.confirm(
      "Withdraw {command.title()}?",
      detail,
      accept: "Withdraw it",
      is_destructive: true,
    ) {
      await Server.commands.withdraw(@decision.seen)
      router.push("/")
    }
  }

  <button on.click={withdraw()}>"Withdraw"</button>
}

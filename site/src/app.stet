import icons { Icon }
import widgets/shortcuts { Command }
import widgets/toasts
import widgets/tooltips
import ./rules/mark { Tool }
import ./rules/seat { Seat }
import ./studio
import ./views/guest_panel { GuestPanel }
import ./views/notices { SharedNotice }
import ./views/printing { Printing }
import ./views/seat_view { SeatView }
import ./views/setup_panel { SetupPanel }
import ./views/sheet_panel { SheetPanel }
import ./views/toolbar { Toolbar }
import ./views/turntable { Turntable }

type Shortcut = undo | redo | cancel | print | pick(Tool)

const commands: List<Command<Shortcut>> = [
  Command { id: :undo, label: "Undo", keys: "mod+z" },
  Command { id: :redo, label: "Redo", keys: "mod+shift+z" },
  Command { id: :redo, label: "Redo", keys: "mod+y" },
  Command { id: :cancel, label: "Drop the stroke", keys: "escape" },
  Command { id: :print, label: "Print", keys: "mod+p" },
  Command { id: :pick(:brush), label: "Brush", keys: "b" },
  Command { id: :pick(:feather), label: "Feather", keys: "f" },
  Command { id: :pick(:name), label: "Name", keys: "n" },
  Command { id: :pick(:eraser), label: "Eraser", keys: "e" },
]

var listener = shortcuts.Listener()

fn press(key: KeyEvent) {
  match @listener.press(key, commands) else return {
    :undo => studio.step_back()
    :redo => studio.step_forward()
    :cancel => studio.cancel_mark()
    :print => printing.open_dialog()
    :pick(tool) => toolbar.pick_tool(tool)
  }
}

view Page() {
  <div class="page dark" on.keydown={press(event)}>
    <Masthead/>
    <main>
      <Toolbar/>
      <div class="desk">
        for seat in Seat.all { <SeatView seat={seat}/> }
        <SharedNotice/>
        <GuestPanel/>
        <SetupPanel/>
      </div>
      <div class="results"><Turntable/><SheetPanel/></div>
    </main>
    <Printing/>
    <tooltips.Tooltips/>
    <toasts.ToastList/>
  </div>
}

view Masthead() {
  <header class="masthead">
    <hgroup>
      <h1>"Two Pictures, One Fan"</h1>
      <p>"Draw on the fan from each seat, and print one sheet that folds into both pictures."</p>
    </hgroup>
    <div class="actions">
      <button class="ghost" disabled={not studio.can_undo} on.click={studio.step_back()}>
        <Icon name={icons.undo_2}/>
        "Undo"
      </button>
      <button class="ghost" disabled={not studio.can_redo} on.click={studio.step_forward()}>
        <Icon name={icons.redo_2}/>
        "Redo"
      </button>
      <button class="primary" on.click={printing.open_dialog()}>
        <Icon name={icons.printer}/>
        "Print…"
      </button>
    </div>
  </header>
}

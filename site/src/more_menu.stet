// Backups, printing and help.
import browser
import icons { Icon }
import json
import uploads
import widgets/dialog
import widgets/menus
import widgets/shortcuts
import widgets/toasts
import ./calendar { Brush }
import ./commands
import ./plan { Plan }
import ./planner

pub view MoreMenu() {
  var shows_backup = false
  var shows_keys = false

  <menus.Menu class="ghost icon" aria-label="More">
    view label() { <Icon name={icons.ellipsis}/> }
    <menus.MenuItem on.click={Window.print()}>"Print the year"</menus.MenuItem>
    <menus.MenuItem on.click={@shows_backup = true}>"Back up or restore"</menus.MenuItem>
    <menus.MenuItem on.click={@shows_keys = true}>"Keyboard shortcuts"</menus.MenuItem>
    <menus.MenuItem on.click={erase_year()}>"Erase all leave in {planner.title}"</menus.MenuItem>
  </menus.Menu>
  if @shows_backup { <BackupDialog on.close={@shows_backup = false}/> }
  if @shows_keys { <KeysDialog on.close={@shows_keys = false}/> }
}

fn erase_year() {
  days = planner.days
  planner.update(plan => plan.paint(days, Brush { kind: none }))
  toasts.show("{planner.title} has no leave now.")
}

view BackupDialog(on.close) {
  var is_refused = false

  action restore(file: File) {
    skip if running

    text = await Files.read_text(file)
    backup = json.try_decode<Plan>(text else "") else {
      @is_refused = true
      return
    }

    planner.update(plan => plan = backup)
    toasts.show("Your backup is restored.", kind: :success)
    await on.close()
  }

  fn download() {
    Files.download(File([json.encode(planner.plan)], "year-of-days-off.json"))
  }

  <dialog.Dialog aria-label="Back up or restore" on.close={on.close()}>
    <div class="stack">
      <h2>"Back up or restore"</h2>
      <p>
        "Your plan is kept only in this browser. Restoring a backup replaces it, which you can undo."
      </p>
      if @is_refused {
        <p class="alert danger" role="alert">"That file isn't a backup from this page."</p>
      }
      <div class="row">
        <button class="primary" on.click={download()}>"Save a backup"</button>
        <uploads.FileButton
          accept=".json"
          multiple={false}
          on.files={for file in value { restore(file) }}
        >
          "Restore"
        </uploads.FileButton>
        <button class="ghost end" on.click={on.close()}>"Close"</button>
      </div>
    </div>
  </dialog.Dialog>
}

view KeysDialog(on.close) {
  <dialog.Dialog aria-label="Keyboard shortcuts" on.close={on.close()}>
    <div class="stack">
      <h2>"Keyboard shortcuts"</h2>
      <p>
        "In the calendar, move with the arrows, and hold Shift to sweep. Enter paints, and Escape cancels."
      </p>
      <shortcuts.Sheet commands={commands.commands}/>
      <div class="row"><button class="end" on.click={on.close()}>"Close"</button></div>
    </div>
  </dialog.Dialog>
}

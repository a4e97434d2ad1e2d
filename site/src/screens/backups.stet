import browser
import router
import uploads
import widgets/dialog
import widgets/toasts
import ../app { Layout }
import ../desk
import ../rules/backup { read_backup, write_backup }
import ../rules/calendar { date_of }
import ../rules/register { Register }
import ../rules/sample { sample_register }
import ../store { unread_text }

// While the save is damaged, this would only give the sample.
fn download() {
  desk.catch_up()
  if desk.is_unreadable { return }
  Files.download(File([write_backup(desk.register)], "light-register-{date_of(desk.today)}.json"))
}

fn download_unread() {
  desk.catch_up()
  text = unread_text() else return
  Files.download(File([text], "light-register-unread-{date_of(desk.today)}.txt"))
}

action restore(file: File) {
  skip if running

  if await Files.read_text(file) is some(text) and read_backup(text) is some(found) {
    replace_with(found, "a backup of {found.items.size.with_noun("object", "objects")}")
  } else {
    toasts.show("That file isn't a register, or it's damaged. Nothing was changed.", kind: :error)
  }
}

action replace_with(other: Register, name: Text) {
  skip if running

  if await dialog.confirm(
    "Replace the register with {name}?",
    accept: "Replace it",
    is_destructive: true,
  ) {
    desk.replace_all(other)
    router.push("/")
  }
}

// This asks nothing, so it only ever replaces the sample.
fn leave_the_sample() {
  desk.catch_up()
  if desk.is_first_visit { desk.replace_all(Register()) }
  router.push("/")
}

view Backups() at "/backups" in Layout {
  <title>"Backups · Light Register"</title>
  <header>
    <hgroup>
      <h1>"Backups"</h1>
      <p>"The register is kept only in this browser, and clearing the browser's data erases it."</p>
    </hgroup>
  </header>
  <ul class="list">
    <li>
      <div>"Keep a copy" <small>"One file with every object, reading and showing."</small></div>
      <button class="primary" disabled={desk.is_unreadable} on.click={download()}>
        "Download a backup"
      </button>
    </li>
    <li>
      <div>"Restore a copy" <small>"This also moves a register to another computer."</small></div>
      <uploads.FileButton
        accept=".json,application/json"
        multiple={false}
        on.files={for file in value { restore(file) }}
      >
        "Open a backup"
      </uploads.FileButton>
    </li>
    <li>
      <div>"Start afresh" <small>"No objects, cases or exhibitions."</small></div>
      <button on.click={replace_with(Register(), "an empty one")}>"Empty the register"</button>
    </li>
    <li>
      <div>"Look around" <small>"An invented museum to try things in."</small></div>
      <button on.click={replace_with(sample_register(desk.today), "the sample")}>
        "Load the sample"
      </button>
    </li>
  </ul>
}

// Says so whenever what's on the screen isn't what the browser has saved.
pub view StorageNotice() {
  if desk.has_failed {
    <p class="alert danger" role="alert">
      <span>
        "This browser couldn't save your last change. "
        if desk.is_overtaken {
          "Another tab has saved since. Reloading shows its work, and loses what's unsaved here. "
        }
        if not desk.is_unreadable { <a href="/backups">"Download a backup now."</a> }
      </span>
    </p>
  }
  if desk.is_unreadable {
    <div class="alert danger row spread" role="alert">
      <span>
        "The saved register can't be read, so nothing can be changed. "
        if not desk.has_failed { "This is the sample. " }
        <a href="/backups">"Restore a backup."</a>
      </span>
      <button class="small" on.click={download_unread()}>"Download the unread text"</button>
    </div>
  } else if desk.is_first_visit and not desk.has_failed {
    <div class="alert row spread">
      <span>
        "This is an invented museum. Try extending an exhibition, or correcting a reading."
      </span>
      <button class="small" on.click={leave_the_sample()}>"Start my own register"</button>
    </div>
  }
}

// Takes a job out of this browser as a file, and brings one in.
import browser
import icons { Icon }
import json
import uploads
import widgets/dialog
import widgets/menus
import widgets/toasts
import ../desk
import ../example
import ../job { Job }
import ../job_file { read_job }
import ../printer { Printer }

var chosen: File? = none

// A question that the file button's own handler asks may be declined, as if its field had gone.
task open_chosen {
  restart on @chosen

  if @chosen is some(file) { await open_job(file) }
}

fn may_replace(incoming: Job, name: Str) -> Bool {
  if not desk.would_lose_work(incoming) { return true }
  loss = if desk.is_unreadable {
    "The job that couldn't be read will be gone"
  } else {
    "Undo can bring your job back until you make {desk.undo_steps} more changes, reload the page, "
      + "or make a change in another tab. Then it's gone"
  }

  await dialog.confirm(
    "Replace your job with {name}?",
    detail: "{loss}, unless you've downloaded it.",
    accept: "Replace my job",
    decline: "Keep my job",
    is_destructive: true,
  )
}

fn open_job(file: File) {
  text = await Files.read_text(file) else ""
  opened = read_job(text) catch mistake {
    toasts.show("That file isn't a job that this page can read: {mistake.message}", kind: :error)
    return
  }

  if not await may_replace(opened, "the one in this file") { return }
  toasts.show(match desk.replace_job(opened) {
    :unchanged => "Nothing changed. That job is already open."
    :undoable => "The job is open. Undo brings back the one before."
    :for_good => "The job is open."
  })
}

// The job that a browser keeps isn't held to a file's rules, so it may not open again.
fn download_job() {
  text = json.encode(desk.kept)
  Files.download(File([text], "blade-job.json"))
  _ = read_job(text) catch mistake {
    toasts.show(
      "That file won't open. Mend this, and download it again: {mistake.message}",
      kind: :warning,
      duration: 0s,
    )
  }
}

action start_over() {
  skip if running

  if not await may_replace(example.first_job(), "the example") { return }
  toasts.show(match desk.replace_job(example.first_job()) {
    :unchanged => "Nothing changed. This is already the example."
    :undoable => "This is the example again. Undo brings back your job."
    :for_good => "This is the example again."
  })
}

pub view FileMenu() {
  <uploads.FileButton
    class="ghost icon"
    aria-label="Open a job"
    data-tip="Open a job"
    accept=".json"
    multiple={false}
    on.files={@chosen = value.first()}
  >
    <Icon name={icons.folder_open}/>
  </uploads.FileButton>
  <menus.Menu class="ghost icon" aria-label="More">
    view label() { <Icon name={icons.ellipsis}/> }
    <menus.MenuItem on.click={download_job()}>"Download this job"</menus.MenuItem>
    <menus.MenuItem on.click={Printer.print()}>"Print"</menus.MenuItem>
    <menus.MenuItem on.click={start_over()}>"Go back to the example"</menus.MenuItem>
  </menus.Menu>
}

fn download_unreadable() {
  if desk.stored_text() is some(text) { Files.download(File([text], "unreadable-blade-job.json")) }
}

pub view UnreadableNotice() {
  <div class="alert danger unreadable" role="alert">
    <span>"The job that was saved here couldn't be read, so this is the example."</span>
    <span class="screen-only">"Your next change replaces it."</span>
    <button class="small screen-only" on.click={download_unreadable()}>
      "Download the kept text"
    </button>
  </div>
}

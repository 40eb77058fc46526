// Takes a job out of this browser as a file, and brings one in.
import browser
import icons { Icon }
import json
import uploads
import widgets/menus
import widgets/toasts
import ../desk
import ../example
import ../job_file { read_job }
import ../printer { Printer }

action open_job(file: File) {
  queue if running

  text = await Files.read_text(file) else ""
  opened = read_job(text) catch mistake {
    toasts.show("That file isn't a job that this page can read: {mistake.message}", kind: :error)
    return
  }

  desk.keep(opened)
  toasts.show("The job is open. Undo brings back the one before.")
}

// The job that a browser keeps isn't held to a file's rules, so it may not open again.
fn download_job() {
  text = json.encode(desk.kept)
  Files.download(File([text], "blade-job.json"))
  _ = read_job(text) catch mistake {
    toasts.show(
      "That file won't open. Mend this, and download it again: {mistake.message}",
      kind: :warning,
      duration: 0s,
    )
  }
}

fn start_over() {
  desk.keep(example.first_job())
  toasts.show("This is the example again. Undo brings back your job.")
}

pub view FileMenu() {
  <uploads.FileButton
    class="ghost icon"
    aria-label="Open a job"
    data-tip="Open a job"
    accept=".json"
    multiple={false}
    on.files={for file in value { open_job(file) }}
  >
    <Icon name={icons.folder_open}/>
  </uploads.FileButton>
  <menus.Menu class="ghost icon" aria-label="More">
    view label() { <Icon name={icons.ellipsis}/> }
    <menus.MenuItem on.click={download_job()}>"Download this job"</menus.MenuItem>
    <menus.MenuItem on.click={Printer.print()}>"Print"</menus.MenuItem>
    <menus.MenuItem on.click={start_over()}>"Go back to the example"</menus.MenuItem>
  </menus.Menu>
}

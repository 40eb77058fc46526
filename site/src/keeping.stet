// Where the browser keeps the job.
import page
import storage
import ./example
import ./job { Job }

const job_key = "job"

// What one of the browser's areas has. The example stands in for a job that's missing or
// unreadable.
data Stored { area: page.StorageArea, job: Job, is_unreadable: Bool }

// `on.outside_change` runs when another tab has changed the job.
pub helper kept_job(on.outside_change) {
  // Of the browser's areas, only `:unsent` keeps the latest saves through a crash.
  live slot = storage.slot(
    job_key,
    example.first_job(),
    area: :unsent,
    on.outside_change: on.outside_change(),
  )

  // Older versions of the page kept the job here. It's never written, and stands in until a save.
  live older_slot = storage.slot(job_key, example.first_job(), area: :local)

  live stored = if @slot.found is not none or @slot.is_unreadable {
    Stored { area: :unsent, job: @slot.value, is_unreadable: @slot.is_unreadable }
  } else {
    Stored { area: :local, job: @older_slot.value, is_unreadable: @older_slot.is_unreadable }
  }

  pub live job = @stored.job
  pub live is_unreadable = @stored.is_unreadable

  // The job's text just as the browser has it, even if it can't be read.
  pub fn text() -> Text? { Storage.get(@stored.area, job_key) }

  pub fn save(changed: Job) {
    // A slot won't write its default over text that it can't read, so that goes first.
    if @is_unreadable and changed == example.first_job() {
      _ = Storage.set(:unsent, job_key, none)
      @slot.read_again()
    }

    @slot.set(changed)
  }
}

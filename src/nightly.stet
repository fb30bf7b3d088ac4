// The nightly merge. Each channel's is a job of its own, so one that fails holds up no other.
import json { Json }
import tasks
import zone
import server/db { Tx }
import server/http
import server/jobs
import server/jobs_sql
import ./channels
import ./stalls
import ./timelines

const hour_in_utc = 2

data Merge { channel_id: Int }
Merge is Json { is_saved = true }

data Merges {}

Merges is jobs_sql.Queue<Text> {
  name = "merges"
  Value = Merge
}

pub fn add_work(edit router: http.Router<Text>) {
  router.background(() => {
    jobs_sql.daily("nightly merge", zone.Zone.new_utc(), queue_merges, hour: hour_in_utc)
  })

  router.background(run_merges)
}

fn queue_merges(edit tx: Tx) {
  for channel_id in channels.all_ids(edit tx) {
    Merges {}.add(edit tx, "{channel_id}", Merge { channel_id })
  }
}

fn run_merges() {
  options = jobs.Options {
    give_up: :after(24h),  // By then the next night's job has taken over.
    max_concurrent: 2,     // This leaves half of the turns in `channels.change` to editors.
    try_timeout: stalls.max_change_time,
    limits: tasks.Limits { cpu: :total(20s) },
  }

  // Merging again does no harm, so a try that's repeated after a crash needs no key.
  Merges {}.run_calls(:exact, (_: Text, job: jobs.Job<Merge>) => {
    channels.change(job.value.channel_id, (tx, channel) => {
      _ = timelines.remerge(edit tx, channel)
    })
  }, options)
}

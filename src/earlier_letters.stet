// Earlier releases kept each unsent letter as a job of its own, and sent them in any order. This
// moves those into the backlogs.
import json { Json }
import server/backend { Tx }
import server/jobs
import server/rules { no_caller }
import ./backlog { News }
import ./outbox
import ./state { database, State }

data Letter { outing_id: Text, member_id: Text, news: News }
Letter is Json { is_saved = true }

data Letters {}

Letters is jobs.Queue {
  name = "letters"
  Value = Letter
}

// Call this before serving, so that they're ahead of any new news.
pub fn adopt() {
  queues = database.jobs()
  if queues.count(Letters {}) + queues.count_given_up(Letters {}) == 0 { return }
  database.change(no_caller(), (db, tx) => {
    Letters {}.retry_all_now(edit tx)  // This brings back those that were given up.
    for job in take_all(db, edit tx).sorted_by(it => it.added_at) {
      outbox.enqueue(edit db, edit tx, job.value.outing_id, job.value.member_id, job.value.news)
    }
  })
}

fn take_all(db: State, edit tx: Tx) -> List<jobs.Job<Letter>> {
  var found = List<jobs.Job<Letter>>()
  for row in db.outings.all() {
    id = row.key()
    var owners = row.value().front.keys().map(passenger => Text("{id}/corrected/{passenger}"))
    owners.extend([Text("{id}/confirmed"), Text(id)])
    for owner in owners {
      while Letters {}.first_for(tx, owner) is some(job) {
        Letters {}.cancel(edit tx, job)
        found.push(job)
      }
    }
  }

  found
}

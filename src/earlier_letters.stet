// Earlier releases kept each unsent letter as a job of its own, and sent them in any order. This
// moves those into the backlogs.
import json { Json }
import server/backend { Tx }
import server/jobs
import server/rules { no_caller }
import ./backlog { News }
import ./outbox
import ./outing { Outing }
import ./state { database, State }

data EarlierLetter { outing_id: Text, member_id: Text, news: News }
EarlierLetter is Json { is_saved = true }

data EarlierLetters {}

EarlierLetters is jobs.Queue {
  name = "letters"
  Value = EarlierLetter
}

// Call this before serving, so that they're ahead of any new news.
pub fn adopt() {
  queues = database.jobs()
  if queues.count(EarlierLetters {}) + queues.count_given_up(EarlierLetters {}) == 0 { return }
  database.change(no_caller(), (db, tx) => {
    EarlierLetters {}.retry_all_now(edit tx)  // This brings back those that were given up.
    for job in take_all(db, edit tx).sorted_by(it => it.added_at) {
      outbox.enqueue(edit db, edit tx, job.value.outing_id, job.value.member_id, job.value.news)
    }
  })
}

fn take_all(db: State, edit tx: Tx) -> List<jobs.Job<EarlierLetter>> {
  var found = List<jobs.Job<EarlierLetter>>()
  for row in db.outings.all() {
    for owner in owners_of(row.key(), row.value()) {
      while EarlierLetters {}.first_for(tx, owner) is some(job) {
        EarlierLetters {}.cancel(edit tx, job)
        found.push(job)
      }
    }
  }

  found
}

// A job is found by its owner, and those releases used three kinds, so that newer news could remove
// the letters that it replaced. A correction belonged to one passenger, who is in the outing's
// `front`. The letters of a confirmation had one owner between them, and all the rest had the id.
fn owners_of(id: Str, outing: Outing) -> List<Text> {
  corrections = outing.front.keys().map(passenger => Text("{id}/corrected/{passenger}"))
  corrections + [Text("{id}/confirmed"), Text(id)]
}

// Runs the built server on real sockets and files, with the largest tree and batches that it takes.
import exec
import json { Json }
import tasks
import unix
import web
import ./driver {
  add_coders, all_results, Answer, batch_size, Counts, counts_at, decide, Entry, log_in, Policy,
  result_of, set_quorum, start, submit, Titles, upload,
}

const tree_size = 10_000
const batches = 40
const open_phrases = 200_000

data Task is Json { id: Text, text: Text }
data Tasks is Json { tasks: List<Task> }
data History is Json { rounds: List<Policy> }

fn code(number: Int) -> Text { number.zero_pad(64) }

// Codes 0 to 8 are a chain of branches, and all of the others are occupations under 8.
fn upload_largest_tree(supervisor: web.Client) {
  title = Titles { en: "e".repeat(300), fr: "é".repeat(300) }
  codes = List.filled_by(tree_size, i => {
    Entry { code: code(i), parent: if i == 0 { "root" } else { code(min(i - 1, 8)) }, title }
  })

  upload(supervisor, codes)
}

// Submits a full batch, and passes `text_of` each answer's number in the whole survey.
fn submit_batch(supervisor: web.Client, batch: Int, text_of: fn(Int) -> Text) {
  submit(supervisor, batch_size, i => {
    number = batch * batch_size + i
    Answer { id: number.zero_pad(64), text: text_of(number) }
  })
}

// Has each coder decide on the task that has the most answers.
fn settle_first_task(coders: [web.Client]) {
  for coder in coders {
    decide(coder, coder.get_json<Tasks>("/tasks?limit=1000").tasks[0].id, code(9))
  }
}

// Submits a batch of the longest answers, in which nearly every run of words is the beginning of a
// settled phrase, and then one in which those phrases all match and cover each other. It takes the
// three batches after the usual ones.
fn submit_near_misses(supervisor: web.Client, coders: [web.Client]) {
  letters = List.filled_by(96, i => "{Char(u8(97 + (i * i + i / 26) % 26))}")
  submit_batch(supervisor, batches, number => "{letters[number % letters.size..].join(" ")} end")
  for i in 0..letters.size {
    id = (batches * batch_size + i).zero_pad(64)
    task = result_of(supervisor, id).phrase
    for coder in coders { decide(coder, task, code(9)) }
  }

  submit_batch(supervisor, batches + 1, number => "{letters.join(" ")} {number}")

  at_root = counts_at(supervisor, "root").own
  submit_batch(supervisor, batches + 2, number => "{letters.join(" ")} end {number % batch_size}")
  if counts_at(supervisor, "root").own != at_root {
    panic("an answer that's full of nested phrases has no evidence left")
  }
}

// Raises the quorum of a whole survey that's open, and lowers it again to settle the last phrase.
// It takes the batches after the near misses.
fn change_quorum_of_survey(supervisor: web.Client, coders: [web.Client]) {
  end = batches + 3 + open_phrases / batch_size
  for batch in batches + 3..end { submit_batch(supervisor, batch, number => "cook {number}") }
  last = (end * batch_size - 1).zero_pad(64)
  task = result_of(supervisor, last).phrase

  set_quorum(supervisor, 3)
  if supervisor.get_json<History>("/phrases/{task}").rounds != [Policy { quorum: 3 }] {
    panic("a higher quorum missed an open phrase")
  }

  for coder in coders { decide(coder, task, code(9)) }
  set_quorum(supervisor, 2)
  if result_of(supervisor, last).origin != "agreement" {
    panic("a lower quorum didn't code a phrase that meets it")
  }
}

fn wait_for_counts(supervisor: web.Client, expected: Counts) {
  for _ in 0..600 {
    if counts_at(supervisor, "root") == expected { return }

    _ = tasks.sleep(100ms)
  }

  panic("the waiting answers weren't sent down the tree")
}

fn main() {
  var server = start()
  sue = log_in("sue")
  upload_largest_tree(sue)
  coders = add_coders(sue)

  // The longest answers, and then some that begin like those at every word but never match.
  submit_batch(sue, 0, _ => "a ".repeat(100))
  settle_first_task(coders)
  submit_batch(sue, 1, number => "a ".repeat(98) + "{number}")

  submit_batch(sue, 2, _ => "baker")
  for batch in 3..batches { submit_batch(sue, batch, number => "baker {number}") }
  settle_first_task(coders)

  // The kill comes while those are being matched again.
  _ = exec.stop(server, :kill, 0s)
  server = start()

  // Two batches have been coded, and one matches nothing.
  wait_for_counts(sue, Counts { count: (batches - 2) * batch_size, own: batch_size })
  results = all_results(sue)
  agreed = results.count(answer => answer.origin == "agreement")
  if results.size != batches * batch_size or agreed != 2 * batch_size {
    panic("an answer or a code has been lost")
  }

  submit_near_misses(sue, coders)
  change_quorum_of_survey(sue, coders)

  // On Windows, :term is a kill.
  stopped = exec.stop(server, :term, 10s)
  if stopped is not :exited(0) and Process.system() is not :windows {
    panic("the server didn't stop cleanly")
  }
}

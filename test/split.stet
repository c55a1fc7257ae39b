// Splits a title of 50,000 answers on the built server, and does it again with a kill partway.
import exec
import json { Json }
import tasks
import web
import ./driver {
  add_coders, all_results, Answer, counts_at, decide, Entry, log_in, result_of, split, start,
  submit, Titles, upload,
}

const survey_size = 50_000

data Phrase is Json { is_split: Bool }
data Duties is Json { wordings: Int }

// Submits managers whose duties all differ, settles their title, and returns its id.
fn settle_managers(supervisor: web.Client) -> Text {
  title = Titles { en: "Managers", fr: "Gestionnaires" }
  upload(supervisor, [Entry { code: "60020", parent: "root", title }])
  submit(supervisor, survey_size, i => {
    Answer { id: "{i + 1}", text: "manager", duties: "task {i + 1}" }
  })

  phrase = result_of(supervisor, "1").phrase
  for coder in add_coders(supervisor) { decide(coder, phrase, "60020") }
  phrase
}

// Checks what has to hold from a split's first moment, and returns whether it's finished.
fn check_split(analyst: web.Client, title: Str) -> Bool {
  if counts_at(analyst, "root").count != survey_size {
    panic("an answer isn't counted exactly once")
  }

  if analyst.get_json<Duties>("/phrases/{title}/duties").wordings != survey_size {
    panic("a wording of duties has been lost")
  }

  export = all_results(analyst)
  if export.size != survey_size or Set.of(export.map(answer => answer.id)).size != survey_size {
    panic("the export doesn't have each answer once")
  }

  if export.any(answer => answer.outcome.code is not none) { panic("an answer has kept its code") }
  parts = Set.of(export.map(answer => answer.phrase))
  parts.size == survey_size and not parts.has(title)
}

fn split_to_the_end() {
  server = start("whole")
  sue = log_in("sue")
  title = settle_managers(sue)
  split(sue, title)

  // A split moves answers in the order of their ids.
  if result_of(sue, "9999").phrase == title or not check_split(sue, title) {
    panic("the reply came before the split was done")
  }

  _ = exec.stop(server, :kill, 0s)
}

fn split_with_a_kill() {
  first = start("killed")
  sue = log_in("sue")
  title = settle_managers(sue)
  _ = tasks.map_index(2, task => if task == 0 {
    split(sue, title) catch _ {}  // The kill cuts it off.
  } else {
    while not sue.get_json<Phrase>("/phrases/{title}").is_split {}
    _ = exec.stop(first, :kill, 0s)
  })

  second = start("killed")
  for _ in 0..100 {
    if check_split(sue, title) {
      _ = exec.stop(second, :kill, 0s)
      return
    }

    _ = tasks.sleep(500ms)
  }

  panic("the split wasn't finished after the restart")
}

fn main() {
  split_to_the_end()
  split_with_a_kill()
}

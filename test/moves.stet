// Codes many parts together on the built server, and times the moves of those that wait.
// slow/title_moves.stet does the same for titles.
import exec
import io
import tasks
import web
import ./driver {
  add_coders, Answer, counts_at, decide, Entry, log_in, result_of, set_quorum, split, start, submit,
  Titles, upload,
}

pub fn upload_tree(supervisor: web.Client) {
  title = Titles { en: "Job", fr: "Emploi" }
  parents: List<(Text, Text)> = [
    ("6", "root"),
    ("632", "6"),
    ("652", "6"),
    ("63200", "632"),
    ("63202", "632"),
    ("65201", "652"),
  ]

  upload(supervisor, parents.map(((code, parent)) => Entry { code, parent, title }))
}

pub fn choose_bakers(coders: [web.Client], phrases: [Text]) {
  for coder in coders {
    for phrase in phrases { decide(coder, phrase, "63202") }
  }
}

pub fn lower_quorum(supervisor: web.Client) {
  began = Clock.monotonic()
  set_quorum(supervisor, 2)
  took = Clock.monotonic() - began
  if took > 8s { panic("the new quorum took {took}") }
}

fn file_sizes(folder: Str) -> List<Int?> {
  io.list_names("./{folder}").map(name => io.stat("./{folder}/{name}")?.size)
}

// Expects that within 20 s each of these branches has this `own`, and the server is idle. Each step
// of its work is saved, so it's idle once its files have stayed the same for a second.
pub fn expect_moves(analyst: web.Client, folder: Str, expected: [(Text, Int)]) {
  deadline = Clock.monotonic() + 20s
  while Clock.monotonic() <= deadline {
    sizes = file_sizes(folder)
    has_moved = expected.all(((code, own)) => counts_at(analyst, code).own == own)
    _ = tasks.sleep(1s)
    if has_moved and file_sizes(folder) == sizes { return }
  }

  panic("the phrases in {folder} haven't all moved, or the server is still busy")
}

// Splits "manager", and gives it 500 short parts and 50,000 long ones, each with 25 of those inside
// it. Returns the short ones.
fn submit_parts(supervisor: web.Client) -> List<Text> {
  submit(supervisor, 1, _ => Answer { id: "title", text: "manager" })
  split(supervisor, result_of(supervisor, "title").phrase)
  submit(supervisor, 500, i => Answer { id: "short{i}", text: "manager", duties: "w{i}" })
  submit(supervisor, 50_000, k => {
    words = List.filled_by(25, j => "w{(k + 17 * j) % 500}")
    Answer { id: "long{k}", text: "manager", duties: "n{k} {words.join(" ")}" }
  })

  List.filled_by(500, i => result_of(supervisor, "short{i}").phrase)
}

fn code_parts(folder: Str, by_quorum: Bool) {
  server = start(folder)
  sue = log_in("sue")
  upload_tree(sue)
  if by_quorum { set_quorum(sue, 3) }
  choose_bakers(add_coders(sue), submit_parts(sue))
  if by_quorum { lower_quorum(sue) }
  expect_moves(sue, folder, [("632", 50_000), ("root", 1)])
  _ = exec.stop(server, :kill, 0s)
}

fn main() {
  code_parts("quorum", by_quorum: true)
  code_parts("decisions", by_quorum: false)
}

// Codes 10,000 titles together on the built server, and times the moves of the 190,000 that wait.
// It takes over a minute, so the gate leaves it out. README.md says how to run it.
import exec
import io
import /test/driver { add_coders, Answer, log_in, result_of, set_quorum, start, submit }
import /test/moves { choose_bakers, expect_moves, lower_quorum, upload_tree }

fn short_title(number: Int) -> Text { "field{number / 100} role{number % 100}" }

// Saves 10,000 titles that are one decision short of the quorum, and 190,000 that contain them.
fn save_titles() {
  server = start("titles")
  sue = log_in("sue")
  upload_tree(sue)
  set_quorum(sue, 3)
  submit(sue, 10_000, i => Answer { id: "short{i}", text: short_title(i) })
  submit(sue, 190_000, i => {
    Answer { id: "long{i}", text: "level{i / 10_000} {short_title(i % 10_000)}" }
  })

  choose_bakers(add_coders(sue), List.filled_by(10_000, i => result_of(sue, "short{i}").phrase))
  _ = exec.stop(server, :kill, 0s)
}

// What happens just after the reply.
type Sequel = nothing | kill | objection

fn code_titles(sequel: Sequel) {
  folder = sequel.name
  io.make_folders("./{folder}")
  for name in io.list_names("titles") { io.copy_file("titles/{name}", "./{folder}/{name}") }

  var server = start(folder)
  sue = log_in("sue")
  lower_quorum(sue)
  if sequel is :kill {
    _ = exec.stop(server, :kill, 0s)
    server = start(folder)
  }

  if sequel is :objection {
    phrase = result_of(sue, "short0").phrase
    _ = sue.post("/phrases/{phrase}/objection", :json(`{"code":"65201"}`))
    expect_moves(sue, folder, [("632", 189_981), ("6", 1), ("root", 19)])
    if result_of(sue, "long0").outcome.branch != "root" {
      panic("a phrase still goes by a code that was objected to")
    }
  } else {
    expect_moves(sue, folder, [("632", 190_000), ("root", 0)])
  }

  _ = exec.stop(server, :kill, 0s)
}

fn main() {
  save_titles()
  for sequel in Sequel.all { code_titles(sequel) }
}

// A split and a new quorum are finished by jobs, which their requests wait for. These tests take
// away the room for that work partway.
import json
import tasks
import server/scenarios { becomes_true, Reply, set_disk_fault, TestClient }
import ./scenes { phrase_of, quorums_of, send, send_duties, set_quorum, split_title, with_tree }

const survey_size = 1_000

// Returns the reply to a call that has to end within 15 s.
fn split_soon(supervisor: TestClient, title: Str) -> Reply {
  supervisor.with_timeout(15s).post("/phrases/{title}/split", "")
}

fn set_quorum_soon(supervisor: TestClient, quorum: Int) -> Reply {
  supervisor.with_timeout(15s).put("/policy", json.object().put("quorum", quorum).finish())
}

// Expects a 507, and returns whether it says that the work has begun and will finish.
fn says_begun(reply: Reply) -> Bool {
  expect reply.end is :status(507) and reply.text_at("error") == "full"
  message = reply.text_at("message")
  expect message.contains("begun") == message.contains("will finish when there's room")
  message.contains("begun")
}

// Returns how many answers are still in the phrase that they were split from.
fn left_in(analyst: TestClient, title: Str) -> Int {
  analyst.get("/answers?limit=1000").body.count(title)
}

fn root_count(analyst: TestClient) -> Int { analyst.get("/counts/root").int_at("count") }

fn quorum_in_force(analyst: TestClient) -> Int { analyst.get("/policy").int_at("quorum") }

test "a split that runs out of room gets 507, and is finished once there's room" with scenarios {
  with_tree(sue => {
    for first in 0..survey_size by 500 {
      send_duties(sue, List.filled_by(500, i => ("{first + i}", "manager", "d{first + i}")))
    }

    title = phrase_of(sue, "0")
    (reply, _) = tasks.all(
      () => split_soon(sue, title),
      () => {
        while phrase_of(sue, "0") == title {}
        set_disk_fault(:full)
      },
    )

    expect says_begun(reply) and 0 < left_in(sue, title) < survey_size
    expect sue.get("/phrases/{title}").json_at("is_split") == "true"
    expect root_count(sue) == survey_size
    expect says_begun(split_soon(sue, title))

    set_disk_fault(:ok)
    expect becomes_true(1m, () => phrase_of(sue, "999") != title)
    expect left_in(sue, title) == 0
    expect sue.get("/phrases/{title}/duties?limit=1000").body.count(`"phrase"`) == survey_size
    split_title(sue, title)
    expect root_count(sue) == survey_size
  })
}

test "a quorum that runs out of room gets 507, and is finished once there's room" with scenarios {
  with_tree(sue => {
    size = 2 * survey_size
    for first in 0..size by 500 {
      send(sue, List.filled_by(500, i => ("{first + i}", "job {first + i}")))
    }

    (reply, _) = tasks.all(
      () => set_quorum_soon(sue, 3),
      () => {
        while quorum_in_force(sue) != 3 {}
        set_disk_fault(:full)
      },
    )

    expect says_begun(reply) and quorum_in_force(sue) == 3
    expect quorums_of(sue, "0") == [3] and quorums_of(sue, "{size - 1}") == [2]
    expect not says_begun(set_quorum_soon(sue, 4)) and quorum_in_force(sue) == 3
    expect says_begun(set_quorum_soon(sue, 3))

    set_disk_fault(:ok)
    expect becomes_true(1m, () => quorums_of(sue, "{size - 1}") == [3])
    for answer in 0..size by 100 { expect quorums_of(sue, "{answer}") == [3] }
    set_quorum(sue, 4)
  })
}

// A split and a new quorum are finished by jobs, which their requests wait for. These tests take
// away the room for that work partway.
import json
import runtime
import tasks
import server/scenarios { becomes_true, kill, Reply, set_disk_fault, start, TestClient, wait }
import ./scenes {
  phrase_of, quorums_of, root_count, send, send_duties, set_quorum, split_title, with_tree,
}

const survey_size = 1_000

// Returns the reply to a call that has to end within 15 s.
fn split_soon(supervisor: TestClient, title: Str) -> Reply {
  supervisor.with_timeout(15s).post("/phrases/{title}/split", "")
}

fn set_quorum_soon(supervisor: TestClient, quorum: Int) -> Reply {
  supervisor.with_timeout(15s).put("/policy", json.object().put("quorum", quorum).finish())
}

// Expects a 507, and returns whether it says that the work has begun and will finish.
fn says_begun(reply: Reply, code: Str = "full") -> Bool {
  expect reply.end is :status(507) and reply.text_at("error") == code
  message = reply.text_at("message")
  expect message.contains("begun") == message.contains("will finish when there's room")
  message.contains("begun")
}

// Returns how many answers are still in the phrase that they were split from.
fn left_in(analyst: TestClient, title: Str) -> Int {
  analyst.get("/answers?limit=1000").body.count(title)
}

fn quorum_in_force(analyst: TestClient) -> Int { analyst.get("/policy").int_at("quorum") }

test "a split that runs out of room gets 507, and is finished once there's room" with scenarios {
  with_tree(sue => {
    for first in 0..survey_size by 500 {
      send_duties(sue, List.filled_by(500, i => ("{first + i}", "manager", "d{first + i}")))
    }

    title = phrase_of(sue, "0")
    (reply, _) = tasks.all(
      () => split_soon(sue, title),
      () => {
        while phrase_of(sue, "0") == title {}
        set_disk_fault(:full)
      },
    )

    expect says_begun(reply) and 0 < left_in(sue, title) < survey_size
    expect sue.get("/phrases/{title}").json_at("is_split") == "true"
    expect root_count(sue) == survey_size
    expect says_begun(split_soon(sue, title))

    set_disk_fault(:ok)
    expect becomes_true(1m, () => phrase_of(sue, "999") != title)
    expect left_in(sue, title) == 0
    expect sue.get("/phrases/{title}/duties?limit=1000").body.count(`"phrase"`) == survey_size
    split_title(sue, title)
    expect root_count(sue) == survey_size
  })
}

test "a quorum that runs out of room gets 507, and is finished once there's room" with scenarios {
  with_tree(sue => {
    size = 2 * survey_size
    for first in 0..size by 500 {
      send(sue, List.filled_by(500, i => ("{first + i}", "job {first + i}")))
    }

    (reply, _) = tasks.all(
      () => set_quorum_soon(sue, 3),
      () => {
        while quorum_in_force(sue) != 3 {}
        set_disk_fault(:full)
      },
    )

    expect says_begun(reply) and quorum_in_force(sue) == 3
    expect quorums_of(sue, "0") == [3] and quorums_of(sue, "{size - 1}") == [2]
    expect not says_begun(set_quorum_soon(sue, 4)) and quorum_in_force(sue) == 3
    expect says_begun(set_quorum_soon(sue, 3))

    set_disk_fault(:ok)
    expect becomes_true(1m, () => quorums_of(sue, "{size - 1}") == [3])
    for answer in 0..size by 100 { expect quorums_of(sue, "{answer}") == [3] }
    set_quorum(sue, 4)
  })
}

type Title = manager | helper
type NewQuorum = Int where 3 <= it <= 5
type Work = split(Title) | quorum(NewQuorum)
type Queue = List<Work> where 1 <= it.size <= 8

// Each title's split takes three steps, and so does a new quorum. "last" is the last to get one.
fn with_survey(scene: fn(TestClient)) {
  with_tree(sue => {
    for title in Title.all {
      send(sue, [(title.name, title.name)])
      send_duties(sue, List.filled_by(201, i => ("{title.name}{i}", title.name, "d{i}")))
    }

    send(sue, List.filled_by(500, i => ("other{i}", "job {i}")))
    send(sue, [("last", "last job")])
    scene(sue)
  })
}

// Sends the requests 10 ms apart. Whenever one gets 200, its work has to be finished.
fn send_all(supervisor: TestClient, queue: [Work], timeout: Duration) -> List<Reply> {
  titles = Title.all.map(title => phrase_of(supervisor, title.name))
  patient = supervisor.with_timeout(timeout)
  tasks.map_index(queue.size, i => {
    wait(10ms * i)
    match queue[i] {
      :split(title) => {
        reply = patient.post("/phrases/{titles[Int(title)]}/split", "")
        if reply.end is :status(200) { expect left_in(patient, titles[Int(title)]) == 1 }
        reply
      }
      :quorum(quorum) => {
        reply = patient.put("/policy", json.object().put("quorum", quorum).finish())
        if reply.end is :status(200) {
          expect quorums_of(patient, "last") == [quorum] or quorum_in_force(patient) != quorum
        }

        reply
      }
    }
  })
}

// Expects that just this work has been done, in this order, and that all of it is finished.
fn expect_done(analyst: TestClient, done: [Work]) {
  for title in Title.all {
    expect left_in(analyst, phrase_of(analyst, title.name))
      == if done.has(:split(title)) { 1 } else { 202 }
  }

  var expected = 2
  for work in done {
    if work is :quorum(quorum) { expected = quorum }
  }

  expect quorum_in_force(analyst) == expected
  for answer in ["manager", "manager99", "helper99", "last"] {
    expect quorums_of(analyst, answer) == [expected]
  }
}

type Syncs = Int where 0 <= it <= 12

test "whenever room runs out, each request soon says truly whether its work has begun" (
  queue: Queue,
  syncs_with_room: Syncs,
  is_memory: Bool,
  restarts: Bool,
) with scenarios {
  set_time_limit(5m)
  with_survey(sue => {
    set_disk_fault(:slow(100ms), optional: true)
    (replies, _) = tasks.all(
      () => send_all(sue, queue, 15s),
      () => {
        wait(100ms * syncs_with_room)
        if is_memory {
          runtime.simulate_memory_shortage(true)
        } else {
          set_disk_fault(:full, optional: true)
        }
      },
    )

    var begun = List<Work>()
    for i, reply in replies {
      if reply.end is :status(200) or says_begun(reply, if is_memory { "memory" } else { "full" }) {
        begun.push(queue[i])
      }
    }

    if restarts { kill() }
    set_disk_fault(:ok)
    runtime.simulate_memory_shortage(false)
    if restarts { start([]) }
    wait(2m)  // A step that failed is tried again within a minute.
    expect_done(sue, begun)
  })
}

// From 30 s on, the store's own upkeep syncs without a break, even in an idle server.
type Seconds = Int where 1 <= it <= 25

test "on a slow disk, no request is cut off" (queue: Queue, sync: Seconds) with scenarios {
  set_time_limit(5m)
  with_survey(sue => {
    set_disk_fault(:slow(1s * sync))
    expect send_all(sue, queue, 2h).all(reply => reply.status() == 200)
    set_disk_fault(:ok)
    expect_done(sue, queue)
  })
}

test "a quorum that's slow but needs no more memory isn't cut off when that's short"
    with scenarios {
  with_survey(sue => {
    set_disk_fault(:slow(each(4s, 8s, 8100ms, 12s, 17s)))
    runtime.simulate_memory_shortage(true)
    expect send_all(sue, [:quorum(3), :quorum(4)], 2h).all(reply => reply.status() == 200)
  })
}

test "a split that runs out of memory gets 507" with scenarios {
  with_survey(sue => {
    title = phrase_of(sue, "manager")
    runtime.simulate_memory_shortage(true)
    for _ in 0..2 { expect says_begun(split_soon(sue, title), "memory") }
    runtime.simulate_memory_shortage(false)
    expect becomes_true(1m, () => phrase_of(sue, "manager99") != title)
  })
}

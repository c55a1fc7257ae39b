import ./samples { decided_round }

const baker: Place = ["6", "63", "632"]
const cook: Place = ["6", "63", "631"]
const cashier: Place = ["6", "65", "651"]
const trucker: Place = ["7", "73", "731"]

fn status_after(choices: [Place], quorum: Quorum = 2) -> Status {
  decided_round(choices, quorum, start: ["7"]).status()
}

test "a phrase waits where it started until enough coders agree" {
  expect status_after([]) == :waiting(["7"])
  expect status_after([baker]) == :waiting(["7"])
  expect status_after([baker, baker]) == :coded(baker)
  expect status_after([baker, baker], quorum: 3) == :waiting(["7"])
  expect status_after([baker, baker, baker], quorum: 3) == :coded(baker)
}

test "a disagreement is at the branch where the choices part" {
  expect status_after([baker, cook]) == :disputed(["6", "63"])
  expect status_after([baker, cashier]) == :disputed(["6"])
  expect status_after([baker, trucker]) == :disputed([])
  expect status_after([baker, cook, cashier]) == :disputed(["6"])
}

test "a disagreement is settled by a quorum that's also a majority" {
  expect status_after([baker, cook, cook]) == :coded(cook)
  expect status_after([baker, cook, cook], quorum: 3) == :disputed(["6", "63"])
  expect status_after([baker, cook, cashier, baker]) == :disputed(["6"])
  expect status_after([baker, cook, cashier, baker, baker]) == :coded(baker)
}

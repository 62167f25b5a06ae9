// Calls that are made at the same time, or that a crash or a bad disk cuts short.
import tasks
import server/scenarios { Reply }
import ./helpers/calls { answer, batch, launch, pull, submit, swap_cars }
import ./helpers/plants { Plant, with_plant, with_small_plant }
import ./helpers/readings { line_up, notices_of, reason, reread, whole_sequence }

with scenarios

const whole_batch = `1: A E D F G H ["B","C"]`
const no_batch = "0: A B C D E F G H []"

fn submit_three(plant: Plant) -> Reply {
  submit(plant, batch([pull("B"), pull("C"), swap_cars("D", "E")]))
}

test "when a consent races the line, the car is either pulled or launched" {
  with_plant(plant => {
    request = submit(plant, pull("a"))
    replies = simulate(only: [], () => tasks.map_index(3, i => match i {
      0 => answer(plant.roof, request, "consent")
      1 => answer(plant.seats, request, "consent")
      else => launch(plant.scheduler, "a")
    }))

    outcome = "{replies[2].status()} {reread(plant, request).text_at("status")} {plant.roof.get("/sequence").json_at("on_hold")}"
    expect outcome is `201 lapsed []` | `409 applied ["a"]`
  })
}

test "of two changes that are harmless only apart, one waits for consent" {
  with_plant(plant => {
    changes = [pull("d"), pull("e")]
    statuses =
      simulate(only: [], () => tasks.map_index(2, i => submit(plant, changes[i]).text_at("status")))
    expect statuses.sorted() == ["applied", "open"]
  })
}

test "those who read the sequence while a batch is applied see all of it or none" {
  with_small_plant(plant => {
    request = submit_three(plant)
    seen = simulate(only: [], () => tasks.map_index(4, i => {
      if i == 0 { _ = answer(plant.seats, request, "consent") }
      line_up(plant)
    }))

    expect seen[0] == whole_batch and seen.all(each => each == whole_batch or each == no_batch)
  })
}

test "those who look up a car while a batch is applied see it as it was before or after" {
  with_small_plant(plant => {
    request = submit_three(plant)
    before = plant.seats.get("/cars/C").body
    seen = simulate(only: [], () => tasks.map_index(4, i => {
      if i == 0 { _ = answer(plant.seats, request, "consent") }
      plant.seats.get("/cars/C").body
    }))

    after = plant.seats.get("/cars/C")
    expect after.json_at("pulled_by") == reason(request, "")
    expect seen[0] == after.body and seen.all(each => each == before or each == after.body)
  })
}

test "of two batches that need the same car, one is applied and the other lapses whole" {
  with_small_plant(plant => {
    requests = [submit_three(plant), submit(plant, batch([pull("H"), pull("C")]))]
    _ = simulate(
      only: [],
      () => tasks.map_index(2, i => answer(plant.seats, requests[i], "consent")),
    )
    outcome =
      (requests.map(request => reread(plant, request).text_at("status")).join(" "), line_up(plant))
    expect outcome == ("applied lapsed", whole_batch)
      or outcome == ("lapsed applied", `1: A B D E F G ["H","C"]`)
  })
}

test "when two requests for one swap get their consents at once, the cars are swapped once" {
  with_small_plant(plant => {
    requests = [submit(plant, swap_cars("B", "C")), submit(plant, swap_cars("C", "B"))]
    statuses = simulate(
      only: [],
      () => tasks.map_index(2, i => answer(plant.seats, requests[i], "consent").status()),
    )
    expect statuses.sorted() == [200, 409] and line_up(plant) == "1: A C B D E F G H []"
  })
}

// Each run has a different fault: a crash, a power loss, a full disk or a failed sync.
test "whatever fails, a change and its notice are saved together, and once" {
  with_plant(plant => {
    request = submit(plant, swap_cars("b", "c"))
    seats = plant.seats.with_header("idempotency-key", "k")
    reply = simulate(() => answer(seats, request, "consent"))

    version = seats.get("/sequence").int_at("version")
    expect seats.get("/parties/seats/notices").int_at("notices.size") == version
    if reply.end is :status(200) { expect version == 1 }

    expect answer(seats, request, "consent").int_at("version") == 1
    expect whole_sequence(seats) == "a c b s1 s2 d e f g s3 h i"
  })
}

test "whatever fails, a batch is saved whole with its notice, or not at all" {
  with_small_plant(plant => {
    request = submit_three(plant)
    seats = plant.seats.with_header("idempotency-key", "k")
    reply = simulate(() => answer(seats, request, "consent"))

    outcome = (
      line_up(plant),
      reread(plant, request).text_at("status"),
      notices_of(plant, "seats").int_at("notices.size"),
    )
    expect outcome == (whole_batch, "applied", 1)
      or (outcome == (no_batch, "open", 0) and reply.end is not :status(200))
    expect answer(seats, request, "consent").int_at("version") == 1
      and line_up(plant) == whole_batch
  })
}

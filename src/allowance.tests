// The first tests call `spend` itself, and the scenes after them upload to the whole server.
import sim
import tasks
import server/scenarios { TestClient, wait }
import ./scenes { february, future, install, operator, rotate, upload, with_server }

type Meter = m1 | m2
type Records = Int where 0 <= it <= 100_000
type Status = u16 where 400 <= it <= 599

// The last two stop a request where it is, so none of its `catch` code runs.
type Ending = saved | maybe_saved | failed(Status) | panicked | over_cpu

// An error of 502 or 504 says that the work may have been done.
fn Ending.may_have_saved(self) -> Bool { self is :saved | :maybe_saved | :failed(502 | 504) }

fn end_with(ending: Ending) {
  match ending {
    :saved => {}
    :maybe_saved => fail error.outcome_unknown("a sync failed", :down, :app)
    :failed(status) => fail error.new(status, code: "failed")
    :panicked => panic("a bug")
    :over_cpu => loop {}
  }
}

// Returns false if the allowance turned the upload away.
fn is_let_in(meter: Str, records: Records, ending: Ending = :saved) -> Bool {
  tasks.isolated(limits: tasks.Limits { cpu: :total(50ms) }, () => {
    spend(meter, records, () => end_with(ending)) catch e { return e.code != "too_many" }
    true
  }) catch tasks.StopReport(_) {
    true
  }
}

fn has_left(meter: Str, records: Records) -> Bool {
  is_let_in(meter, records) and not is_let_in(meter, 1)
}

type Step = upload(Meter, Records, Ending) | earn(Records)
type Steps = List<Step> where it.size <= 8

test "an upload uses the allowance just if it may have been saved, however it ends" (steps: Steps) {
  set_time_limit(5m)
  sim.allow_panics(steps.size)
  var left: List<Records> = [100_000, 100_000]
  for step in steps {
    match step {
      :upload(meter, records, ending) => {
        fits = records <= left[Int(meter)]
        expect is_let_in(meter.name, records, ending) == fits
        if fits and ending.may_have_saved() { left[Int(meter)] -= records }
      }
      :earn(records) => {
        _ = tasks.sleep(864ms * records)
        left = left.map(it => min(it + records, 100_000))
      }
    }
  }

  for meter in Meter.all { expect has_left(meter.name, left[Int(meter)]) }
}

test "an upload whose request is stopped gives its records back" {
  sim.allow_panics(1)
  expect is_let_in("m1", 1_000, each(:panicked, :over_cpu)) and has_left("m1", 100_000)
}

test "uploads that are being saved together can't overspend, and those that fail give it back" {
  statuses = simulate(only: [], () => tasks.map_index(3, _ => {
    spend("m1", 40_000, () => {
      _ = tasks.sleep(100ms)
      end_with(:failed(507))
      200
    }) catch e {
      Int(e.status)
    }
  }))

  expect statuses.sorted() == [429, 507, 507] and has_left("m1", 100_000)
}

// That many meters are too slow to install in a scene.
test "a meter has its whole allowance, however many others have used up theirs" {
  set_time_limit(5m)
  for number in 0..120_000 { expect spend("m{number}", 100_000, () => true) }
}

// Sends this many records, and returns the status. They're from the future, so none is stored.
fn send_early(meter: TestClient, count: Int) -> Int {
  upload(meter, List.filled(count, future("a"))).status()
}

test "each meter has its own allowance, which refills" with scenarios {
  set_time_limit(5m)
  with_server(() => {
    olga = operator()
    (m1, m2) = (install(olga, "m1", "ann"), install(olga, "m2", "ann"))
    for _ in 0..100 { expect send_early(m1, 1_000) == 200 }
    refused = upload(m1, List.filled(100, february("a")))

    // 100 records take 86.4 s to earn, and the uploads above took about a second.
    expect refused.status() == 429 and refused.header("retry-after") == "86"
    expect olga.get("/meters/m1/records/a").status() == 404
    expect send_early(m2, 1_000) == 200

    rotated = rotate(olga, "m1")
    expect send_early(rotated, 100) == 429
    expect scenes.change_customer(olga, "m1", "bob").status() == 200
    expect send_early(rotated, 100) == 429

    // A hundredth of a day earns one full batch, even if three come together.
    wait(864s)
    expect tasks.map_index(3, _ => send_early(rotated, 1_000)).sorted() == [200, 429, 429]
    expect send_early(rotated, 100) == 429

    // Two idle days earn no more than one does.
    wait(48h)
    for _ in 0..100 { expect send_early(rotated, 1_000) == 200 }
    expect send_early(rotated, 100) == 429
  })
}

test "resends use up the allowance too" with scenarios {
  set_time_limit(5m)
  with_server(() => {
    meter = install(operator(), "m1")
    for _ in 0..99 { expect send_early(meter, 1_000) == 200 }
    resends = List.filled(1_000, february("a"))
    expect upload(meter, resends).status() == 200
    expect upload(meter, resends[..100]).status() == 429
  })
}

test "uploads that a full disk refused leave the allowance for records that are still in time"
    with scenarios {
  set_time_limit(5m)
  scenes.with_m1_and_bea((m1, _) => {
    body = scenes.batch(List.filled_by(1_000, i => february("r{i}")))
    scenes.move_clock_to("2027-03-02T23:50:00Z")
    scenarios.set_disk_fault(:full)
    for _ in 0..150 { expect m1.post("/usage", body).status() == 507 }

    // The store takes a second to find the room, as each 507's retry-after says.
    scenarios.set_disk_fault(:ok)
    wait(1s)
    reply = m1.post("/usage", body)
    expect reply.status() == 200
    expect reply.body.count(`"outcome":"counted","billed_in":"2027-02"`) == 1_000
    for _ in 0..99 { expect m1.post("/usage", body).status() == 200 }
    expect m1.post("/usage", body).status() == 429

    // A restart resets the allowance.
    scenarios.kill()
    scenes.start_again()
    expect m1.post("/usage", body).status() == 200
  })
}

test "of the uploads that a failing disk refused, just the one that may be saved uses allowance"
    with scenarios {
  set_time_limit(5m)
  with_server(() => {
    meter = install(operator(), "m1")
    for _ in 0..98 { expect send_early(meter, 1_000) == 200 }

    // Once a sync has failed, the store refuses changes without trying them.
    scenarios.set_disk_fault(:error)
    for _ in 0..3 { expect send_early(meter, 1_000) == 503 }
    scenarios.set_disk_fault(:ok)
    wait(5s)
    expect send_early(meter, 1_000) == 200
    expect send_early(meter, 100) == 429
  })
}

test "while the clock is in doubt, any batch gets 503, and uses no allowance" with scenarios {
  set_time_limit(5m)
  with_server(() => {
    meter = install(operator(), "m1")
    for _ in 0..99 { expect send_early(meter, 1_000) == 200 }
    _ = scenes.set_clock(:in_doubt)
    for count in [1_000, 1_000, 0, 1_001] { expect send_early(meter, count) == 503 }

    olga = scenes.set_clock(:just_jumped)
    expect olga.get("/periods").json_at("clock_in_doubt") == "false"
    for count in [1_000, 1_000, 1_001] { expect send_early(meter, count) == 503 }

    scenes.move_clock_to("2027-03-02T00:00:00Z")
    expect send_early(meter, 1_000) == 200
    expect send_early(meter, 100) == 429
    expect send_early(meter, 1_001) == 400
    scenes.move_clock_to("2037-03-10T00:00:00Z")
    expect send_early(meter, 100) == 503

    // No 503 or 429 was counted as a refusal.
    expect scenes.refusal_lines(operator().get("/refusals")) == ["m1 ann 100000 1"]
  })
}

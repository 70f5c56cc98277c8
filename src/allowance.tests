import sim
import tasks

type Meter = m1 | m2
type Records = Int where 0 <= it <= 100_000
type Status = u16 where 400 <= it <= 599

// The last two stop a request where it is, so none of its `catch` code runs.
type Ending = saved | maybe_saved | failed(Status) | panicked | over_cpu

// An error of 502 or 504 says that the work may have been done.
fn Ending.may_have_saved(self) -> Bool { self is :saved | :maybe_saved | :failed(502 | 504) }

fn end_with(ending: Ending) {
  match ending {
    :saved => {}
    :maybe_saved => fail error.outcome_unknown("a sync failed", :down, :app)
    :failed(status) => fail error.new(status, code: "failed")
    :panicked => panic("a bug")
    :over_cpu => loop {}
  }
}

// Returns false if the allowance turned the upload away.
fn is_let_in(meter: Str, records: Records, ending: Ending = :saved) -> Bool {
  tasks.isolated(limits: tasks.Limits { cpu: :total(50ms) }, () => {
    spend(meter, records, () => end_with(ending)) catch e { return e.code != "too_many" }
    true
  }) catch tasks.StopReport(_) {
    true
  }
}

fn has_left(meter: Str, records: Records) -> Bool {
  is_let_in(meter, records) and not is_let_in(meter, 1)
}

type Step = upload(Meter, Records, Ending) | earn(Records)
type Steps = List<Step> where it.size <= 8

test "an upload uses the allowance just if it may have been saved, however it ends" (steps: Steps) {
  set_time_limit(5m)
  sim.allow_panics(steps.size)
  var left: List<Records> = [100_000, 100_000]
  for step in steps {
    match step {
      :upload(meter, records, ending) => {
        fits = records <= left[Int(meter)]
        expect is_let_in(meter.name, records, ending) == fits
        if fits and ending.may_have_saved() { left[Int(meter)] -= records }
      }
      :earn(records) => {
        _ = tasks.sleep(864ms * records)
        left = left.map(it => min(it + records, 100_000))
      }
    }
  }

  for meter in Meter.all { expect has_left(meter.name, left[Int(meter)]) }
}

test "an upload whose request is stopped gives its records back" {
  sim.allow_panics(1)
  expect is_let_in("m1", 1_000, each(:panicked, :over_cpu)) and has_left("m1", 100_000)
}

test "uploads that are being saved together can't overspend, and those that fail give it back" {
  statuses = simulate(only: [], () => tasks.map_index(3, _ => {
    spend("m1", 40_000, () => {
      _ = tasks.sleep(100ms)
      end_with(:failed(507))
      200
    }) catch e {
      Int(e.status)
    }
  }))

  expect statuses.sorted() == [429, 507, 507] and has_left("m1", 100_000)
}

// That many meters are too slow to install in a scene.
test "a meter has its whole allowance, however many others have used up theirs" {
  set_time_limit(5m)
  for number in 0..120_000 { expect spend("m{number}", 100_000, () => true) }
}

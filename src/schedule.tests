// Runs generated starts and clock changes on the whole server and on a plain model of when periods
// close. The model is written from README.md and NOTES.md, and calls none of the server's code.
import time { YearMonth }
import server/scenarios { Reply, kill }
import ./samples { at, month }
import ./scenes {
  before_first_start, close_through, move_clock_to, operator, pass_cutoff, start_with,
}

table Setting | text: Str          | hours: Int? {
  missing     | ""                 | none
  blank       | "CUTOFF_HOURS="    | none
  no_time     | "CUTOFF_HOURS=0"   | 0
  two_days    | "CUTOFF_HOURS=48"  | 48
  ten_days    | "CUTOFF_HOURS=240" | 240
  forty_days  | "CUTOFF_HOURS=960" | 960
}

// Where the clock goes. A start takes a moment, so "before" leaves it a minute.
type Jump =
  | stay
  | back_a_week
  | on_a_week
  | before_cutoff
  | to_cutoff
  | before_next_cutoff
  | to_next_cutoff
  | on_a_year

// By how many months an operator misses the latest period whose cutoff has passed.
type Miss = Int where -1 <= it <= 1

type Step = while_running(Jump) | restart(Jump, Setting) | confirm(Miss)
type Steps = List<Step> where it.size <= 8

type Model { now: Moment, hours: Int, first_open: YearMonth, closed: List<YearMonth> = [] }

fn after(period: YearMonth, months: Int = 1) -> YearMonth {
  period.plus_months(months) else panic("it's the year 9999")
}

fn Model.cutoff(self, period: YearMonth) -> Moment {
  after(period).first_day().start_of_day() + 1h * @hours
}

fn Model.new(setting: Setting) -> Model {
  now = at("2027-03-01T00:00:00Z")
  var model = Model { now, hours: setting.hours else 48, first_open: month("2026-01") }
  model.first_open = model.first_open_by_clock()
  model
}

fn Model.jump(edit self, jump: Jump) {
  @now = match jump {
    :stay => @now
    :back_a_week => @now - 24h * 7
    :on_a_week => @now + 24h * 7
    :before_cutoff => @cutoff(@first_open) - 1m
    :to_cutoff => @cutoff(@first_open)
    :before_next_cutoff => @cutoff(after(@first_open)) - 1m
    :to_next_cutoff => @cutoff(after(@first_open))
    :on_a_year => @now + 24h * 365
  }
}

fn Model.first_open_by_clock(self) -> YearMonth {
  var period = month("2026-01")
  while @now >= @cutoff(period) { period = after(period) }
  period
}

fn Model.is_in_doubt(self) -> Bool {
  @now >= @cutoff(@first_open) and @now >= @cutoff(after(@first_open))
}

fn Model.close_due(edit self) {
  while @now >= @cutoff(@first_open) {
    @closed.push(@first_open)
    @first_open = after(@first_open)
  }
}

fn compare(model: Model, list: Reply) {
  expect list.json_at("clock_in_doubt") == "{model.is_in_doubt()}"
  expect list.int_at("periods.size") == model.closed.size + 1
  for i, period in model.closed + [model.first_open] {
    expect list.text_at("periods.{i}.period") == "{period}"
    expect list.json_at("periods.{i}.is_closed") == "{i < model.closed.size}"
  }

  expect at(list.text_at("periods.{model.closed.size}.cutoff")) == model.cutoff(model.first_open)
}

test "periods close as a plain model says" (first: Setting, steps: Steps) with scenarios {
  set_time_limit(5m)
  before_first_start(() => {
    var model = Model.new(first)
    start_with(first.text)
    compare(model, operator().get("/periods"))
    for step in steps {
      match step {
        :while_running(jump) => {
          model.jump(jump)
          pass_cutoff("{model.now}")
        }
        :restart(jump, setting) => {
          model.jump(jump)
          if setting.hours is some(given) { model.hours = given }
          kill()
          move_clock_to("{model.now}")
          start_with(setting.text)
        }
        :confirm(miss) => {
          through = after(model.first_open_by_clock(), miss - 1)
          is_right = model.is_in_doubt() and miss == 0
          expect close_through(operator(), "{through}").status() == if is_right { 200 } else { 409 }
          if is_right { model.close_due() }
        }
      }

      if not model.is_in_doubt() { model.close_due() }
      compare(model, operator().get("/periods"))
    }
  })
}

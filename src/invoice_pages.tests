import ./correction { Author }
import ./correction_ledger { Occasion, SentCorrection }
import ./ledger { Sender, SentRecord }
import ./meter { Meter }
import ./samples { at, february_cutoff, month }

// In the order of their ids. One id begins another, and a capital sorts first.
const meters: List<MeterId> = ["M", "m1", "m1-", "m10", "m2"]
const ids: List<RecordId> = ["a", "a.", "b"]

// In order. The first four are late by February.
const times: List<Text> = [
  "0000-01-01T00:00:00Z",
  "1969-12-31T23:59:59.999Z",
  "2027-01-20T00:00:00.000001Z",
  "2027-01-20T00:00:00.000002Z",
  "2027-02-20T00:00:00Z",
  "2027-03-01T00:00:00Z",
]

type MeterNumber = Int where 0 <= it < 5
type IdNumber = Int where 0 <= it < 3
type TimeNumber = Int where 0 <= it < 6
type Few = Int where 1 <= it <= 3

data Sent { meter: MeterNumber, id: IdNumber, time: TimeNumber, quantity: u8 }

fn february() -> Period { month("2027-02") }

fn send(edit state: State, sent: Sent, now: Str) {
  meter = meters[sent.meter]
  record = SentRecord { id: ids[sent.id], at: at(times[sent.time]), quantity: sent.quantity }
  _ = ledger.receive(edit state, Sender { meter, key_id: "k" }, [record], at(now))
}

// Gives the record with this meter and id the quantity, if there is one.
fn correct(edit state: State, sent: Sent, now: Str) {
  (meter, record) = (meters[sent.meter], ids[sent.id])
  stored = state.records.get((meter, record)) else return
  occasion = Occasion { meter, by: Author { id: "1", name: "bea" }, reason: "why", now: at(now) }
  next = SentCorrection { record, number: stored.corrections() + 1, quantity: sent.quantity }
  _ = correction_ledger.correct(edit state, occasion, [next])
}

// A state in which February has closed, after these records came and then these corrections.
fn closed_after(records: [Sent], corrections: [Sent] = []) -> State {
  var state = State {}
  state.calendar.set_grace(48h, at("2027-03-01T00:00:00Z"))
  for id in meters { state.meters.insert(id, Meter { customer: "of-{id}" }) }
  for sent in records { send(edit state, sent, "2027-03-01T00:00:00Z") }
  for sent in corrections { correct(edit state, sent, "2027-03-01T00:00:00Z") }
  state.calendar.close_due(at(february_cutoff))
  state
}

// Reads February's invoice, and calls `meanwhile` after each page.
fn download(edit state: State, size: RowsPerRead, meanwhile: fn(edit State)) -> List<Text> {
  var lines = List<Text>(), place = Place {}
  loop {
    page = read_page(state, february(), place, size)
    expect page.usage.size + page.adjustments.size + page.corrections.size <= size
    for it in page.usage { lines.push("{it.customer} {it.meter} {it.total.usage}") }
    for it in page.adjustments {
      lines.push("{it.customer} {it.meter} {it.id} {it.reading.quantity} {it.reading.at}")
    }

    for it in page.corrections {
      lines.push("{it.customer} {it.meter} {it.id} by {it.difference} {it.used_at}")
    }

    place = page.next else return lines
    meanwhile(edit state)
  }
}

fn expected_lines(records: [Sent], corrections: [Sent]) -> List<Text> {
  var firsts = List<Sent>(), lines = List<Text>()
  for sent in records {
    if not firsts.any(it => it.meter == sent.meter and it.id == sent.id) { firsts.push(sent) }
  }

  var standing = firsts.sorted_by(it => (it.meter, it.time, it.id)), corrected = List<Text>()
  for edit record in standing {
    meter = meters[record.meter]
    for it in corrections.filter(it => it.meter == record.meter and it.id == record.id) {
      difference = Int(it.quantity) - Int(record.quantity)
      record.quantity = it.quantity
      if record.time >= 4 or difference == 0 { continue }
      corrected.push("of-{meter} {meter} {ids[it.id]} by {difference} {at(times[record.time])}")
    }
  }

  for number, meter in meters {
    own = standing.filter(it => it.meter == number and it.time <= 4)
    usage = own.sum(it => if it.time == 4 { Int(it.quantity) } else { 0 })
    if not own.is_empty() { lines.push("of-{meter} {meter} {usage}") }
  }

  for it in firsts.filter(it => it.time < 4).sorted_by(it => (it.meter, it.time, it.id)) {
    meter = meters[it.meter]
    lines.push("of-{meter} {meter} {ids[it.id]} {it.quantity} {at(times[it.time])}")
  }

  lines + corrected
}

test "pages of any size have each line once, whatever comes in between them" (
  in_time: List<Sent>,
  corrections: List<Sent>,
  later: List<Sent>,
  size: Few,
) {
  var state = closed_after(in_time, corrections), pages = 0
  lines = download(edit state, size, changing => {
    if later.get(pages) is some(sent) {
      correct(edit changing, sent, "2027-03-04T00:00:00Z")
      send(edit changing, sent, "2027-03-04T00:00:00Z")
      expect changing.meters.update(meters[sent.meter], meter => {
        meter.move_to("next-{pages}", month("2027-03"))
      })
    }

    if pages < 3 {
      changing.meters.insert("m1-{pages}", Meter { customer: "new" })
    }

    pages += 1
  })

  expect lines == expected_lines(in_time, corrections)
}

fn with_two_adjustments() -> State {
  closed_after([
    Sent { meter: 0, id: 0, time: 2, quantity: 5 },
    Sent { meter: 1, id: 0, time: 2, quantity: 7 },
  ])
}

test "a download stops if an adjustment has gone missing" {
  var state = with_two_adjustments()
  state.records.remove((each("M", "m1"), "a"))
  expect download(edit state, 1, _ => {}) fails :wrong_sum
}

test "a download stops if the index goes back to its first page" {
  state = with_two_adjustments()
  second = Place { section: :adjustments("", ("M", at(times[2]), "a")), quantity_left: 12 }
  expect read_page(state, february(), second, 2) fails :repeated_or_out_of_order
}

// A late record of 5, which is corrected to 7 and back.
fn with_two_corrections() -> State {
  sent = Sent { meter: 0, id: 0, time: 2, quantity: 5 }
  closed_after([sent], [Sent { ..sent, quantity: 7 }, sent])
}

test "a download stops if corrections have gone missing, though they cancel out" {
  var state = with_two_corrections()
  for number in 1..=2 { state.corrections.remove(("M", "a", number)) }
  expect download(edit state, 1, _ => {}) fails :wrong_count
}

test "a download stops if the corrections' index goes back to its first page" {
  second = Place { section: :corrections("", ("M", at(times[2]), "a", 1)) }
  expect read_page(with_two_corrections(), february(), second, 2) fails :repeated_or_out_of_order
}

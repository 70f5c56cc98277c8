// Proves that a meter learns nothing about another meter's records by uploading. Nothing calls this
// code, and main.stet imports it so that it's proved.
import error
import server/http { Response }
import ./ledger { Sender, SentRecord }
import ./names { RecordId }
import ./state { State }
import ./uploads

// Two states give the same reply if they have the same calendar and the same records for the
// sender's meter, however else they differ. A refusal could give a record away, so it's compared
// too.
pub fn other_meters_change_no_reply(
  edit one: State,
  edit other: State,
  sender: Sender,
  batch: [SentRecord],
  now: Moment,
) -> ProofOnly<Bool> fails nothing {
  claim result

  spec are_alike = identical(one.calendar, other.calendar) and every id: RecordId {
    identical(one.records.row((sender.meter, id)), other.records.row((sender.meter, id)))
  }

  first = answer(edit one, sender, batch, now)
  second = answer(edit other, sender, batch, now)
  proof_only(if are_alike { identical(first, second) })
}

type Answer = replied(Response) | refused(error.Error)

fn answer(edit state: State, sender: Sender, batch: [SentRecord], now: Moment) -> Answer {
  response = uploads.save(edit state, sender, batch, now) catch e { return :refused(e) }
  :replied(response)
}

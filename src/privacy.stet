// Proves that a meter learns nothing about another meter's records by uploading. Nothing calls this
// code, and main.stet imports it so that it's proved.
import ./ledger { Sender, SentRecord }
import ./names { RecordId }
import ./state { State }
import ./uploads

// Two states give the same reply if they have the same calendar and the same records for the
// sender's meter, however else they differ. `save` refuses nothing today. If it ever does, catch
// the refusals and compare them too, since one could give a record away.
pub fn other_meters_change_no_reply(
  edit one: State,
  edit other: State,
  sender: Sender,
  batch: [SentRecord],
  now: Moment,
) -> ProofOnly<Bool> fails nothing {
  claim result

  spec are_alike = identical(one.calendar, other.calendar) and every id: RecordId {
    identical(one.records.row((sender.meter, id)), other.records.row((sender.meter, id)))
  }

  first = uploads.save(edit one, sender, batch, now)
  second = uploads.save(edit other, sender, batch, now)
  proof_only(if are_alike { identical(first, second) })
}

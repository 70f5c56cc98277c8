// Tells staff whose uploads were refused.
import json { Json }
import server/http { Request }
import server/verbs { Verbs }
import ./access { Reader }
import ./paging { Paging }
import ./state { database }

pub fn add_routes(edit router: http.Router<Text>) { router.read("GET /refusals", list) }

data RefusalView is Json {
  meter: Text,
  customer: Text,
  too_early_records: Int,
  malformed_batches: Int,
  last_at: Moment,
  last_reason: Text,
}

data RefusalPage { refusals: List<RefusalView>, next: Text? }
RefusalPage is Json { writes_null = true }

fn list(_: Reader, request: Request, paging: Paging) -> RefusalPage {
  database.read(request, state => {
    page = state.refusals.all().page(paging.from, paging.limit, (meter, refusals) => RefusalView {
      meter,
      customer: state.meters.get(meter)?.customer else panic("a key's meter is never removed"),
      too_early_records: refusals.too_early_records,
      malformed_batches: refusals.malformed_batches,
      last_at: refusals.last_at,
      last_reason: refusals.last_reason,
    })

    RefusalPage { refusals: page.items, next: page.next }
  })
}

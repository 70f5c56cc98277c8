// Proves that an invoice's pages make a whole, though the state changes between them. Nothing calls
// this code, and main.stet imports it so that it's proved.
import ./calendar { Period }
import ./invoice_pages {
  AdjustmentLine, Page, PageSize, Place, is_page_at, UsageLine, are_true_adjustments,
  are_true_usage, follows, is_read, read_page,
}
import ./names { MeterId }
import ./state { State }

// Reads the pages as `invoices.download` does, each from the next of the `later` states. If it gets
// to the end, the lines are the invoice of the period as it was in `closed`.
pub fn pages_make_the_invoice(
  closed: State,
  later: [State],
  period: Period,
  size: PageSize,
) -> ProofOnly<Bool> {
  claim result

  spec is_frozen = closed.adds_up()
    and every state in later { state.bills_the_same_as(closed, period) }
  var usage = List<UsageLine>(), adjustments = List<AdjustmentLine>(), place = Place {}
  for state in later {
    invariant if is_frozen { is_right_so_far(closed, period, usage, adjustments, place) }

    page = read_page(state, period, place, size) catch _ { break }
    prove if is_frozen {
      is_right_so_far(closed, period, usage + page.usage, adjustments + page.adjustments, page.next)
    } by {
      prove closed.records_have_meters() and state.bills_the_same_as(closed, period)
      was_true_at_close(closed, state, period, place, page)
      add_page(closed, period, usage, adjustments, place, page)
    }

    usage.extend(page.usage)
    adjustments.extend(page.adjustments)
    place = page.next else return proof_only(
      if is_frozen { is_right_so_far(closed, period, usage, adjustments, none) }
    )
  }

  proof_only(true)
}

// `next` is none once every page has been read.
spec fn is_right_so_far(
  state: State,
  period: Period,
  usage: [UsageLine],
  adjustments: [AdjustmentLine],
  next: Place?,
) -> Bool {
  are_true_usage(usage, state, period)
    and are_true_adjustments(adjustments, state, period)
    and (every id: MeterId {
      usage.any(it => it.meter == id) == (is_read(id, next) and state.total(id, period) is not none)
    })
    and usage.sum(it => it.total.adjustments)
      == adjustments.sum(it => it.reading.quantity) + (next?.unlisted else 0)
    and match next?.section {
      some(:usage(_)) => adjustments.is_empty()
      some(:adjustments(_, after)) => every line in adjustments {
        not follows(line.position(), after)
      }
      none => true
    }
}

proof fn was_true_at_close(closed: State, state: State, period: Period, place: Place, page: Page) {
  require closed.records_have_meters(), state.bills_the_same_as(closed, period)
  require is_page_at(page, state, period, place)

  claim is_page_at(page, closed, period, place)

  prove are_true_usage(page.usage, closed, period)
  prove are_true_adjustments(page.adjustments, closed, period)
}

proof fn add_page(
  state: State,
  period: Period,
  usage: [UsageLine],
  adjustments: [AdjustmentLine],
  place: Place,
  page: Page,
) {
  require is_right_so_far(state, period, usage, adjustments, place),
    is_page_at(page, state, period, place)

  claim is_right_so_far(
    state,
    period,
    usage + page.usage,
    adjustments + page.adjustments,
    page.next,
  )

  prove every line in usage { is_read(line.meter, place) }
  prove are_true_usage(usage + page.usage, state, period)
  prove are_true_adjustments(adjustments + page.adjustments, state, period)
  prove every id: MeterId {
    (usage + page.usage).any(it => it.meter == id)
      == (usage.any(it => it.meter == id) or page.usage.any(it => it.meter == id))
  }

  prove every id: MeterId {
    (usage + page.usage).any(it => it.meter == id)
      == (is_read(id, page.next) and state.total(id, period) is not none)
  }
}

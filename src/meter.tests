import ./samples { month }

type Customer = ann | bob | cy
type Event = move_to(Customer) | cutoff

test "a closed period stays with whoever had the meter at its cutoff" (events: List<Event>) {
  var meter = Meter { customer: "ann" }, owner = Customer.ann
  var first_open = month("2027-02"), invoiced = Map<Period, Customer>()
  for event in events {
    match event {
      :move_to(customer) => {
        meter.move_to(customer.name, first_open)
        owner = customer
      }
      :cutoff => {
        invoiced[first_open] = owner
        first_open = first_open.plus_months(1) else panic("a later month exists")
      }
    }

    for period, customer in invoiced { expect meter.customer_in(period) == customer.name }
    expect meter.customer == owner.name and meter.customer_in(first_open) == owner.name
    expect meter.customer_in(month("9999-12")) == owner.name

    // However often it moves, its row grows only with the months.
    expect meter.former_customers.size <= invoiced.size + 1
  }
}

// The histories that the server and the paper model are run through. Most have an opening that's
// written by hand, and go on with generated actions.
import server/scenarios
import ./comparisons { expect_agreement }
import ./model { Action, Cents, Day, Leaf, Market, Side, Slip, Thousands, Trade, Visit }

with scenarios

fn east_pays(book: Side, leaf: Leaf, day: Day, cents: Cents, thousands: Thousands = 0) -> Action {
  :pay(Slip { book, leaf, home: :east, day, cents, thousands })
}

type Actions = List<Action> where it.size <= 20

test "the server agrees with a paper model" (actions: Actions) {
  set_time_limit(5m)
  opening: List<Action> = [:set_rate(:friday, :calm), :bill(Visit { home: :east, kwh: 50 })]
  expect_agreement(opening + actions)
}

// A short history seldom gets this far by itself. Two bills are paid, and what's left over is on
// two receipts, of which the older was entered later.
test "the server agrees with it for a household that has paid ahead" (actions: Actions) {
  set_time_limit(5m)
  opening: List<Action> = [
    :set_rate(:friday, :calm),
    :bill(Visit { home: :east, kwh: 10 }),
    :bill(Visit { home: :east, kwh: 20 }),
    east_pays(:east, 0, :monday, 1500),
    east_pays(:west, 1, :monday, 3000),
    east_pays(:east, 2, :friday, 300, 200),
  ]

  expect_agreement(opening + actions)
}

test "the server agrees with it once a book has closed" (actions: Actions) {
  set_time_limit(5m)
  opening: List<Action> = [
    :bill(Visit { home: :east, kwh: 10 }),
    east_pays(:east, 0, :monday, 1200),
    :blanks(:east, 1, 2),
    :hand_in(:east, 1000, 0),
    :close(:east),
  ]

  expect_agreement(opening + actions)
}

test "the server agrees with it while collectors' cash is being squared" (actions: Actions) {
  set_time_limit(5m)
  opening: List<Action> = [
    :set_rate(:friday, :crashed),
    :set_rate(:monday, :crashed),
    :pay_with_change(Slip {
      book: :east,
      leaf: 0,
      home: :east,
      day: :monday,
      cents: 5000,
      thousands: 240,
    }),
    east_pays(:west, 0, :friday, 5000, 3000),
    :exchange(Trade { side: :east, day: :friday, gave_dollars: true, cents: 2000 }),
    :write_off(:west, 100, 50),
  ]

  expect_agreement(opening + actions)
}

// One household has settled a line with pounds from two books, and the other has been given change.
const mistyped_friday: List<Action> = [
  :set_rate(:friday, :mistyped),
  :bill(Visit { home: :east, kwh: 10 }),
  east_pays(:west, 1, :friday, 0, 600),
  east_pays(:east, 0, :friday, 100, 300),
  :pay_with_change(Slip {
    book: :west,
    leaf: 0,
    home: :west,
    day: :friday,
    cents: 2000,
    thousands: 400,
  }),
]

test "the server agrees with it around a rate's correction" (actions: Actions, market: Market) {
  set_time_limit(5m)
  correction: List<Action> = [:confirm_correction(:friday, market)]
  expect_agreement(mistyped_friday + actions + correction)
}

type FewActions = List<Action> where it.size <= 4
type FirstPayment = Int where 1 <= it <= 1500  // cents

// The withdrawal reopens the oldest lines, behind those that Friday's pounds have paid.
test "the server agrees with it as a correction follows a withdrawal" (
  withdrawn: FirstPayment,
  thousands: Thousands,
  actions: FewActions,
  market: Market,
) {
  set_time_limit(5m)
  opening: List<Action> = [
    :set_rate(:friday, :crashed),
    :bill(Visit { home: :east, kwh: 10 }),
    :bill(Visit { home: :east, kwh: 20 }),
    east_pays(:east, 0, :monday, withdrawn),
    east_pays(:west, 0, :friday, 0, 1000),
    east_pays(:east, 1, :friday, 0, thousands),
    :withdraw_stub(0),
  ]

  correction: List<Action> = [:confirm_correction(:friday, market)]
  expect_agreement(opening + actions + correction)
}

test "the server agrees with it as a correction meets each thing that can be in its way" {
  expect_agreement(
    mistyped_friday + [
      :correct_rate(:monday, :calm),
      :correct_rate(:friday, :calm),  // The change is worth more than the dollars.
      :correct_rate(:friday, :crashed),
      :correct_rate(:friday, :mistyped),
      :withdraw_stub(2),
      :correct_rate(:friday, :calm),
      :correct_rate(:friday, :crashed),  // The metered line would reopen.
      east_pays(:east, 1, :monday, 500),
      :void(:east, 2),
      :close(:east),
      :correct_rate(:friday, :crashed),
      :reopen(:east),
      :correct_rate(:friday, :crashed),
    ]
  )
}

// Each step here has an effect, which a generated one may not.
test "the server agrees with it while an operator mends one mistake after another" {
  expect_agreement([
    :set_rate(:friday, :crashed),
    :set_tariff(1, :free),
    :set_tariff(1, :dear),
    :bill(Visit { home: :east, kwh: 52 }),
    :delete_bill(:east),
    :set_opening(:east, 999),
    :bill(Visit { home: :east, kwh: 25 }),
    :bill(Visit { home: :east, kwh: 3, on_new_meter: 30 }),
    east_pays(:east, 0, :monday, 1500),
    east_pays(:east, 1, :monday, 2000),
    east_pays(:west, 2, :friday, 100, 1000),
    :withdraw_stub(0),
    :withdraw_bill(:east),
    :set_tariff(0, :free),
    :set_amps(:east, 10),
    :bill(Visit { home: :east, kwh: 40, skips_a_month: true }),
    :withdraw_stub(1),
    :hand_in(:west, 50, 2000),
    :hand_in(:east, 5000, 10),
    :hand_in(:east, 500, 0),
    :exchange(Trade { side: :west, day: :friday, gave_dollars: false, cents: 500, percent: 105 }),
    :write_off(:west, 450, 0),
    :withdraw_entry(3),
    :withdraw_entry(3),
    :withdraw_entry(0),
    :blanks(:east, 2, 2),
    :void(:east, 0),
    :close(:east),
    :reopen(:east),
    :withdraw_stub(0),
  ])
}

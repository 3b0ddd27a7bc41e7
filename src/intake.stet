// Picks the orders to plan, and sees that each of the others is frozen or has a warning.
import time
import ./frozen { Record }
import ./layouts
import ./orders { Order, Reading }
import ./plans
import ./presses { Press }
import ./refusals { Refusal }
import ./runs { Run }

// The orders that aren't frozen, whether or not they can be planned.
pub fn open_names(readings: [Reading], record: Record) -> Set<Text> {
  Set.of(readings.map(reading => Text(reading.name())).filter(name => not record.jobs.has(name)))
}

// Each order is in a run, or is exactly what was frozen, or has a warning.
pub spec fn accounts_for(
  readings: [Reading],
  planned: [Run],
  record: Record,
  warnings: [Text],
) -> Bool {
  every reading in readings {
    (reading is :complete(order)
        and (plans.times_in_runs(planned, order) > 0
          or frozen.is_frozen_as_it_stands(record, order)))
      or any warning in warnings { orders.is_about(warning, reading) }
  }
}

// Returns the runs for the orders that aren't frozen, with the most urgent first.
pub fn plan_open_orders(
  press: Press,
  today: time.Date,
  record: Record,
  readings: [Reading],
  blocked: Set<Text>,
  edit warnings: List<Text>,
) -> List<Run> {
  claim every run in result { plans.suits(press, run) }

  // No frozen or flawed job is planned, and each job is just as its order was read.
  claim every run in result {
    every job in run.jobs { frozen.is_open(record, job) and readings.has(:complete(job)) }
  }

  // An open order that fits the sheet is in one run, and any other is in none.
  claim every order: Order {
    plans.times_in_runs(result, order)
      == if frozen.is_open(record, order) and layouts.fits_on(press.sheet, order.note.size) {
        readings.count(reading => reading == :complete(order))
      } else {
        0
      }
  }

  // Nobody's order is printed twice, even in two versions, since orders/ has each name only once.
  claim every name: Text {
    plans.times_named(result, name) <= readings.count(reading => reading.name() == name)
  }

  // No order is overlooked.
  claim accounts_for(readings, result, record, warnings)
  claim (old warnings).is_prefix_of(warnings)

  var open = List<Order>()
  for at, reading in readings {
    invariant every order: Order {
      open.count(other => other == order)
        == if frozen.is_open(record, order) {
          readings[..at].count(other => other == :complete(order))
        } else {
          0
        }
    }

    invariant every name: Text {
      open.count(order => order.name == name) <= readings[..at].count(done => done.name() == name)
    }

    invariant every done in readings[..at] {
      (done is :complete(order)
          and (frozen.is_open(record, order) or frozen.is_frozen_as_it_stands(record, order)))
        or any warning in warnings { orders.is_about(warning, done) }
    }

    match record.judge(reading) {
      :open => if reading is :complete(order) { open.push(order) }
      :settled => {}
      :warn(warning) => warnings.push(warning)
    }
  }

  plan = plans.plan(press, today, open, blocked)
  for at, order in plan.too_large {
    invariant every done in plan.too_large[..at] {
      any warning in warnings { orders.is_about(warning, :complete(done)) }
    }

    refusal = Refusal.too_large(order.note.size, press.sheet.size)
    warnings.push(refusals.warning(order.name, refusal.describe()))
  }

  prove every order: Order {
    plans.times_in_runs(plan.runs, order)
      == if layouts.fits_on(press.sheet, order.note.size) {
        open.count(other => other == order)
      } else {
        0
      }
  }

  prove accounts_for(readings, plan.runs, record, warnings)
  plan.runs.sorted_by(run => press.last_day_to_start(run))
}

// One pass over the studio's folder: look at everything, plan, and make the folder match the plan.
import io
import time
import ./digests { Digests }
import ./frozen { Record }
import ./inbox
import ./orders { Order, Reading }
import ./paperwork
import ./plans
import ./presses { Press }
import ./reports { Entry, Report }
import ./runs { Run }
import ./schedule { Decision }

pub fn replan(studio: Path, press: Press, today: time.Date, edit known: Digests) -> Report {
  var report = Report { today }
  known.forget_unused()
  top = io.Folder.open_to_read(studio)
  readings = inbox.read_all(top.subfolder("orders"), edit known)
  planned = plan_open_orders(press, Record.new(), readings, edit report.warnings)
  decisions = schedule.decide(press, planned, [], today)
  for at, run in planned { report.entries.push(entry_for(press, run, decisions[at])) }
  report
}

// Returns the runs for the orders that aren't frozen, with the most urgent first.
fn plan_open_orders(
  press: Press,
  record: Record,
  readings: [Reading],
  edit warnings: List<Text>,
) -> List<Run> {
  var open = List<Order>()
  for reading in readings {
    match record.judge(reading) {
      :open => if reading is :complete(order) { open.push(order) }
      :settled => {}
      :warn(warning) => warnings.push(warning)
    }
  }

  plan = plans.plan(press, open)
  for order in plan.too_large {
    warnings.push(
      "Order \"{order.name}\" can't be planned: {order.note.size.describe()} doesn't fit inside "
        + "the margins of a {press.sheet.size.describe()} sheet."
    )
  }

  plan.runs.sorted_by(run => press.last_day_to_start(run))
}

fn entry_for(press: Press, run: Run, decision: Decision) -> Entry {
  Entry {
    run: paperwork.name(press, run),
    jobs: run.jobs.map(job => job.name),
    sheets: run.sheets,
    last_day: press.last_day_to_start(run),
    decision,
  }
}

// Words the warnings about what's left in waiting/ and proposed/.
import ./fates { Fate, KeepReason }
import ./findings { Offered }
import ./notes
import ./reports { Report }

pub fn add(edit report: Report, offered: [Offered], decided: [Fate]) {
  claim (old report.warnings).is_prefix_of(report.warnings)

  for at, run in offered {
    // An order in a plain folder wasn't dropped in a run, and that folder has its own warning.
    if decided[at] is not :not_a_run or run.found.has_ticket {
      report.warnings.append(run.contents.dropped_orders.map(folder => dropped_order(folder)))
    }

    path = run.found.path()
    match decided[at] {
      :current | :outdated => {}
      :not_a_run => report.warnings.push("\"{path}\" isn't a run, and has been left alone.")
      :frozen =>
        report.warnings.push("\"{path}\" is frozen, and stays so. Move it to printing/ or done/.")
      :misplaced(is_outdated) => report.warnings.push(misplaced(path, is_outdated))
      :kept(reason) => report.add_failure(kept(path, reason))
    }
  }
}

fn dropped_order(folder: Str) -> Text {
  "\"{folder}\" has a {notes.file_name} that isn't part of its run. Move the order back to orders/."
}

// Back in waiting/ a run is kept or withdrawn like any other. If it were deleted, it would vanish.
fn misplaced(path: Str, is_outdated: Bool) -> Text {
  caution = if is_outdated { "Don't print it, since it's out of date. " } else { "" }
  "\"{path}\" is out of place. {caution}Move it back to waiting/."
}

fn kept(path: Str, reason: KeepReason) -> Text {
  why: Text = match reason {
    :has_run => "it has another run in it"
    :has_order => "it has an order in it"
    :has_unlisted(prefix) => "\"{path}/{prefix}\" can't be listed, and may have an order in it"
    :failed(error) => error
  }

  "Don't print \"{path}\". It's out of date, but can't be removed: {why}."
}

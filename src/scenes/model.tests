// Compares generated days at the studio with a plain model.
import server/scenarios { move_clock, power_loss, read_file, run_command, write_file }
import ../samples { note_text }
import ./helpers {
  by_hand, contents, drag, dropped_warning, is_status_true, listed_under, misplaced_warning, move,
  notes_on_shelves, runs_in, status, vanished_warning, warnings, with_studio,
}

with scenarios

type Client = ann | bo | cy

// `last_day` is the last day to start, counted by hand in days from today, Monday the 1st. So is
// `hold`, which is 0 if the note has none.
table Wish | inks: Str    | paper: Str | quantity: Int | due: Str     | last_day: Int | hold: Int {
  cards    | "black"      | "cotton"   | 500           | "2027-03-19" | 16            | 0
  rush     | "black"      | "cotton"   | 100           | "2027-03-08" | 3             | 0
  tags     | "black"      | "kraft"    | 500           | "2027-03-10" | 7             | 0
  invites  | "black, red" | "cotton"   | 900           | "2027-03-09" | 3             | 0
  proofed  | "black"      | "cotton"   | 300           | "2027-03-19" | 16            | 8
  stalled  | "black"      | "cotton"   | 200           | "2027-03-10" | 7             | 11
}

table Place | path: Str {
  printing  | "printing"
  monday    | "printing/monday"
  done      | "done"
  archive   | "done/2027/march~"
}

type Misplacing = in_folder | in_run | in_artwork

type Step =
  | order(Client, Wish)
  | cancel(Client)
  | take_run(Place)
  | misplace_run(Misplacing)
  | misplace_order(Client)
  | lose_run
  | clear_out
  | next_day
  | pass

type Steps = List<Step> where it.size <= 16
type FirstDay = Int where 0 <= it <= 16

// What the studio's people know, with none of the program's code.
data Model {
  orders: Map<Client, Wish>,
  frozen: Map<Client, Wish> = Map(),
  blocked: Set<Client> = Set(),            // their run is misplaced, or has a run or an order in it
  dropped: List<List<(Text, Text)>> = [],  // the files of each order that was dropped in a run
  lost: List<(Client, Text)> = [],         // the runs that may have printed their jobs
  day: Int = 0,
}

fn drop_wish(client: Client, wish: Wish) {
  note = note_text(paper: wish.paper, inks: wish.inks, quantity: wish.quantity, due: wish.due)
  write_file("studio/orders/{client.name}/art.pdf", "{client.name} {wish.name}")
  hold = if wish.hold > 0 { "hold: 2027-03-{(1 + wish.hold).zero_pad(2)}" } else { "" }
  write_file("studio/orders/{client.name}/note.txt", note + hold)
}

fn offered_runs() -> List<Text> {
  (runs_in("proposed") + runs_in("waiting")).filter(path => path != "waiting/later")
}

// The version of a client's order that a run has, going by its artwork.
fn wish_in(run: Str, client: Client) -> Wish? {
  artwork = try read_file("studio/{run}/artwork/{client.name}/art.pdf")
  Wish.from_name(artwork.trim_prefix("{client.name} ")) else panic("that's another's artwork")
}

fn runs_inside(folder: Str) -> List<Text> {
  paths = runs_in(folder) + runs_in("{folder}/artwork")
  paths.filter(path => read_file("studio/{path}/run.json") is not none)
}

fn has_more_in_it(run: Str) -> Bool {
  not runs_inside(run).is_empty() or read_file("studio/{run}/order/note.txt") is not none
}

fn free_runs() -> List<Text> { offered_runs().filter(run => not has_more_in_it(run)) }

fn Model.replan_and_check(edit self) {
  exit_code = run_command("studio --once").exit_code
  expect exit_code == 0 or (exit_code == 1 and not @blocked.is_empty())
  expect is_status_true() and status().contains("Held up") == not listed_under("Held up").is_empty()
  for run in runs_inside("waiting/later") + offered_runs().flat_map(outer => runs_inside(outer)) {
    is_outdated =
      Client.all.any(client => wish_in(run, client) is some(wish) and @orders.get(client) != wish)
    expect warnings().lines().has(misplaced_warning(run, is_outdated))
  }

  notes = notes_on_shelves()
  expect notes.map(folder => contents(folder)).sorted() == @dropped.sorted()
  expect notes.all(folder => warnings().contains(dropped_warning(folder)))

  @lost = @lost.filter(((client, _)) => @orders.has(client) and not @frozen.has(client))
  owed = Set.of(@lost.map(((client, run)) => vanished_warning(client.name, run)))
  expect warnings().count("vanished") == owed.size and owed.all(line => warnings().contains(line))

  for client in Client.all {
    wish = @orders.get(client)
    with_job = offered_runs().filter(run => wish_in(run, client) is not none)
    is_edited = wish is not none and @frozen.has(client) and wish != @frozen.get(client)
    expect warnings().contains("Order \"{client.name}\" was edited") == is_edited
    if @blocked.has(client) {
      expect with_job.all(run => has_more_in_it(run))  // So no new run was made for it.
    } else if wish == :stalled and not @frozen.has(client) and @day < Wish.stalled.hold {
      expect with_job == [] and warnings().contains(" of {client.name} is on hold until 2027-03-12")
    } else if wish is some(wanted) and not @frozen.has(client) {
      expect with_job.size == 1 and wish_in(with_job[0], client) == wanted
      expect with_job[0].starts_with("proposed/") or @day < wanted.last_day
      expect with_job[0].starts_with("waiting/") or @day >= wanted.hold
      ticket = read_file("studio/{with_job[0]}/ticket.txt") else ""
      expect ticket.contains("Paper     {wanted.paper},")
        and ticket.contains("Inks      {wanted.inks}\n")
        and ticket.contains("an order of {wanted.quantity}\n   artwork/{client.name}/")
    } else {
      expect with_job == []
    }
  }
}

fn Model.take_step(edit self, step: Step) {
  match step {
    :order(client, wish) => {
      drop_wish(client, wish)
      @orders[client] = wish
    }
    :cancel(client) => {
      by_hand(top => top.remove_tree("orders/{client.name}"))
      _ = @orders.swap_remove(client)
    }
    :take_run(place) => if free_runs().first() is some(run) {
      for client in Client.all {
        if wish_in(run, client) is some(wish) { @frozen[client] = wish }
      }

      _ = drag(run, place.path)
    }
    :misplace_run(place) => {
      free = free_runs()
      run = free.first() else return
      outer = if place is not :in_folder and free.size > 1 { free[1] } else { "waiting/later" }
      for client in Client.all {
        if [run, outer].any(path => wish_in(path, client) is not none) { @blocked.add(client) }
      }

      _ = drag(run, if place is :in_artwork { "{outer}/artwork" } else { outer })
    }
    :misplace_order(owner) => {
      if not @orders.has(owner) { return }
      run = copy (free_runs().first() else return)
      for client in Client.all {
        if wish_in(run, client) is not none { @blocked.add(client) }
      }

      @dropped.push(contents("orders/{owner.name}"))
      _ = @orders.swap_remove(owner)
      move("orders/{owner.name}", "{run}/order")
    }
    :lose_run => if free_runs().first() is some(run) {
      for client in Client.all {
        if wish_in(run, client) is not none { @lost.push((client, run)) }
      }

      by_hand(top => top.remove_tree(run))
    }
    :clear_out => {
      @replan_and_check()  // A run that the watcher never saw there would be proposed again.
      power_loss()
      for path in runs_in("printing") + runs_in("done") { by_hand(top => top.remove_tree(path)) }
    }
    :next_day => {
      move_clock(24h)
      @day += 1
    }
    :pass => @replan_and_check()
  }
}

test "whatever clients and the printer do, each order is in one run in time, or is frozen" (
  first_wishes: [Wish; 3],
  first_day: FirstDay,
  steps: Steps,
) {
  set_time_limit(120s)
  with_studio(() => {
    var model = Model { orders: Map() }
    for at, client in Client.all { model.take_step(:order(client, first_wishes[at])) }
    for _ in 0..first_day { model.take_step(:next_day) }
    model.replan_and_check()
    for step in steps { model.take_step(step) }
    model.replan_and_check()
  })
}

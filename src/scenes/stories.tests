// Plays stories of commands, changes by hand, kills and power cuts, beside a plain model of what
// the folder should hold.
import io
import random
import server/scenarios { kill, main_host, power_loss, run_command, write_file }
import ../store
import ../main { with_files }
import ./helpers/commands { expect_tree_has, lines, path_of, succeed }
import ./helpers/disk {
  Change, Date, change_by_hand, contents_at, exists_in_top, is_interrupted, is_under_pending_rejoin,
  set_date, versions_aside,
}
import ./helpers/folders { pool }
import ./helpers/interruptions { Moment, Operation, beside_killed_balance, paused_at }

type SmallLimit = Int where 3 <= it <= 30

type Pick = Int where 0 <= it < pool.size

type Event =
  | add(Pick)
  | remove(Pick)
  | change(Pick, Change)
  | change_and_kill(Pick, Change, Moment, operations_later: Operation)
  | job_writes(Pick)
  | set_limit(SmallLimit)
  | one_step
  | killed_balance(Operation)
  | power_cut

type Story = List<Event> where it.size <= 20

// A file that a job wrote into the top folder, and that no lookup has found at home yet. It may be
// set aside only if it was unclear when it came, or its name has been taken since.
type Arrival { name: Str, version: Text, may_be_set_aside: Bool }

// What the folder should hold.
type Model {
  files: Map<Str, Text>,
  arrivals: List<Arrival> = [],
  waiting: Map<Str, Text> = Map(),  // the arrivals that lookups find in the top folder
  limit: Int = 4,
  seen_by_steps: Set<Str> = Set(),  // the names that a killed step may have been moving
}

// Whether a file in the top folder could be a link that an interrupted step left.
fn Model.is_unclear(self, name: Str) -> Bool {
  is_under_pending_rejoin(name) or (is_interrupted() and @seen_by_steps.has(name))
}

fn Model.note(edit self, name: Str, change: Change, version: Str) {
  from name

  if change == :delete { _ = @files.swap_remove(name) } else { @files[name] = version }
}

fn Model.note_arrival(edit self, name: Str, version: Str) {
  from name

  @arrivals.push(Arrival { name, version, may_be_set_aside: @is_unclear(name) })
}

fn Model.forget_waiting(edit self, name: Str) {
  version = @waiting.swap_remove(name) else return
  @arrivals.retain(arrival => arrival.version != version)
}

fn Model.play(edit self, event: Event, version: Str, date: Date) {
  if event is :killed_balance(_) | :change_and_kill(_, _, _, _) {
    for name, _ in @files { @seen_by_steps.add(name) }
    for arrival in @arrivals { @seen_by_steps.add(arrival.name) }
  }

  match event {
    :add(pick) => {
      name = pool[pick]
      write_file("new/{name}", version)
      is_taken = @files.has(name) or @waiting.has(name)
      expect run_command("add d new/{name}").exit_code == if is_taken { 1 } else { 0 }
      if not is_taken { @files[name] = version }
    }
    :remove(pick) => {
      name = pool[pick]
      was_there = @files.swap_remove(name) is not none or @waiting.has(name)
      @forget_waiting(name)
      expect run_command("remove d {name}").exit_code == if was_there { 0 } else { 1 }
      expect run_command("find d {name}").exit_code == 1
    }
    :change(pick, change) => if @files.has(pool[pick]) {
      change_by_hand(change, path_of(pool[pick]), version, date)
      @note(pool[pick], change, version)
    } else if @waiting.has(pool[pick]) {
      change_by_hand(change, path_of(pool[pick]), version, date)
      @forget_waiting(pool[pick])
      if change != :delete { @note_arrival(pool[pick], version) }
    }
    :change_and_kill(pick, change, moment, later) => if @files.has(pool[pick]) {
      beside_killed_balance(
        moment,
        later,
        () => change_by_hand(change, path_of(pool[pick]), version, date),
      )
      @note(pool[pick], change, version)
    }
    :job_writes(pick) => if not exists_in_top(pool[pick]) {
      change_by_hand(:replace, "d/{pool[pick]}", version, date)
      @note_arrival(pool[pick], version)
    }
    :set_limit(limit) => {
      @limit = limit
      _ = succeed("init d --limit {limit}")
    }
    :one_step => {
      expect run_command("balance d --steps 1 --batch 1").exit_code is 0 | 3
      @seen_by_steps = Set()
    }
    :killed_balance(operation) => _ = paused_at(operation, "balance d", () => kill())
    :power_cut => {
      seemed_ended = not is_interrupted()
      power_loss()

      // A step that was killed before its end was durable turns out to be unfinished after all.
      if seemed_ended and is_interrupted() {
        for at in 0..@arrivals.size {
          if @is_unclear(@arrivals[at].name) { @arrivals[at].may_be_set_aside = true }
        }
      }
    }
  }
}

// Whether this version is in the top folder, and its home is a subfolder that it hasn't reached.
fn is_waiting(name: Str, version: Str) -> Bool {
  home = main_host()
    .run_function(() => Text(store.read_routing(io.Folder.open_to_read("d")).home_of(name)))
  home != "" and contents_at("d/{name}") == version and contents_at("d/{home}/{name}") != version
}

// Looks up every name. Once a job's file is found at home, the model expects it like any other.
fn Model.expect_match(edit self, was_killed: Bool = false) {
  @waiting = Map()
  unclear = pool.filter(name => @arrivals.any(it => it.name == name) and @is_unclear(name))
  for edit arrival in @arrivals {
    if @files.has(arrival.name) {
      arrival.may_be_set_aside = true
    } else if run_command("cat d {arrival.name}").stdout != arrival.version {
      expect arrival.may_be_set_aside
      expect unclear.has(arrival.name) or not is_waiting(arrival.name, arrival.version)
    } else if is_waiting(arrival.name, arrival.version) {
      @waiting[arrival.name] = arrival.version
    } else {
      @files[arrival.name] = arrival.version

      // It needn't count yet if the step was killed, so a power cut could send it back to the top.
      if was_killed {
        main_host().run_function(() => io.Folder.open_to_edit("d").sync_tree())
      }
    }
  }

  @arrivals.retain(arrival => @files.get(arrival.name) != arrival.version)
  expect run_command("cat d {pool.join(" ")}").stdout
    == pool.filter_map(name => @files.get(name) else @waiting.get(name)).join("")
  expect succeed("list d") == lines((@files.keys() + @waiting.keys()).sorted())
}

fn expect_story_ends_well(story: [Event]) {
  with_files(pool[..9], () => {
    var model = Model { files: Map.of(pool[..9], name => (name, Text(name))) }
    for at, name in pool[..9] { set_date("d/{name}", Date.all[at % 3]) }
    _ = succeed("init d --limit 4")
    for at, event in story {
      model.play(event, "v{at};", Date.all[at % 3])
      model.expect_match(was_killed: event is :killed_balance(_) | :change_and_kill(_, _, _, _))
    }

    expect run_command("balance d").exit_code == 0
    model.expect_match()
    expect_tree_has(model.files.keys(), model.limit)
    for arrival in model.arrivals {
      expect arrival.may_be_set_aside and versions_aside(arrival.name).has(arrival.version)
    }

    expect succeed("balance d").starts_with("balanced")
  })
}

// Most drawn stories are short, and seldom come back to a name. These dwell on three names, and
// keep changing the limit so that steps have work to do.
fn busy_story(seed: Int) -> List<Event> {
  var rng = random.new(seed)
  first = rng.below(pool.size - 2)
  List.filled_by(20, _ => {
    (pick, change) = (first + rng.below(3), Change.all[rng.below(3)])
    (operation, soon) = (1 + rng.below(400), 1 + rng.below(60))
    match rng.below(12) {
      0 => Event.add(pick)
      1 => :remove(pick)
      2 => :change(pick, change)
      3 => :change_and_kill(pick, change, :at_operation(operation), soon)
      4 | 5 => :change_and_kill(pick, change, :before_commit, soon)
      6 | 7 => :job_writes(pick)
      8 | 9 => :set_limit([3, 4, 30][rng.below(3)])
      10 => :killed_balance(operation)
      else => :power_cut
    }
  })
}

test "after any story, the folder holds just what a plain map would" (story: Story) with scenarios {
  set_time_limit(300s)
  expect_story_ends_well(story)
}

test "after a busy story, the folder holds just what a plain map would" with scenarios {
  set_time_limit(300s)
  expect_story_ends_well(busy_story(each(0..500)))
}

test "a job's file is kept if a power cut brings back a step that seemed to have ended"
    with scenarios {
  set_time_limit(300s)
  expect_story_ends_well([:remove(7), :killed_balance(each(1..=400)), :job_writes(7), :power_cut])
}

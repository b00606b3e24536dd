// One daemon gives way to another, at a shutdown or because it has lost its folder or its lock.
import io
import unix
import server/scenarios { HostProcess, read_file, run_command, set_disk_fault, start_command, wait }
import ../main { on_laptop }
import ./laptop {
  add, ann_folder, chores, expect_state, listed, saved_file, script, script_alert, script_stubborn,
  start_daemon, started, stop,
}
import ./saved_chores { save_chores, saved_chore, succeeded }

with scenarios

// Ways to take the state folder or its lock away from a daemon.
type Loss = deleted | emptied | moved | refilled | lock_deleted | lock_moved | lock_replaced
type Departure = shutdown | crash | lost(Loss)
type Tenths = Int where 0 <= it <= 130

// What a daemon is about to do, each of which would start a command or save the chores.
type Prospect =
  | due_run
  | next_check
  | checked_run
  | run_result
  | alert
  | delivery
  | retried_save
  | asked_run
  | change

fn lose_folder(loss: Loss) {
  aside: Path = "{ann_folder}.old"
  lock: Path = "{ann_folder}/lock"
  match loss {
    :deleted => io.remove_tree(ann_folder)
    :emptied => for name in io.list_names(ann_folder) { io.remove("{ann_folder}/{name}") }
    :moved => io.rename(ann_folder, aside)
    :refilled => {
      io.rename(ann_folder, aside)
      io.make_private_folders(ann_folder)
      for name in ["lock", "chores.json"] { io.rename("{aside}/{name}", "{ann_folder}/{name}") }
    }
    :lock_deleted => io.remove(lock)
    :lock_moved => io.rename(lock, "{lock}.old")
    :lock_replaced => io.save(lock, "")
  }
}

fn chore_facing(prospect: Prospect) -> Text {
  match prospect {
    :due_run => succeeded("a", 24h - 2s)
    :next_check => saved_chore("a", 1h, checks: `"power", "power"`)
    :checked_run => saved_chore("a", 1h, checks: `"power"`)
    :run_result => saved_chore("a", 1h)
    :alert => saved_chore("a", 72h, checks: `"unplugged"`)
    :delivery => saved_chore("long", 72h, more: `"runs_cut_short": 1,`)
    :retried_save => succeeded("a", -1h)  // A date that's pulled back is saved in the next round.
    :asked_run | :change => succeeded("a", 1h)
  }
}

fn saved_files() -> (Text?, Text?) {
  (read_file(saved_file.display()), read_file("/home/ann/.local/state/chores.old/chores.json"))
}

// Returns while `backup` is running. At a shutdown it lasts until it's killed, 10 seconds later.
fn start_stubborn_run() -> HostProcess {
  script_stubborn("backup", takes: 1h)
  save_chores([saved_chore("backup", 1h)])
  start_daemon("--poll 30s --settle 0s")
}

test "a daemon whose folder is deleted exits, and leaves the new one's chores alone" {
  on_laptop(() => {
    for name in ["old", "backup"] { script(name, takes: 0s) }
    first = start_daemon("--poll 1s --settle 0s")
    _ = chores("add old old --every 3s --grace 0s")
    wait(200ms)
    lose_folder(:deleted)
    second = start_daemon("--poll 1s --settle 0s")
    _ = chores("add backup backup --every 1d --grace 0s")
    expect first.wait_for_exit(1s) == 1
    wait(5s)
    stop(second, :shutdown)
    _ = start_daemon("--poll 1s --settle 0s")
    expect listed() == "backup" and started() == "old backup"
  })
}

test "a run that ends after its daemon has lost the folder isn't saved over the new chores" {
  loss = each(Loss.emptied, Loss.moved)
  on_laptop(() => {
    script("old", takes: 3s)
    first = start_daemon("--poll 30s --settle 0s")
    _ = chores("add old old --every 1d --grace 0s")
    wait(200ms)
    lose_folder(loss)
    second = start_daemon("--poll 30s --settle 0s")
    add("backup")
    wait(5s)
    for daemon in [first, second] {
      if daemon.exit_code() is none { stop(daemon, :shutdown) }
    }

    _ = start_daemon("--poll 30s --settle 0s")
    expect listed() == "backup"
  })
}

test "a daemon that has lost its folder or its lock saves and starts nothing, and exits with 1" {
  loss = each(Loss.all)
  prospect = each(Prospect.all)
  is_told_to_stop = each(false, true)
  on_laptop(() => {
    for line in ["a", "power"] { script(line, takes: 2s) }
    script("unplugged", exit_code: 1, takes: 2s)
    script("long", takes: 1h)
    script_alert(takes: 2s)
    save_chores([chore_facing(prospect)])
    daemon = start_daemon("--poll 5s --settle 0s --alert alert")
    lose_folder(loss)
    before_loss = (started(), saved_files())

    if prospect is :asked_run { expect run_command("run a").exit_code == 1 }
    if prospect is :change { expect run_command("remove a").exit_code == 1 }
    if is_told_to_stop and daemon.exit_code() is none { daemon.signal(:term) }
    expect daemon.wait_for_exit(5s) == 1
    expect daemon.stderr().count("deleted, moved or replaced, so the daemon is stopping\n") == 1
    expect (started(), saved_files()) == before_loss
  })
}

test "a save that's under way when the folder is lost never lands on a new daemon's" {
  loss = each(Loss.all)
  is_paused = each(false, true)
  on_laptop(() => {
    first = start_daemon()
    add("old")

    // The save is held up, either before it has written anything or just before it takes effect.
    set_disk_fault(if is_paused { :stalled(saved_file.display()) } else { :slow(5s) })
    client = start_command("add late late --every 1d --grace 6h")
    wait(1s)
    if is_paused { first.signal(:stop) }
    set_disk_fault(:ok)

    io.remove("{ann_folder}/socket")
    lose_folder(loss)
    if loss is :refilled { io.remove("{ann_folder}/lock") }
    second = start_daemon()
    was_added = run_command("add backup backup --every 1d --grace 6h").exit_code == 0
    if is_paused { first.signal(:cont) }
    wait(20s)

    // A new daemon's save is only refused while the old one's is still in the same folder.
    expect was_added == (loss is :deleted | :emptied | :moved | :refilled)
    if not was_added { add("backup") }
    stop(second, :crash)
    _ = start_daemon()
    expect listed().ends_with("backup")
    expect first.exit_code() == 1 and client.exit_code() == 1
  })
}

test "a daemon that's started during another's shutdown takes over once that has exited" {
  on_laptop(() => {
    first = start_stubborn_run()
    first.signal(:term)
    second = start_daemon("--poll 1s --settle 0s")
    wait(8s)
    expect started() == "backup" and first.exit_code() is none
    wait(2s)
    expect started() == "backup backup" and first.exit_code() == 0

    third = start_command("daemon")
    expect third.wait_for_exit(14900ms) is none and third.wait_for_exit(300ms) == 1
    expect third.stderr() == "chores: the daemon is already running\n"
    expect second.exit_code() is none and started() == "backup backup"
    expect_state("backup", "running for 1")
  })
}

test "however the old daemon goes while a new one waits, the new one takes over" (
  departure: Departure,
  delay: Tenths,
) {
  on_laptop(() => {
    first = start_daemon("--poll 1s --settle 0s")
    second = start_command("daemon")
    wait(100ms * delay)
    add("kept")
    match departure {
      :shutdown => first.signal(:term)
      :crash => first.signal(:kill)
      :lost(loss) => lose_folder(loss)
    }

    wait(2s)
    expect first.exit_code() is not none and second.exit_code() is none
    is_afresh = departure is :lost(:deleted | :emptied | :moved)
    expect listed() == if is_afresh { "" } else { "kept" }
    add("new")
  })
}

test "a daemon that's started just after another has lost its folder or lock takes over" {
  loss = each(Loss.all)
  on_laptop(() => {
    first = start_stubborn_run()
    lose_folder(loss)
    second = start_command("daemon")
    wait(41s)
    expect first.exit_code() == 1
    if loss is :refilled {
      // The lock came along into the new folder, and was still held when the 15 seconds were up.
      expect second.exit_code() == 1 and second.stderr().contains("already running")
    } else {
      expect second.exit_code() is none
      add("new")
    }
  })
}

test "a daemon that's waiting starts and saves nothing, and a signal ends it at once" {
  signal = each(unix.SignalKind.term, unix.SignalKind.int, unix.SignalKind.hup)
  on_laptop(() => {
    script("backup")
    _ = start_daemon()
    add("backup")
    saved = read_file(saved_file.display())
    second = start_daemon("--max-load 3 --settle 0s")
    wait(5s)
    second.signal(signal)
    expect second.wait_for_exit(10ms) == 0
    expect started() == "" and read_file(saved_file.display()) == saved and listed() == "backup"
  })
}

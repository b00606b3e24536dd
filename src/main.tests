// These tests run the real daemon and its clients on a simulated machine.
import file_details
import io
import net
import sockets { Sockets }
import tasks
import unix { Process }
import server/scenarios {
  CommandResult, HostProcess, read_file, run_command, set_disk_fault, start_command, wait,
  write_file,
}
import ./scenes/laptop {
  add, ann_folder, busy, chores, expect_refusal, expect_state, listed, saved_file, script,
  script_alert, script_stubborn, start_daemon, started, stop,
}
import ./scenes/saved_chores { save_chores, saved_chore, succeeded }

with scenarios

// The machine starts out busy, so a chore doesn't run until the test lets it.
pub fn on_laptop(scene: fn()) {
  scenarios.run(
    main,
    autostart: false,
    settings: ["HOME=/home/ann"],
    files: [("/proc/loadavg", busy)],
    scene,
  )
}

test "a chore is added, explained, replaced and removed" {
  on_laptop(() => {
    _ = start_daemon()
    add("backup")
    expect chores("status") == """
      CHORE   DUE     STATE
      backup  0s ago  waiting up to 5h 59m more for low load: 2.50 is above 1.00

      """
    expect chores("replace backup backup --every 1w --grace 2d") == "replaced backup\n"
    expect chores("status").contains("waiting up to 1d 23h more")
    expect chores("remove backup") == "removed backup\n"
    expect chores("status") == "no chores\n"
  })
}

test "a request that can't be met is refused with its reason" {
  on_laptop(() => {
    _ = start_daemon()
    add("a")
    expect_refusal(
      "add a b --every 1d --grace 1h",
      "there's already a chore named a; use `replace` to change it",
    )
    expect_refusal("remove b", "there's no chore named b")
    expect_refusal("daemon", "the daemon is already running")
  })
}

test "a mistake in the command line exits with 2" {
  arguments = each(
    "add a b --every 1d",
    "add a b --every 0s --grace 1h",
    "add a b --every 1d --grace=-1h",
    "add a ' ' --every 1d --grace 1h",
    "add a b --every 1d --grace 1h --check ''",
    "add a b --every 1d --grace 1h --late-after 999ms",
    "replace a b --every 1d --grace 1h --late-after 0s",
    "add a/b c --every 1d --grace 1h",
    "run",
    "run a/b",
    "daemon --max-load=-1",
    "daemon --poll 0s",
    "daemon --alert ' '",
    "daemon --patience 999ms",
    "daemon --remind 0s",
  )
  on_laptop(() => { expect run_command(arguments).exit_code == 2 })
}

test "a client says so if there's no daemon" {
  on_laptop(() => {
    result = run_command("status")
    expect result.exit_code == 1 and result.stderr.contains("is `chores daemon` running?")
  })
}

test "of several clients that add the same name at once, just one succeeds" {
  on_laptop(() => {
    _ = start_daemon()
    simulate(only: [], () => {
      codes = tasks.map_index(3, i => run_command("add a run{i} --every 1d --grace 6h").exit_code)
      expect codes.sorted() == [0, 1, 1]
    })
  })
}

test "a damaged file stops the daemon, and is left as it is" {
  contents = each("", `{"chores":{"a":`, `{"chores":{"a":{}}}`)
  on_laptop(() => {
    start_daemon().signal(:kill)
    write_file(saved_file.display(), contents)
    result = run_command("daemon")
    expect result.exit_code == 1 and result.stderr.contains(`chores.json" is damaged`)
    expect read_file(saved_file.display()) == contents
  })
}

test "clients that stay silent can't keep the owner out for good" {
  on_laptop(() => {
    _ = start_daemon()
    var silent = List<net.Conn>()
    for _ in 0..64 { silent.push(net.connect_at("{ann_folder}/socket")) }
    wait(31s)
    expect chores("status") == "no chores\n"
  })
}

test "show prints a chore's settings, and the output of a run that failed" {
  on_laptop(() => {
    script("power")
    script("rsync -a src dest", exit_code: 11, prints: "copying\ndisk full\n")
    _ = start_daemon()
    _ = chores("add backup 'rsync -a src dest' --every 1w --grace 0s --timeout 90m --check power")
    wait(1m + 2500ms)
    expect chores("show backup") == """
      command     rsync -a src dest
      every       7d
      grace       0s
      late after  7d
      timeout     1h 30m
      check       power
      succeeded   never
      due         1m 2s ago
      state       will retry in 3m 59s, as its last run exited with 11 (1m ago): disk full
      failures    1 in a row; the last exited with 11
      output      copying
      output      disk full

      """
    expect_refusal("show other", "there's no chore named other")
  })
}

fn next_peer_is(user: Int) {
  Sockets.peer_credentials.answer_next(:known(sockets.Credentials {
    process: 7,
    user,
    group: user,
  }))
}

fn next_peer_is_a_stranger() {
  if each(true, false) {
    next_peer_is(1001)
  } else {
    Sockets.peer_credentials.answer_next(:unknown)
  }
}

test "a client doesn't talk to another user's daemon" {
  on_laptop(() => {
    _ = start_daemon()
    next_peer_is_a_stranger()
    expect run_command("add a a --every 1d --grace 0s").stderr.contains("belongs to another user")
    expect chores("status") == "no chores\n"
  })
}

test "the daemon doesn't talk to another user's client" {
  on_laptop(() => {
    daemon = start_daemon()
    next_peer_is(Process.user())  // The client asks first.
    next_peer_is_a_stranger()
    expect run_command("add a a --every 1d --grace 0s").exit_code == 1
    expect daemon.stderr().contains("turned away") and chores("status") == "no chores\n"
  })
}

fn run_as_stranger(arguments: Str) -> CommandResult {
  next_peer_is(Process.user())
  next_peer_is(1001)
  run_command(arguments)
}

test "another user can't change a chore, or tell whether it exists" {
  request =
    each("status", "late", "show a", "run a", "remove a", "replace a evil --every 1d --grace 6h")
  on_laptop(() => {
    _ = start_daemon()
    without_chore = run_as_stranger(request)
    add("a")
    expect run_as_stranger(request) == without_chore
    expect chores("show a").starts_with("command     a\n") and started() == ""
  })
}

test "the daemon won't start in a folder where others could have planted a chore" {
  on_laptop(() => {
    start_daemon().signal(:kill)
    file_details.chmod(ann_folder, each(0o770, 0o707, 0o1777))
    daemon = start_command("daemon")
    expect daemon.wait_for_exit(1s) == 1 and daemon.stderr().contains("other users can write in")

    file_details.chmod(ann_folder, 0o755)
    _ = start_daemon()
  })
}

test "the daemon won't run a saved file that others could have planted a chore in" {
  on_laptop(() => {
    script("planted")
    first = start_daemon()
    add("planted")
    first.signal(:kill)
    file_details.chmod(ann_folder, 0o755)
    file_details.chmod(saved_file, 0o664)
    daemon = start_command("daemon --max-load 3 --settle 0s")
    wait(1m)
    expect started() == "" and daemon.exit_code() == 1
  })
}

test "the daemon starts just if no other user can get at the saved chores" {
  folder_mode = each(0o700, 0o744, 0o710, 0o701, 0o755, 0o730, 0o703)
  file_mode = each(0o600, 0o400, 0o640, 0o620, 0o604, 0o602)
  is_strangers_file = each(false, true)
  on_laptop(() => {
    first = start_daemon()
    add("secret")
    first.signal(:kill)
    file_details.chmod(ann_folder, folder_mode)
    file_details.chmod(saved_file, file_mode)
    if is_strangers_file { file_details.chown(saved_file, 1001, none) }

    can_swap_file = folder_mode is 0o730 | 0o703
    can_enter = folder_mode is not 0o700 | 0o744
    can_open_file = is_strangers_file or file_mode is not 0o600 | 0o400
    is_exposed = can_swap_file or (can_enter and can_open_file)
    daemon = start_command("daemon")
    expect daemon.wait_for_exit(1s) == if is_exposed { 1 } else { none }
  })
}

// Ways to take the state folder or its lock away from a daemon.
type Loss = deleted | emptied | moved | refilled | lock_deleted | lock_moved | lock_replaced

fn lose_folder(loss: Loss) {
  aside: Path = "{ann_folder}.old"
  lock: Path = "{ann_folder}/lock"
  match loss {
    :deleted => io.remove_tree(ann_folder)
    :emptied => for name in io.list_names(ann_folder) { io.remove("{ann_folder}/{name}") }
    :moved => io.rename(ann_folder, aside)
    :refilled => {
      io.rename(ann_folder, aside)
      io.make_private_folders(ann_folder)
      for name in ["lock", "chores.json"] { io.rename("{aside}/{name}", "{ann_folder}/{name}") }
    }
    :lock_deleted => io.remove(lock)
    :lock_moved => io.rename(lock, "{lock}.old")
    :lock_replaced => io.save(lock, "")
  }
}

test "a daemon whose folder is deleted exits, and leaves the new one's chores alone" {
  on_laptop(() => {
    for name in ["old", "backup"] { script(name, takes: 0s) }
    first = start_daemon("--poll 1s --settle 0s")
    _ = chores("add old old --every 3s --grace 0s")
    wait(200ms)
    lose_folder(:deleted)
    second = start_daemon("--poll 1s --settle 0s")
    _ = chores("add backup backup --every 1d --grace 0s")
    expect first.wait_for_exit(1s) == 1
    wait(5s)
    stop(second, :shutdown)
    _ = start_daemon("--poll 1s --settle 0s")
    expect listed() == "backup" and started() == "old backup"
  })
}

test "a run that ends after its daemon has lost the folder isn't saved over the new chores" {
  loss = each(Loss.emptied, Loss.moved)
  on_laptop(() => {
    script("old", takes: 3s)
    first = start_daemon("--poll 30s --settle 0s")
    _ = chores("add old old --every 1d --grace 0s")
    wait(200ms)
    lose_folder(loss)
    second = start_daemon("--poll 30s --settle 0s")
    add("backup")
    wait(5s)
    for daemon in [first, second] {
      if daemon.exit_code() is none { stop(daemon, :shutdown) }
    }

    _ = start_daemon("--poll 30s --settle 0s")
    expect listed() == "backup"
  })
}

// What a daemon is about to do, each of which would start a command or save the chores.
type Prospect =
  | due_run
  | next_check
  | checked_run
  | run_result
  | alert
  | delivery
  | retried_save
  | asked_run
  | change

fn chore_facing(prospect: Prospect) -> Text {
  match prospect {
    :due_run => succeeded("a", 24h - 2s)
    :next_check => saved_chore("a", 1h, checks: `"power", "power"`)
    :checked_run => saved_chore("a", 1h, checks: `"power"`)
    :run_result => saved_chore("a", 1h)
    :alert => saved_chore("a", 72h, checks: `"unplugged"`)
    :delivery => saved_chore("long", 72h, more: `"runs_cut_short": 1,`)
    :retried_save => succeeded("a", -1h)  // A date that's pulled back is saved in the next round.
    :asked_run | :change => succeeded("a", 1h)
  }
}

fn saved_files() -> (Text?, Text?) {
  (read_file(saved_file.display()), read_file("/home/ann/.local/state/chores.old/chores.json"))
}

test "a daemon that has lost its folder or its lock saves and starts nothing, and exits with 1" {
  loss = each(Loss.all)
  prospect = each(Prospect.all)
  is_told_to_stop = each(false, true)
  on_laptop(() => {
    for line in ["a", "power"] { script(line, takes: 2s) }
    script("unplugged", exit_code: 1, takes: 2s)
    script("long", takes: 1h)
    script_alert(takes: 2s)
    save_chores([chore_facing(prospect)])
    daemon = start_daemon("--poll 5s --settle 0s --alert alert")
    lose_folder(loss)
    before_loss = (started(), saved_files())

    if prospect is :asked_run { expect run_command("run a").exit_code == 1 }
    if prospect is :change { expect run_command("remove a").exit_code == 1 }
    if is_told_to_stop and daemon.exit_code() is none { daemon.signal(:term) }
    expect daemon.wait_for_exit(5s) == 1
    expect daemon.stderr().count("deleted, moved or replaced, so the daemon is stopping\n") == 1
    expect (started(), saved_files()) == before_loss
  })
}

test "a save that's under way when the folder is lost never lands on a new daemon's" {
  loss = each(Loss.all)
  is_paused = each(false, true)
  on_laptop(() => {
    first = start_daemon()
    add("old")

    // The save is held up, either before it has written anything or just before it takes effect.
    set_disk_fault(if is_paused { :stalled(saved_file.display()) } else { :slow(5s) })
    client = start_command("add late late --every 1d --grace 6h")
    wait(1s)
    if is_paused { first.signal(:stop) }
    set_disk_fault(:ok)

    io.remove("{ann_folder}/socket")
    lose_folder(loss)
    if loss is :refilled { io.remove("{ann_folder}/lock") }
    second = start_daemon()
    was_added = run_command("add backup backup --every 1d --grace 6h").exit_code == 0
    if is_paused { first.signal(:cont) }
    wait(20s)

    // A new daemon's save is only refused while the old one's is still in the same folder.
    expect was_added == (loss is :deleted | :emptied | :moved | :refilled)
    if not was_added { add("backup") }
    stop(second, :crash)
    _ = start_daemon()
    expect listed().ends_with("backup")
    expect first.exit_code() == 1 and client.exit_code() == 1
  })
}

test "a linked folder works, until the link leads somewhere else" {
  on_laptop(() => {
    for folder in ["one", "two"] { io.make_private_folders("/mnt/{folder}") }
    io.make_private_folders("/home/ann/.local/state")
    file_details.make_symlink("/mnt/one", ann_folder)
    daemon = start_daemon("--poll 1s --settle 0s")
    wait(5s)
    add("backup")
    expect read_file("/mnt/one/chores.json") is not none

    io.remove(ann_folder)
    file_details.make_symlink(if each(true, false) { "/mnt/two" } else { ann_folder }, ann_folder)
    expect daemon.wait_for_exit(1100ms) == 1 and io.list_names("/mnt/two") == []
  })
}

// Returns while `backup` is running. At a shutdown it lasts until it's killed, 10 seconds later.
fn start_stubborn_run() -> HostProcess {
  script_stubborn("backup", takes: 1h)
  save_chores([saved_chore("backup", 1h)])
  start_daemon("--poll 30s --settle 0s")
}

test "a daemon that's started during another's shutdown takes over once that has exited" {
  on_laptop(() => {
    first = start_stubborn_run()
    first.signal(:term)
    second = start_daemon("--poll 1s --settle 0s")
    wait(8s)
    expect started() == "backup" and first.exit_code() is none
    wait(2s)
    expect started() == "backup backup" and first.exit_code() == 0

    third = start_command("daemon")
    expect third.wait_for_exit(14900ms) is none and third.wait_for_exit(300ms) == 1
    expect third.stderr() == "chores: the daemon is already running\n"
    expect second.exit_code() is none and started() == "backup backup"
    expect_state("backup", "running for 1")
  })
}

type Departure = shutdown | crash | lost(Loss)
type Tenths = Int where 0 <= it <= 130

test "however the old daemon goes while a new one waits, the new one takes over" (
  departure: Departure,
  delay: Tenths,
) {
  on_laptop(() => {
    first = start_daemon("--poll 1s --settle 0s")
    second = start_command("daemon")
    wait(100ms * delay)
    add("kept")
    match departure {
      :shutdown => first.signal(:term)
      :crash => first.signal(:kill)
      :lost(loss) => lose_folder(loss)
    }

    wait(2s)
    expect first.exit_code() is not none and second.exit_code() is none
    is_afresh = departure is :lost(:deleted | :emptied | :moved)
    expect listed() == if is_afresh { "" } else { "kept" }
    add("new")
  })
}

test "a daemon that's started just after another has lost its folder or lock takes over" {
  loss = each(Loss.all)
  on_laptop(() => {
    first = start_stubborn_run()
    lose_folder(loss)
    second = start_command("daemon")
    wait(41s)
    expect first.exit_code() == 1
    if loss is :refilled {
      // The lock came along into the new folder, and was still held when the 15 seconds were up.
      expect second.exit_code() == 1 and second.stderr().contains("already running")
    } else {
      expect second.exit_code() is none
      add("new")
    }
  })
}

test "a daemon that's waiting starts and saves nothing, and a signal ends it at once" {
  signal = each(unix.SignalKind.term, unix.SignalKind.int, unix.SignalKind.hup)
  on_laptop(() => {
    script("backup")
    _ = start_daemon()
    add("backup")
    saved = read_file(saved_file.display())
    second = start_daemon("--max-load 3 --settle 0s")
    wait(5s)
    second.signal(signal)
    expect second.wait_for_exit(10ms) == 0
    expect started() == "" and read_file(saved_file.display()) == saved and listed() == "backup"
  })
}

test "a daemon that has waited won't start in a folder that was opened to others meanwhile" {
  on_laptop(() => {
    first = start_daemon()
    second = start_daemon()
    file_details.chmod(ann_folder, 0o777)
    stop(first, :shutdown)
    expect second.wait_for_exit(1s) == 1 and second.stderr().contains("other users can write in")
  })
}

test "a saved file that's a link to nowhere stops the daemon, until it's mended or deleted" {
  is_mended = each(false, true)
  on_laptop(() => {
    save_chores([succeeded("backup", 1h)])
    io.rename(saved_file, "/home/ann/unmounted.json")
    file_details.make_symlink("/home/ann/drive/chores.json", saved_file)
    daemon = start_command("daemon")
    expect daemon.wait_for_exit(1s) == 1 and daemon.stderr().contains("link that leads nowhere")
    expect file_details.link_target(saved_file) == "/home/ann/drive/chores.json".bytes

    if is_mended {
      io.make_folders("/home/ann/drive")
      io.rename("/home/ann/unmounted.json", "/home/ann/drive/chores.json")
    } else {
      io.remove(saved_file)
    }

    _ = start_daemon()
    if is_mended { expect listed() == "backup" } else { expect chores("status") == "no chores\n" }
  })
}

test "the daemon won't start if a link on the way to its chores leads nowhere" {
  links: List<Path> = [saved_file, ann_folder, "/home/ann/.local/state", "/home/ann/.local"]
  targets: List<Path> = [
    "gone", "/home/ann/gone", "/home/ann/gone/too", "/mnt/gone", "/home/ann/file/below",
    "/home/ann/link", "/home/ann/loop",
  ]
  height = each(0..links.size)
  link = links[height]
  target = targets[each(0..targets.size)]
  folder_mode = each(0o700, 0o755)
  on_laptop(() => {
    io.make_private_folders(ann_folder)
    file_details.chmod(ann_folder, folder_mode)
    write_file("/home/ann/file", "")
    file_details.make_symlink("gone", "/home/ann/link")
    file_details.make_symlink("loop", "/home/ann/loop")
    io.remove_tree(link)
    file_details.make_symlink(target, link)

    daemon = start_command("daemon")
    expect daemon.wait_for_exit(1s) == 1
    expect file_details.link_target(link) == target.display().bytes
    expect not io.exists("/home/ann/gone") and not io.exists("/mnt/gone")
    if height == 0 { expect daemon.stderr().contains("link that leads nowhere") }
  })
}

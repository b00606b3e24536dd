// No other user gets at the chores, by the socket or by the state folder.
import file_details
import sockets { Sockets }
import unix { Process }
import server/scenarios { CommandResult, run_command, start_command, wait }
import ../main { on_laptop }
import ./laptop { add, ann_folder, chores, saved_file, script, start_daemon, started, stop }

with scenarios

fn next_peer_is(user: Int) {
  Sockets.peer_credentials.answer_next(:known(sockets.Credentials {
    process: 7,
    user,
    group: user,
  }))
}

fn next_peer_is_a_stranger() {
  if each(true, false) {
    next_peer_is(1001)
  } else {
    Sockets.peer_credentials.answer_next(:unknown)
  }
}

fn run_as_stranger(arguments: Str) -> CommandResult {
  next_peer_is(Process.user())
  next_peer_is(1001)
  run_command(arguments)
}

test "a client doesn't talk to another user's daemon" {
  on_laptop(() => {
    _ = start_daemon()
    next_peer_is_a_stranger()
    expect run_command("add a a --every 1d --grace 0s").stderr.contains("belongs to another user")
    expect chores("status") == "no chores\n"
  })
}

test "the daemon doesn't talk to another user's client" {
  on_laptop(() => {
    daemon = start_daemon()
    next_peer_is(Process.user())  // The client asks first.
    next_peer_is_a_stranger()
    expect run_command("add a a --every 1d --grace 0s").exit_code == 1
    expect daemon.stderr().contains("turned away") and chores("status") == "no chores\n"
  })
}

test "another user can't change a chore, or tell whether it exists" {
  request =
    each("status", "late", "show a", "run a", "remove a", "replace a evil --every 1d --grace 6h")
  on_laptop(() => {
    _ = start_daemon()
    without_chore = run_as_stranger(request)
    add("a")
    expect run_as_stranger(request) == without_chore
    expect chores("show a").starts_with("command     a\n") and started() == ""
  })
}

test "the daemon won't start in a folder where others could have planted a chore" {
  on_laptop(() => {
    start_daemon().signal(:kill)
    file_details.chmod(ann_folder, each(0o770, 0o707, 0o1777))
    daemon = start_command("daemon")
    expect daemon.wait_for_exit(1s) == 1 and daemon.stderr().contains("other users can write in")

    file_details.chmod(ann_folder, 0o755)
    _ = start_daemon()
  })
}

test "the daemon won't run a saved file that others could have planted a chore in" {
  on_laptop(() => {
    script("planted")
    first = start_daemon()
    add("planted")
    first.signal(:kill)
    file_details.chmod(ann_folder, 0o755)
    file_details.chmod(saved_file, 0o664)
    daemon = start_command("daemon --max-load 3 --settle 0s")
    wait(1m)
    expect started() == "" and daemon.exit_code() == 1
  })
}

test "the daemon starts just if no other user can get at the saved chores" {
  folder_mode = each(0o700, 0o744, 0o710, 0o701, 0o755, 0o730, 0o703)
  file_mode = each(0o600, 0o400, 0o640, 0o620, 0o604, 0o602)
  is_strangers_file = each(false, true)
  on_laptop(() => {
    first = start_daemon()
    add("secret")
    first.signal(:kill)
    file_details.chmod(ann_folder, folder_mode)
    file_details.chmod(saved_file, file_mode)
    if is_strangers_file { file_details.chown(saved_file, 1001, none) }

    can_swap_file = folder_mode is 0o730 | 0o703
    can_enter = folder_mode is not 0o700 | 0o744
    can_open_file = is_strangers_file or file_mode is not 0o600 | 0o400
    is_exposed = can_swap_file or (can_enter and can_open_file)
    daemon = start_command("daemon")
    expect daemon.wait_for_exit(1s) == if is_exposed { 1 } else { none }
  })
}

test "a daemon that has waited won't start in a folder that was opened to others meanwhile" {
  on_laptop(() => {
    first = start_daemon()
    second = start_daemon()
    file_details.chmod(ann_folder, 0o777)
    stop(first, :shutdown)
    expect second.wait_for_exit(1s) == 1 and second.stderr().contains("other users can write in")
  })
}

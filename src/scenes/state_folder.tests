// Where the state folder is, and what happens if its files are linked or tampered with.
import file_details
import io
import server/scenarios { read_file, run_command, start_command, wait, write_file }
import ../main { on_laptop }
import ./laptop { add, ann_folder, chores, listed, saved_file, script, start_daemon, stop }
import ./saved_chores { save_chores, saved_chore, succeeded, write_chores }

with scenarios

test "a damaged file stops the daemon, and is left as it is" {
  contents = each("", `{"chores":{"a":`, `{"chores":{"a":{}}}`)
  on_laptop(() => {
    start_daemon().signal(:kill)
    write_file(saved_file.display(), contents)
    result = run_command("daemon")
    expect result.exit_code == 1 and result.stderr.contains(`chores.json" is damaged`)
    expect read_file(saved_file.display()) == contents
  })
}

test "a file that's restored while the daemon is running is ignored, and then overwritten" {
  on_laptop(() => {
    for name in ["a", "b"] { script(name, takes: 0s) }
    daemon = start_daemon("--poll 100ms --settle 0s")
    _ = chores("add a a --every 1d --grace 0s")
    wait(1s)
    write_chores([saved_chore("restored", 1h)])
    wait(1s)
    expect listed() == "a"

    _ = chores("add b b --every 1d --grace 0s")
    wait(1s)
    stop(daemon, :shutdown)
    _ = start_daemon("--poll 100ms --settle 0s")
    expect listed() == "a b"
  })
}

test "a daemon whose socket is deleted goes on running chores, but can't be reached" {
  on_laptop(() => {
    script("tick", takes: 0s)
    save_chores([saved_chore("tick", 0s, period: 1s)])
    daemon = start_daemon("--poll 100ms --settle 0s")
    io.remove("{ann_folder}/socket")
    runs_so_far = Exec.calls.size
    wait(3s)
    expect Exec.calls.size >= runs_so_far + 2
    result = run_command("status")
    expect result.exit_code == 1 and result.stderr.contains("no answer from the daemon")

    daemon.signal(:term)
    expect daemon.wait_for_exit(1s) == 0
    _ = start_daemon()
    expect listed() == "tick"
  })
}

test "a linked folder works, until the link leads somewhere else" {
  on_laptop(() => {
    for folder in ["one", "two"] { io.make_private_folders("/mnt/{folder}") }
    io.make_private_folders("/home/ann/.local/state")
    file_details.make_symlink("/mnt/one", ann_folder)
    daemon = start_daemon("--poll 1s --settle 0s")
    wait(5s)
    add("backup")
    expect read_file("/mnt/one/chores.json") is not none

    io.remove(ann_folder)
    file_details.make_symlink(if each(true, false) { "/mnt/two" } else { ann_folder }, ann_folder)
    expect daemon.wait_for_exit(1100ms) == 1 and io.list_names("/mnt/two") == []
  })
}

test "a saved file that's a link to nowhere stops the daemon, until it's mended or deleted" {
  is_mended = each(false, true)
  on_laptop(() => {
    save_chores([succeeded("backup", 1h)])
    io.rename(saved_file, "/home/ann/unmounted.json")
    file_details.make_symlink("/home/ann/drive/chores.json", saved_file)
    daemon = start_command("daemon")
    expect daemon.wait_for_exit(1s) == 1 and daemon.stderr().contains("link that leads nowhere")
    expect file_details.link_target(saved_file) == "/home/ann/drive/chores.json".bytes

    if is_mended {
      io.make_folders("/home/ann/drive")
      io.rename("/home/ann/unmounted.json", "/home/ann/drive/chores.json")
    } else {
      io.remove(saved_file)
    }

    _ = start_daemon()
    if is_mended { expect listed() == "backup" } else { expect chores("status") == "no chores\n" }
  })
}

test "the daemon won't start if a link on the way to its chores leads nowhere" {
  links: List<Path> = [saved_file, ann_folder, "/home/ann/.local/state", "/home/ann/.local"]
  targets: List<Path> = [
    "gone", "/home/ann/gone", "/home/ann/gone/too", "/mnt/gone", "/home/ann/file/below",
    "/home/ann/link", "/home/ann/loop",
  ]
  height = each(0..links.size)
  link = links[height]
  target = targets[each(0..targets.size)]
  folder_mode = each(0o700, 0o755)
  on_laptop(() => {
    io.make_private_folders(ann_folder)
    file_details.chmod(ann_folder, folder_mode)
    write_file("/home/ann/file", "")
    file_details.make_symlink("gone", "/home/ann/link")
    file_details.make_symlink("loop", "/home/ann/loop")
    io.remove_tree(link)
    file_details.make_symlink(target, link)

    daemon = start_command("daemon")
    expect daemon.wait_for_exit(1s) == 1
    expect file_details.link_target(link) == target.display().bytes
    expect not io.exists("/home/ann/gone") and not io.exists("/mnt/gone")
    if height == 0 { expect daemon.stderr().contains("link that leads nowhere") }
  })
}

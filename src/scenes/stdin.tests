// The `--stdin` option of `find`, `cat` and `remove`.
import server/scenarios { CommandResult, run_command, start_command, wait, write_file }
import ./helpers/commands { expect_found, expect_tree_has, succeed, trouble }
import ./helpers/disk { exists_in_top, tree }
import ./helpers/folders { five, with_five, with_run_tree }
import ./helpers/victim { change_a1_and_kill }

test "names from standard input are treated just as arguments are" with scenarios {
  (command, (option, ending)) = (each("find", "cat", "remove"), each(("", "\n"), ("--null", "\0")))
  with_five(() => {
    for name in five { write_file("e/{name}", name) }
    for setup in ["init e --limit 4", "balance d", "balance e"] { _ = succeed(setup) }
    names: List<Str> = ["b2", "a*", "a1", "b2", "-é", "c\r", ".prefold"]
    piped = run_command("{command} d --stdin {option}", input: names.join(ending) + ending)
    given = run_command("{command} e {option} -- '{names.join("' '")}'")
    expect piped == CommandResult { ..given, stdout: given.stdout.replace("e/", "d/") }
    expect piped.exit_code == 1
    expect_tree_has(if command == "remove" { ["a2", "b1", "c"] } else { five }, 4)
  })
}

test "names have to come from the arguments or from the input, and not both" with scenarios {
  with_five(() => {
    command = "{each("find", "cat", "remove")} d {each("", "--null", "--stdin c")}"
    outcome = run_command(command, input: "a1\n")
    expect outcome.exit_code == 2 and outcome.stdout == "" and outcome.stderr.contains("--stdin")
    expect_found(five)
  })
}

test "bad input prints and removes nothing, and the error has the name's position" with scenarios {
  (input, fault) = each(
    ("a1\nc", "has no ending, so it may have been cut short"),
    ("a1\n\n", "is empty"),
    ("a1\n../d/c\nb1\n", "has a slash"),
    ("a1\nc\0\n", "has a zero byte"),
  )
  with_five(() => {
    expect run_command("{each("find", "cat", "remove")} d --stdin", input: input)
      == trouble("name 2 of the input {fault}")
    expect_found(five)
  })
}

test "piped names are exact, and one that may be cut short removes nothing" with scenarios {
  with_run_tree(() => {
    expect run_command("remove d --stdin", input: "run-2\nrun-12")
      == trouble("name 2 of the input has no ending, so it may have been cut short")
    expect run_command("remove d --stdin --null", input: "run-12*\0run-10\0") == CommandResult {}
    expect run_command("cat d --stdin", input: "run-2\nrun-10\nrun-123\nrun-12\n")
      == CommandResult {
        exit_code: 1,
        stdout: "run-2run-123run-12",
        stderr: "prefold: run-10: no such result\n",
      }
  })
}

test "empty input does nothing, even to an interrupted step" with scenarios {
  with_five(() => {
    change_a1_and_kill(:delete)
    before = tree()
    expect succeed("{each("find", "cat", "remove")} d --stdin") == ""
    expect tree() == before and exists_in_top(".prefold/unconfirmed-1")
  })
}

test "a remove that's waiting for its input holds up no other command" with scenarios {
  with_five(() => {
    remover = start_command("remove d --stdin")
    remover.type_text("a1\n")
    wait(1s)
    write_file("new/a3", "a3")
    for command in ["balance d", "add d new/a3", "remove d c"] {
      expect start_command(command).wait_for_exit(2s) == 0
    }

    expect_found(["a1"])
    remover.type_text("a3\n")
    remover.close_input()
    expect remover.wait_for_exit(1m) == 0
    expect_tree_has(["a2", "b1", "b2"], 4)
  })
}

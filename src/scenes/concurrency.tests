// Commands that run at the same time take turns.
import sim
import tasks
import server/scenarios { check_concurrent, run_command, start_command, wait, write_file }
import ./helpers/commands { expect_finished_with }
import ./helpers/folders { five, with_five }
import ./helpers/victim { without_a1 }

test "add and remove get their turn before the next step" with scenarios {
  with_five(() => {
    write_file("new/b3", "b3")
    during_first_step = 60
    (outcome, started) = sim.pause_at_file_operation(
      during_first_step,
      1m,
      () => run_command("balance d --batch 1"),
      _ => {
        waiting = [start_command("add d new/b3"), start_command("remove d c")]
        wait(2s)
        expect waiting.all(process => process.exit_code() is none)
        waiting
      },
    )
    expect started is not none
    expect outcome.stdout
      == "step 1: moved 2 files\nstep 2: moved 3 files\nbalanced: 5 files, 2 subfolders\n"
  })
}

test "two balancers, an add, a remove and a reader can all run at once" with scenarios {
  set_time_limit(300s)
  with_five(() => {
    write_file("new/a3", "a3")
    commands = [
      "balance d --batch 1",
      "balance d",
      "add d new/a3",
      "remove d a1",
      "cat d a2 b1 b2 c",
    ]
    outcomes = simulate(only: [], () => tasks.map_index(5, i => run_command(commands[i])))
    expect outcomes.all(outcome => outcome.exit_code == 0 and outcome.stderr == "")
    expect outcomes[4].stdout == "a2b1b2c"
    expect_finished_with(without_a1(five) + ["a3"], 4)
  })
}

test "of two results with one name, only one is accepted" with scenarios {
  with_five(() => {
    write_file("x/n", "first")
    write_file("y/n", "second")
    check_concurrent("add d x/n", each("add d y/n", "remove d n"), reads: ["cat d n"])
  })
}

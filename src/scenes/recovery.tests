// After a kill, a power cut or an error, every file is found and the next `balance` finishes.
import server/scenarios { power_loss, run_command, write_file }
import ./helpers/commands { expect_finished_with, expect_found, succeed, trouble }
import ./helpers/disk { delete_by_hand, tree }
import ./helpers/folders {
  Work, fake_interrupted_split, five, five_split, flat_record, with_five, with_work,
}
import ./helpers/victim { delete_a1, without_a1 }

test "an interrupted split is inferred from the records and the links" with scenarios {
  with_five(() => {
    fake_interrupted_split(each(false, true))
    expect_found(five)
    expect succeed("balance d")
      .starts_with("step 1: removed 4 leftover names, took in 0 files, set 0")
    expect tree() == five_split
    expect_found(five)
  })
}

test "an old record from a backup loses no file" with scenarios {
  with_five(() => {
    _ = succeed("balance d")
    write_file("d/.prefold/routes", flat_record)
    expect succeed("balance d").contains("took in 4 files")
    expect tree() == five_split
  })
}

test "records that don't follow on from each other are refused" with scenarios {
  with_five(() => {
    path = "d/.prefold/routes.{each("next", "previous")}"
    write_file(path, flat_record.replace("generation 0", "generation 5"))
    expect run_command("balance d") == trouble("\"{path}\" is damaged")
    delete_by_hand("d/.prefold/routes")
    expect run_command("init d --limit 4") == trouble("\"d/.prefold\" is damaged")
  })
}

test "whatever fails, every file is found and the next run finishes" with scenarios {
  set_time_limit(300s)
  work = each(Work.all)
  with_work(work, names => {
    _ = simulate(() => run_command("balance d"))
    expect_found(names)
    expect_finished_with(names, work.limit())
    power_loss()
    expect succeed("balance d").starts_with("balanced")
    expect_found(names)
  })
}

test "whatever fails during recovery, nothing is lost and nothing comes back" with scenarios {
  set_time_limit(300s)
  with_work(:split, names => {
    fake_interrupted_split(each(false, true))
    delete_a1(:by_hand)
    _ = simulate(() => run_command("balance d"))
    expect run_command("find d a1").exit_code == 1
    expect_found(without_a1(names))
    expect_finished_with(without_a1(names), 4)
  })
}

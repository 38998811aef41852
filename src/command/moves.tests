// Folders and links that move while the command runs. ../scan.tests tries several moves in one run.
import server/scenarios
import ./helpers {
  expect_answer_from_before_or_after, max_file_operations, run_during_rename, with_disk,
}
import ./mirrors { joint_loop, with_mirror, with_way_out_and_back }

test "a folder that's renamed during the survey doesn't hide its loop" with scenarios {
  with_mirror([("releases/v2/all", "..")], () => {
    expect run_during_rename("m", "m/releases/v2", "m/releases/v3").exit_code == 1
  })
}

test "whatever moves during a survey, its answer is true of the mirror before or after"
    with scenarios {
  from =
    each("m", "m/docs", "m/releases", "m/releases/v2", "m/latest", "m/releases/v2/manual", "new")
  to = each("m/a", "m/z", "m/docs/a", "m/releases/z", "m/docs/download", "new", "gone")
  if "{to}/".starts_with("{from}/") { return }

  with_mirror(joint_loop + [("releases/v2/src", ".")], () => {
    scenarios.write_file("new/file", "")
    expect_answer_from_before_or_after("m --robots", from, to)
  })
}

test "whatever moves on another disk, the answer is true of the time before or after"
    with scenarios {
  from = each("d1", "d1/a", "d1/a/on", "d2", "d2/self", "m/out")
  to = each("d1/0", "d1/z", "d2/z", "m/z", "gone")
  if "{to}/".starts_with("{from}/") { return }

  links = [("out", "../d1"), ("../d1/a/on", "/here/d2"), ("../d2/self", ".")]
  with_disk(["m/f", "d1/a/f", "d2/f"], links, () => {
    expect_answer_from_before_or_after("m --follow", from, to)
  })
}

test "whatever moves where a kept address leaves the survey, the answer is true before or after"
    with scenarios {
  (from, to) = each(("disk2", "gone"), ("disk2/stable", "gone"), ("m/releases/v2", "m/releases/v3"))
  arguments = "m --robots --keep /iso/stable/manual/"
  with_way_out_and_back(() => {
    expect_answer_from_before_or_after(arguments, from, to, 2 * max_file_operations)
  })
}

// The whole command under kills, power cuts and disk errors, and beside a second command.
import server/scenarios { check_all_or_nothing, check_concurrent, power_loss, run_command }
import ../helpers { long_code }
import ../main { Job, refuses, says, with_full_yard, with_machine }

test "through kills, power cuts and disk errors, a change is made whole or not at all"
    with scenarios {
  set_time_limit(120s)
  job = each(Job.splitting_grant, Job.replace, Job.revoke)
  with_full_yard(is_old: each(false, true), () => {
    check_all_or_nothing(job.arguments(), reads: ["yard list", "yard verify"])
  })
}

test "through kills, power cuts and disk errors, a unit's change reaches all its codes or none"
    with scenarios {
  set_time_limit(120s)
  job = each(Job.overlock, Job.release, Job.vacate)
  with_full_yard(() => {
    if job != :overlock { expect run_command(Job.overlock.arguments()).exit_code == 0 }
    check_all_or_nothing(job.arguments(), reads: ["yard list", "yard units"])
  })
}

test "a grant or a restore that races an overlock leaves no code that opens the gate"
    with scenarios {
  set_time_limit(120s)
  job = each(Job.splitting_grant, Job.restore)
  with_full_yard(() => {
    check_concurrent(job.arguments(), Job.overlock.arguments(), reads: ["yard list", "yard units"])
  })
}

test "a replacement that races a lockout, an overlock or a grant of its new code takes its turn"
    with scenarios {
  set_time_limit(120s)
  rival = each(Job.lockout.arguments(), Job.overlock.arguments(), "yard grant {long_code(17)} B2")
  with_full_yard(() => check_concurrent(Job.replace.arguments(), rival, reads: ["yard list"]))
}

test "whatever fails, what was acknowledged or seen at the gate stays" with scenarios {
  set_time_limit(120s)
  with_full_yard(() => {
    (granted, revoked) = simulate(() => {
      (run_command(Job.splitting_grant.arguments()), run_command(Job.revoke.arguments()))
    })

    listed = run_command("yard list")
    power_loss()
    expect run_command("yard list") == listed and listed.exit_code == 0
    if granted.stdout != "" { expect listed.stdout.contains("{long_code(17)} active") }
    if revoked.stdout != "" { expect listed.stdout.contains("{long_code(2)} revoked") }
    expect run_command("yard check {long_code(0)}") == refuses("denied: revoked")
    expect run_command("yard check {long_code(1)}") == refuses("denied: locked out")
    for number in 3..17 { expect listed.stdout.contains("{long_code(number)} active") }
  })
}

test "an init that's interrupted can be run again" with scenarios {
  with_machine(() => {
    _ = simulate(() => run_command("yard init"))
    _ = run_command("yard init")
    expect run_command("yard grant 1 A1") == says("granted A1")
    power_loss()
    expect run_command("yard list") == says("1 active A1")
  })
}

test "two commands at once act as if one ran after the other" (first: Job, second: Job)
    with scenarios {
  set_time_limit(120s)
  with_full_yard(() => check_concurrent(first.arguments(), second.arguments(), reads: [
    "yard list",
  ]))
}

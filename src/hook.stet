// Runs the owner's command for one notice.
import exec
import ./notice { Notice }

const time_limit = 30s

pub type Delivery = delivered | failed(reason: Text)

// A cancel kills the command, as the time limit does.
pub fn deliver(command: [Text], link: Str, notice: Notice) -> Delivery {
  require not command.is_empty()

  options = exec.Start {
    output: :discard,
    error: :discard,
    env: [
      exec.Variable { name: "PROBATION_SITE", value: link },
      exec.Variable { name: "PROBATION_KIND", value: notice.kind() },
    ],
    // A mail command may exit and leave a child to finish the job, which a plain tree would kill.
    group: :tree_until_exit,
  }

  // With no chance to handle a signal, a command that exits with 0 has finished its work.
  stop = exec.StopOptions { signal: :kill, grace: 0s, error_bytes: 0 }
  program = exec.any_program(command[0], command[1..])
  ended = exec.run(program, options, time_limit, input: notice.message, stop: stop) catch e {
    return if e.result.stop_result is some(:exited(0)) { :delivered } else { :failed("{e}") }
  }

  if ended.code() == 0 { :delivered } else { :failed("it exited with {ended.code()}") }
}

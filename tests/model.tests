// Interleaves the calls of several threads, and compares the process with a plain model.

import execve { Request, ThreadId }
import ./helpers { busy_process, load, open, worker }

type Id = Int where 1 <= it <= 4
type Call = spawn | exit | begin | exec | failing_exec | finish

data Model {
  alive: List<Int> = [1, 2, 3],
  last_id: Int = 3,
  program: Text = "old",
  begun: (Int, Text)? = none,
}

// Returns whether the call goes ahead. `label` tells one call's program from another's.
fn Model.apply(edit self, id: Id, call: Call, label: Str) -> Bool {
  is_free = @alive.has(id) and @begun is none
  match call {
    :spawn if is_free => {
      @last_id += 1
      @alive.push(@last_id)
    }
    :exit if @alive.has(id) and @begun?.0 != id => @alive.retain(other => other != id)
    :begin if is_free => @begun = (id, label)
    :exec if is_free => {
      @alive = [id]
      @program = label
    }
    :finish if @alive.size == 1 => {
      (_, program) = @begun.take() else return false
      @program = program
    }
    else => return false
  }

  true
}

fn compare(steps: [(Id, Call)]) {
  var process = busy_process(), model = Model {}
  for index, (id, call) in steps {
    label = "step {index}"
    thread = ThreadId(id)
    request = Request { path: "/sh", arguments: ["sh", label.bytes] }
    before = process
    var went_ahead = true
    {
      match call {
        :spawn => _ = process.spawn(thread, worker(0))
        :exit => process.exit_thread(thread)
        :begin => process.begin_exec(thread, load("/sh", request.arguments))
        :exec => process.exec(thread, request, open)
        :failing_exec => process.exec(thread, Request { ..request, path: "/loop" }, open)
        :finish => went_ahead = process.finish_exec() is not none
      }
    } catch _ {
      went_ahead = false
    }

    expect went_ahead == model.apply(id, call, label)
    expect went_ahead or process == before
    expect process.threads.keys().map(key => Int(key)).sorted() == model.alive
    expect process.program.stack.arguments()[1] == model.program.bytes
  }
}

test "any calls by any threads agree with the model" (steps: List<(Id, Call)>) { compare(steps) }

// Generated steps seldom get as far as a finish.
test "a loser is refused at every moment of the winner's replacement, and after it" {
  (winner, loser) = each((Id(1), Id(2)), (2, 1))
  var steps: List<(Id, Call)> = [(winner, :begin), (3, :exit), (loser, :exit), (winner, :finish)]
  steps.insert(each(1..5), (loser, each(Call.all)))
  compare(steps)
}

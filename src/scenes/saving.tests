// Keeping decisions safe from failures and from other writers.
import io
import server/scenarios { becomes_true }
import /src/fixtures { monday }
import /src/main { with_inputs }
import ./helpers/analyst { launch, press, quit, screen, session, start, start_again }
import ./helpers/inputs { a_and_b, oak, write }
import ./helpers/outputs { decided }

const pine_by_hand = "Pine hand 20 40 60 80"

// The name and the contents of each file in the folder.
fn files_in_work() -> List<(Text, Text?)> {
  io.list_names("work").map(name => (name, scenarios.read_file("work/{name}")))
}

test "a decision survives a power cut, until the data changes" with scenarios {
  with_inputs(a_and_b(), () => {
    press(start("1 open"), "\r", "1 filled")
    scenarios.power_loss()
    start("1 filled").signal(:kill)

    write(a_and_b().with_reading("A", monday + 15m, 1))
    press(start("1 open"), "", "The data has changed for 1 gap")
  })
}

test "whatever fails during a save, no decision that the screen confirmed is lost" with scenarios {
  set_time_limit(120s)
  with_inputs(a_and_b(), () => {
    process = start("1 open")
    press(process, "\r", "1 filled")
    is_confirmed = simulate(() => {
      process.type_text("n\r")
      becomes_true(5s, () => screen(process).contains("1 visit"))
    })

    scenarios.power_loss()
    restarted = start("1 filled")
    if is_confirmed { expect screen(restarted).contains("1 visit") }
  })
}

test "of two sessions that start at once in one folder, one is refused" with scenarios {
  with_inputs(a_and_b(), () => {
    both = [launch(), launch()]
    expect becomes_true(5s, () => both.count(process => screen(process).contains("1 open")) == 1)
    expect becomes_true(5s, () => both.count(process => process.exit_code() == 1) == 1)
    expect both.any(process => screen(process).contains("work is open in another session"))
  })
}

test "a session whose folder was moved doesn't save or export over another's" with scenarios {
  with_inputs(oak().plus(oak(meter: "Pine")), () => {
    first = start("2 open")
    io.rename("work", "old")
    _ = session("n\r")
    before = files_in_work()
    (keys, refused) = each(("\r", "Not saved"), ("a\r", "Not saved"), ("e", "Not exported"))
    press(first, keys, "{refused}: {start_again}")
    expect screen(first).contains("2 open") and files_in_work() == before
    first.signal(:kill)
    expect session("").contains("1 open  1 filled") and decided() == [pine_by_hand]
  })
}

test "a session doesn't save over a backup that's restored while it's open" with scenarios {
  with_inputs(oak().plus(oak(meter: "Pine")), () => {
    _ = session("n\r")
    io.rename("work", "backup")
    process = start("2 open")
    io.copy_file("backup/decisions.json", "work/decisions.json")
    press(process, "a\r", "Not saved: {start_again}")
    quit(process)
    expect session("").contains("1 open  1 filled") and decided() == [pine_by_hand]
  })
}

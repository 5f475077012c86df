// Runs two copies of the program on one simulated machine.
import tasks
import server/scenarios { read_file, start_command }
import ./main
import ./saved

test "a form that's killed has saved its work, and a second one doesn't overwrite it"
    with scenarios {
  scenarios.run(main.main, autostart: false, () => {
    first = start_command("game.json", has_terminal: true)
    second = start_command("game.json", has_terminal: true)
    _ = tasks.sleep(1s)
    first.type_text(" 1 2 ")
    _ = tasks.sleep(500ms)
    first.signal(:kill)

    second.type_text(" 7 q")
    expect second.wait_for_exit(1s) == 1
    game = saved.decode(read_file("game.json") else panic("it was saved"))
    expect game.value(:inning(:visitors, 0)) == 1 and game.value(:inning(:visitors, 1)) == 2
  })
}

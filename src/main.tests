// These tests run the real main on a simulated machine.
import server/scenarios { CommandResult, read_file_bytes, run_command }
import ./picture { Picture }

fn picture_at(path: Str) -> Picture { png.decode(read_file_bytes(path) else panic("no {path}")) }

test "sample draws different colorways, and replaces no file" with scenarios {
  scenarios.run(main, autostart: false, () => {
    expect run_command("sample -o in --count 2 --width 30") == CommandResult {}
    expect picture_at("in/sneaker-01.png").height == 20
    expect picture_at("in/sneaker-01.png") != picture_at("in/sneaker-02.png")
    expect run_command("sample -o in --count 1 --width 9").exit_code == 1
    expect picture_at("in/sneaker-01.png").height == 20
  })
}

// These tests run the real main on a simulated machine.
import server/scenarios { run_command }
import ./change

test "generate prints lines that can be read as changes" with scenarios {
  scenarios.run(main, autostart: false, () => {
    records = run_command("generate 20").stdout.lines().map(line => change.parse_line(line))
    expect records.map(each => Int(each.id)) == List.filled_by(20, i => i + 1)

    changes = run_command("generate 3 --changes 30").stdout
    expect changes.lines().count(line => change.parse_line(line).id <= 3) == 30
    expect changes != run_command("generate 3 --changes 30 --seed 2").stdout
  })
}

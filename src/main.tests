// The tests in command/ run the real main on a simulated machine, with a file for each subject.
import server/scenarios { run_command, write_file }
import ./command/running { added_by_fields }

pub fn with_tool(scene: fn()) { scenarios.run(main, autostart: false, scene) }

const shop_log: [u8] = embed "../examples/shop.log"
const readme: [u8] = embed "../README.md"

test "the README shows what the example log gives" with scenarios {
  with_tool(() => {
    write_file("shop.log", shop_log)
    outcome = run_command("shop.log")
    expect outcome.exit_code == 1 and readme.contains("examples/shop.log\n{outcome.stdout}```")
    expect readme.contains("```\n{added_by_fields("shop.log").stdout}```")
  })
}

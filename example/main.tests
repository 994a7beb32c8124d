import server/scenarios { run_command }

const readme: Str = embed "../README.md"
const source: Str = embed "main.stet"

test "README.md shows this example whole, with what it prints" with scenarios {
  scenarios.run(main, autostart: false, () => {
    ran = run_command("")
    expect ran.exit_code == 0
    expect readme.contains("```stet\n{source}```")
    expect readme.contains("```text\n{ran.stdout}```")
  })
}

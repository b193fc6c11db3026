// Plays the first reign that README.md shows.
import server/scenarios
import ./testing/window { on_machine, reign_until }

const readme: [u8] = embed "../README.md"

test "README.md shows the screen and the totals that its first reign leads to" with scenarios {
  on_machine(() => {
    window = reign_until(100)
    expect readme.contains("```text\n{window.screen().trim_end()}\n```")
    window.play_for(771 - 100)
    window.press("q")
    expect window.ending() is (some(0), totals) and readme.contains("\n\n    {totals}\n\n")
  })
}

// Runs the real main on a simulated machine.
import server/scenarios { CommandResult }
import ../main
import ./samples

// The machine starts with these grammars as its files.
pub fn with_tool(scene: fn()) {
  scenarios.run(
    main.main,
    autostart: false,
    files: [
      ("demo", samples.demo_text),
      ("tiny", `word "zu" Sentence means yes`),
      ("early", `lesson one exercise "Yes!" means yes lesson two word "zu" Sentence means yes`),
      ("two", samples.two_lessons()),
      ("broken", "\nword zu"),
    ],
    scene,
  )
}

pub fn refusal(message: Str) -> CommandResult {
  CommandResult { exit_code: 2, stderr: "bothways: {message}\n" }
}

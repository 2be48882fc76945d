// The bothways command. This is the only module that reads files or prints.
import cli
import io
import system
import ./grammar_file
import ./grammars { Grammar }

// Makes practice sentences from meanings, and reads learners' replies, with one grammar.
type Command =
  | check(grammar: cli.File)  // look for mistakes in a grammar

Command is cli.Cli

// Stops a command, with a message for the user.
type Failure { message: Text }

fn load(file: cli.File) -> Grammar {
  text = io.read_text(file.path()) catch e { fail Failure { message: "{e}" } }
  grammar_file.parse(text) catch e {
    fail Failure { message: "{file.text()}, line {e.line}: {e.message}" }
  }
}

fn check(grammar: Grammar) -> u8 {
  Console.print("The grammar has {grammar.rules.size} words and rules.")
  0
}

fn run(command: Command) -> u8 {
  match command {
    :check(file) => check(load(file))
  }
}

fn main() -> u8 {
  command = cli.read<Command>("bothways") catch e { return cli.report(e) }
  run(command) catch e { io.report(2, "bothways: {system.unquoted_line(e.message)}") }
}

// The bothways command. This is the only module that reads files or prints.
import cli
import io
import printf
import system
import ./grammar_file
import ./grammars { Grammar }
import ./notation
import ./replies
import ./sentences

// Makes practice sentences from meanings, and reads learners' replies, with one grammar.
type Command =
  | make(grammar: cli.File, meaning: Text)  // print every sentence that has a meaning
  | read(grammar: cli.File, reply: Reply)   // show what a reply means, or what clashed
  | check(grammar: cli.File)                // look for mistakes in a grammar

Command is cli.Cli

type Reply = List<Text> where it.size > 0

// Stops a command, with a message for the user.
type Failure { message: Text }

fn load(file: cli.File) -> Grammar {
  text = io.read_text(file.path()) catch e { fail Failure { message: "{e}" } }
  grammar_file.parse(text) catch e {
    fail Failure { message: "{file.text()}, line {e.line}: {e.message}" }
  }
}

// Replies come from learners, so nothing in them may reach the terminal as a control code.
fn show(lines: [Text]) {
  for line in lines { Console.print(printf.replace_control_chars(line)) }
}

fn make(grammar: Grammar, meaning_text: Str) -> u8 {
  meaning = notation.parse_meaning(meaning_text) catch e {
    fail Failure { message: "the meaning, column {e.column}: {e.message}" }
  }

  made = sentences.for_meaning(grammar, meaning)
  if made.is_empty() {
    io.print_error("The grammar has no sentence for {meaning}.")
    return 1
  }

  show(made)
  0
}

fn read_reply(grammar: Grammar, reply: Str) -> u8 {
  verdict = replies.interpret(grammar, reply)
  show(replies.describe(verdict, reply))
  if verdict is :understood(_) { 0 } else { 1 }
}

fn check(grammar: Grammar) -> u8 {
  Console.print("The grammar has {grammar.rules.size} words and rules.")
  0
}

fn run(command: Command) -> u8 {
  match command {
    :make(file, meaning) => make(load(file), meaning)
    :read(file, reply) => read_reply(load(file), reply.join(" "))
    :check(file) => check(load(file))
  }
}

fn main() -> u8 {
  command = cli.read<Command>("bothways") catch e { return cli.report(e) }
  run(command) catch e { io.report(2, "bothways: {system.unquoted_line(e.message)}") }
}

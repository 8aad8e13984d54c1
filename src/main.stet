import cli
import io
import printf
import ./folder { Trouble }
import ./page
import ./problems
import ./site { Site }

// Makes each crew's handbook from a master handbook and local amendments.
data Options { command: Command }

type Command =
  | print(folder: cli.File, building: Text?)  // print a building's handbook, or else the master

Options is cli.Cli { command as "COMMAND" }

// How a run went, from best to worst.
table Outcome | exit_code: u8 {
  clean       | 0
  problems    | 1  // the handbooks were made, but something was listed
  trouble     | 2  // a handbook couldn't be made
}

// File names may hold anything, so they're made safe for a terminal.
fn complain(message: Str) { io.print_error(printf.replace_control_chars(message)) }

fn find_building(root: Path, name: Str) -> Site {
  sites = folder.sites(root)
  if sites.first_where(site => site.is_called(name)) is some(site) { return site }
  known = sites.filter_map(site => site.file(:building)).join(", ")
  fail Trouble { message: "there's no building called {name}. The folder has [{known}]" }
}

fn print(root: Path, building: Text?) -> Outcome {
  master = folder.read_master(root)
  site = if building is some(name) { find_building(root, name) } else { Site {} }
  edition = folder.read_edition(root, master, site)
  io.write_stdout(page.lay_out(site, edition))
  listed = problems.list(site, edition)
  for problem in listed { complain(problem) }
  if listed.is_empty() { :clean } else { :problems }
}

fn run(command: Command) -> Outcome {
  match command {
    :print(root, building) => print(root.path(), building)
  }
}

fn main() -> u8 {
  options = cli.read<Options>("site-instructions") catch e { return cli.report(e) }
  outcome = run(options.command) catch e {
    match e {
      Trouble(trouble) => complain(trouble.message)
      io.Error(error) => complain(error.unquoted())
    }

    Outcome.trouble
  }

  outcome.exit_code
}

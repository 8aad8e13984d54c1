import cli
import io
import ./blocks { Mistake }
import ./master
import ./page

// Makes each crew's handbook from a master handbook and local amendments.
data Options { command: Command }

type Command =
  | print(folder: cli.File)  // print the handbook

Options is cli.Cli { command as "COMMAND" }

fn print(folder: Path) {
  io.write_stdout(page.lay_out(master.read(io.read_text("{folder}/master.txt"))))
}

fn main() -> u8 {
  options = cli.read<Options>("site-instructions") catch e { return cli.report(e) }
  :print(folder) = options.command
  print(folder.path()) catch e {
    match e {
      Mistake(mistake) => io.print_error("master.txt:{mistake.line}: {mistake.message}")
      io.Error(error) => io.print_error(error.unquoted())
    }

    return 2
  }

  0
}

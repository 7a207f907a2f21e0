// Runs the command that was asked for. Only the modules in commands/ read and write files.
import cli
import io
import system
import ./commands/command_line { read_command_line }
import ./commands/failure { Failure }
import ./commands/image_command { run_image }
import ./commands/search_command { run_search }

fn run_command_line() {
  match read_command_line() {
    :catalog(image_file, options) => run_image(image_file, options)
    :search(catalogs, options) => run_search(catalogs, options)
  }
}

fn main() -> u8 {
  run_command_line() catch e {
    return match e {
      cli.Error(mistake) => cli.report(mistake)
      Failure { problem, message } =>
        io.report(problem.exit_code, "starcat: {system.unquoted_line(message)}")
    }
  }

  0
}

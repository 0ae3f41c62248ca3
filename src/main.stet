// chillers CONFIG
import cli
import io
import ./config

// Starts and stops chillers as cooling demand changes.
data Options {
  config: cli.File,  // the plant's settings, in JSON
}

Options is cli.Cli { config as "CONFIG" }

fn main() -> u8 {
  options = cli.read<Options>("chillers") catch e { return cli.report(e) }
  source = io.read(options.config.path()) catch e { return io.report(2, "chillers: {e}") }
  _ = config.parse(source) catch e { return io.report(2, "chillers: {options.config}: {e}") }
  0
}

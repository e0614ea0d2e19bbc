// Lullaby with Floorboards: the floor creaks out a message, and a parent rhymes it away.
import cli

// Sings a lullaby over a talkative floor.
data Options {}

Options is cli.Cli

fn main() -> u8 {
  _ = cli.read<Options>("lullaby") catch e { return cli.report(e) }
  Console.print("LULLABY WITH FLOORBOARDS")
  0
}

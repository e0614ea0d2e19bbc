// Lullaby with Floorboards: the floor creaks out a message, and a parent rhymes it away.
import cli
import ./messages

// Sings a lullaby over a talkative floor.
data Options {
  seed: Int?,  // the same number gives the same lullaby (default: a random one)
}

Options is cli.Cli { seed as "--seed N" }

fn main() -> u8 {
  options = cli.read<Options>("lullaby") catch e { return cli.report(e) }
  seed = options.seed else Random.below(messages.deck.size)
  Console.print("LULLABY WITH FLOORBOARDS")
  Console.print(messages.for_seed(seed).sentence())
  0
}

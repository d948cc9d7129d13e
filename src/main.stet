// The command line. Only this module touches files.
import cli
import cores
import io
import ./picture { Side }
import ./png/png
import ./sample { Sneaker }

// Stores a product's color variants as one common part and a small addition for each.
type Command =
  | sample(SampleOptions)  // draw a sneaker in many colors, to try the packer on

data SampleOptions {
  out: cli.File,       // the folder to make
  count: Count = 30,   // how many colorways
  width: Side = 1200,  // in pixels
  grain: u8 = 0,       // a camera's noise, in levels
}

type Count = Int where 1 <= it <= 999

Command is cli.Cli
SampleOptions is cli.Cli { out as "-o --out FOLDER" }

fn draw_samples(options: SampleOptions) {
  folder = options.out.path()
  io.make_folders(folder)
  sneaker = Sneaker(options.width)
  cores.each(options.count, number => {
    file = png.encode(sneaker.colorway(Size(number), options.grain))
    io.save_new("{folder}/sneaker-{(number + 1).zero_pad(2)}.png", file)
  })
}

fn run(command: Command) {
  match command {
    :sample(options) => draw_samples(options)
  }
}

fn main() -> u8 {
  command = cli.read<Command>("colorway") catch e { return cli.report(e) }
  run(command) catch e { return io.report(1, "colorway: {e}") }
  0
}

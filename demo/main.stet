// demo --server HOST:PORT [--cows N]
//
// Fills a new server with a pretend herd's month, and prints the sorting list. The server has to
// use the same port number for TCP and UDP. TOKEN and COLLAR_KEY have to match the server's.
import cli
import settings
import ./pretend_farm { Farm }

type HerdSize = Int where 15 <= it <= 10_000

data Options is cli.Cli {
  server: settings.Peer,  // where the server listens
  cows: HerdSize = 400,   // how many cows to make up
}

fn main() {
  Options { server, cows } = cli.read<Options>("demo")
  token = settings.secret("TOKEN") else fail cli.invalid("demo", "TOKEN isn't set")
  key = settings.secret("COLLAR_KEY") else fail cli.invalid("demo", "COLLAR_KEY isn't set")
  farm = Farm {
    cows,
    host: server.host,
    port: server.port,
    token: "{token.expose()}",
    collar_key: "{key.expose()}",
  }

  Console.print(farm.play().trim_end())
}

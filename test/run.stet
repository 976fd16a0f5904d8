// Checks the built broker on real sockets. It's run in an empty folder, with the program's path in
// PROGRAM and a free port in PORT.
import exec
import net
import settings

fn expect_line(client: net.Conn, expected: Str) {
  line = (client.next() else []).utf8_lossy()
  if line != "{expected}\n" { panic("an unexpected line") }
}

fn main() {
  program = Env.get("PROGRAM") else panic("PROGRAM isn't set")
  port = settings.port("PORT") else panic("PORT isn't set")
  command = exec.any_program(program, ["--listen", "127.0.0.1:{port}"])
  :started(server) = exec.start(command, exec.Start { output: :pipe, error: :inherit })
    else panic("the broker didn't start")
  if Exec.stream(server, :output)?.next() is none { panic("the broker didn't start") }

  subscriber = net.connect("127.0.0.1", port)
  subscriber.add("subscribe orders \{}\n")
  expect_line(subscriber, "ok")
  publisher = net.connect("127.0.0.1", port)
  publisher.add("publish orders \{}\nsend \{}\n")
  expect_line(subscriber, "event \{}")

  if exec.stop(server, :term, 10s) is not :exited(0) { panic("the broker didn't stop cleanly") }
}

// Has the built program, PROGRAM, write its output to a named pipe that another program reads.
import exec
import file_details
import io
import ./playing { built_program, play }

fn main() {
  file_details.make_pipe("o.csv", 0o600)
  :started(reader) = exec.start("dd if=o.csv of=received.csv") else panic("dd didn't start")
  play("{built_program()} --out o.csv", [("", "16 papers in 16 profiles")])
  if not exec.wait_for_end(reader) is :exited(0) { panic("the pipe wasn't read") }

  received = io.read_text("received.csv")
  if not received.starts_with("id,name,profile\nP01,") or received.lines().size != 1 + 16 {
    panic("the pipe got {received}")
  }
}

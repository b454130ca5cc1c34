// trim-replies [--store KIB] [FILE...]
import cli
import io
import system
import extra/mbox
import ./mail
import ./store { Kibibytes }
import ./thread { Message, Thread }

// Prints what's new in each message of a thread, folds repeated quotations into references, and
// flags quotations that differ from their source.
data Options {
  files: List<cli.FileOrDash>,  // oldest first: an mbox, or a .eml or .txt file for each message
  store: Kibibytes = 1024,      // how much recent text to remember
}

Options is cli.Cli { files as "FILE", store as "--store KIB" }

type NotAnMbox { name: Text }

// A file's name decides how it's read, since a party chooses what's in it.
fn each_message(file: cli.File?, handle: fn(Message) fails io.Error) {
  var input = io.reader_or_stdin(file?.path())
  name = file?.text() else "-"
  (_, extension) = name.lower_ascii().cut_last('.')
  match extension {
    some("eml") => handle(mail.from_email(input.read_all()))
    some("txt") => handle(mail.from_text(name.cut_last('/').1 else name, input.read_all()))
    else => {
      var mailbox = mbox.Reader()
      mailbox.max_message_bytes = system.no_limit

      // A sender could set that field so as to swallow the next message.
      mailbox.trusts_content_length = false
      {
        while mailbox.next(() => input.next()) is some(email) {
          handle(mail.from_email(email.bytes))
        }
      } catch e {
        match e {
          io.Error(error) => fail error
          mbox.FormatError(_) => fail NotAnMbox { name }
          mbox.TooLargeError(_) => panic("messages have no size limit")
        }
      }
    }
  }
}

fn print_thread(options: Options) {
  var files = options.files.map(file => file.file())
  if files.is_empty() { files.push(none) }
  var thread = Thread(options.store)
  io.with_stdout(print => {
    for file in files { each_message(file, message => print(thread.trim(message))) }
  })
}

fn main() -> u8 {
  options = cli.read<Options>("trim-replies") catch e { return cli.report(e) }
  print_thread(options) catch e {
    return match e {
      io.Error(error) => io.report(2, "trim-replies: {error}")
      NotAnMbox(file) =>
        io.report(2, "trim-replies: {file.name} isn't an mbox, and isn't named .eml or .txt")
    }
  }

  0
}
